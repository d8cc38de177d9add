// A covering with an index, which answers most lookups from one line of memory.
//
// The index has an entry for each cell of one level, a *block*, that the covering touches. A block
// has 64 *tiles*, three levels down, and its entry says which of them are wholly covered and which
// partly. Only a lookup in a partly covered tile goes on to the cells, and then to just a few.

part proofs/indexed

import ./cell { Cell, Level, max_level }
import ./covering { Covering }
import ./point { Point }
import ./slots { Slots }

// For a covering that's kept, and looked up many times.
pub type IndexedCovering {
  slots: Slots,
  entries: List<Entry>,
  tile_shift: TileShift,

  // For each partly covered tile in order, the position of its first cell. The list's size ends it.
  starts: List<Int>,
  pub readonly covering: Covering,
}
  claim @entries.size == @slots.size and @starts.last() == @covering.cells.size
  claim are_starts(@starts, @covering.cells, @tile_shift)
  claim every entry in @entries { entry.is_true_of(@covering.cells, @starts, @tile_shift) }
  // No tile that the covering touches is missed.
  claim every tile: u64 {
    if touches(@covering.cells, tile, @tile_shift) { @entries[@slots.of(tile >> 6)].has(tile) }
  }

// A tile's face and digits are the bits of a number from here up.
type TileShift = Int where 1 <= it <= 55

// `block` is a face and digits. `first_start` is where its partly covered tiles are in `starts`.
type Entry { block: u64 = 0, whole: u64 = 0, partly: u64 = 0, first_start: Int = 0 }

pub fn IndexedCovering.new(take covering: Covering) -> IndexedCovering {
  claim result.covering == old covering
  claim never panics

  tile_shift = 61 - 2 * (block_level(covering.cells) + 3)
  Draft { in_order, starts } = take Draft(covering.cells, tile_shift)
  slots = Slots(in_order.map(entry => entry.block))
  var entries = List.filled(slots.size, Entry {})
  for at, entry in in_order {
    invariant every i in 0..at { entries[slots.of(in_order[i].block)] == in_order[i] }

    entries[slots.of(entry.block)] = entry
  }

  IndexedCovering { slots, entries, tile_shift, starts, covering }
}

// An index whose entries are in order of block, and have yet to be given slots.
type Draft { in_order: List<Entry> = [], starts: List<Int> = [] }

fn Draft.new(cells: [Cell], shift: TileShift) -> Draft {
  proved require covering.is_in_order(cells)
  claim result.is_true_of(cells, shift) and result.starts.last() == cells.size
  claim every tile: u64 { result.has(tile) == touches(cells, tile, shift) }

  var draft = Draft {}
  for at, cell in cells {
    // What's marked so far is just what the cells before this one touch.
    invariant draft.has_reached(cells, at, shift)

    if fills_tiles(cell, shift) {
      draft.add_whole_tiles(cells, at, shift)
    } else {
      draft.add_part_of_a_tile(cells, at, shift)
    }
  }

  draft.starts.push(cells.size)
  draft.starts.shrink_to_fit()
  draft
}

// Says whether a cell is at least as large as a tile.
inline fn fills_tiles(cell: Cell, shift: TileShift) -> Bool {
  cell.number.trailing_zeros() >= shift - 1
}

inline fn first_tile(cell: Cell, shift: TileShift) -> u64 { cell.range_first() >> shift }

inline fn last_tile(cell: Cell, shift: TileShift) -> u64 { cell.range_last() >> shift }

inline fn Draft.add_whole_tiles(edit self, cells: [Cell], at: Int, shift: TileShift) {
  proved require 0 <= at < cells.size and fills_tiles(cells[at], shift)
  proved require covering.is_in_order(cells) and @has_reached(cells, at, shift)
  claim @has_reached(cells, at + 1, shift)

  (first, last) = (first_tile(cells[at], shift), last_tile(cells[at], shift))
  for block in first >> 6..(last >> 6) + 1 {
    invariant every entry in @in_order { entry.block <= min(block, last >> 6) }
    invariant every tile: u64 {
      @has(tile) == ((old self).has(tile) or first <= tile <= last and tile >> 6 < block)
    }

    @open(block, proof_only(cells), shift)

    // A cell that spans blocks starts at a first tile and ends at a last one.
    tiles = (u64.max_value() <<% Int(first & 63)) & (u64.max_value() >> Int(63 - (last & 63)))
    proof one_mask_suits_every_block(cells[at], shift, block, tiles)
    spec before = self
    @in_order[@in_order.size - 1].whole |= tiles
    proof whole_tiles_are_added(before, self, cells, at, shift, tiles)
  }
}

inline fn Draft.add_part_of_a_tile(edit self, cells: [Cell], at: Int, shift: TileShift) {
  proved require 0 <= at < cells.size and not fills_tiles(cells[at], shift)
  proved require covering.is_in_order(cells) and @has_reached(cells, at, shift)
  claim @has_reached(cells, at + 1, shift)

  tile = first_tile(cells[at], shift)
  proof tiles_are_in_order(cells, at, shift)
  proof a_small_cell_is_in_one_tile(cells[at], shift)
  proof one_more_cell_touches(cells, at, shift)
  @open(tile >> 6, proof_only(cells), shift)

  spec before = self
  edit entry = @in_order[@in_order.size - 1]
  if (entry.partly & bit_of(tile)) == 0 {
    entry.partly |= bit_of(tile)
    @starts.push(at)
    proof a_partly_covered_tile_is_added(before, self, cells, at, shift)
  }
}

// Makes `block` the last entry's, if it isn't already.
inline fn Draft.open(edit self, block: u64, cells: ProofOnly<[Cell]>, shift: TileShift) {
  proved require @is_true_of(cells, shift) and @can_grow()
  proved require every entry in @in_order { entry.block <= block }
  claim @is_true_of(cells, shift) and @can_grow()
  claim @in_order.size > 0 and @in_order[@in_order.size - 1].block == block
  claim every entry in @in_order { entry.block <= block }
  claim every tile: u64 { @has(tile) == (old self).has(tile) }

  if @in_order.last()?.block != block { @in_order.push(Entry { block, first_start: @starts.size }) }
}

inline fn bit_of(tile: u64) -> u64 { u64(1) << Int(tile & 63) }

// This was found by trial, on bench/load.stet.
const cells_per_block = 32

// Finer blocks send fewer lookups on to the cells, but take up more of the cache. This is the
// finest level that's any use, and that keeps to about one block for every `cells_per_block` cells.
fn block_level(cells: [Cell]) -> Level {
  proved require covering.is_in_order(cells)
  claim result <= max_level - 3

  // By level, the cells there, and the cells that first part ways there with the one before them.
  var counts = [0; max_level + 1], partings = [0; max_level + 1], finest = 0
  for at, cell in cells {
    counts[cell.level()] += 1
    finest = max(finest, cell.level())
    if at > 0 {
      proof cells_part_above_the_last_bit(cells[at - 1], cell)
      partings[max((cell.number ^ cells[at - 1].number).leading_zeros() - 1, 0) / 2] += 1
    }
  }

  var level = 0, blocks = 1 + partings[0], whole_blocks = counts[0]
  while level + 3 < finest {
    blocks += partings[level + 1] + 3 * whole_blocks
    if blocks > 16 + cells.size / cells_per_block { break }

    level += 1
    whole_blocks = 4 * whole_blocks + counts[level]
  }

  level
}

// The same as `covering.contains(cell)`.
pub inline fn IndexedCovering.contains(self, cell: Cell) -> Bool {
  claim result == @covering.contains(cell)
  claim never panics
  claim terminates

  // The index says nothing of a cell that's larger than a tile.
  if cell.number.trailing_zeros() >= @tile_shift { return @covering.contains(cell) }

  // A block that isn't in the index finds another's entry, and then there's no bit to test.
  tile = cell.number >> @tile_shift
  entry = @entries[@slots.of(tile >> 6)]
  bit = u64(entry.block == tile >> 6) << Int(tile & 63)
  proof the_entry_decides(self, cell)
  if (entry.partly & bit) == 0 { return (entry.whole & bit) != 0 }

  prove entry.is_true_of(@covering.cells, @starts, @tile_shift)
  prove entry.block == tile >> 6 and bit == bit_of(tile) and marks(entry.partly, tile)
  prove 0 <= entry.start_of(tile) < @starts.size
  prove marked_before(entry.partly, tile) == (entry.partly & (bit - 1)).count_ones()
  at = entry.first_start + (entry.partly & (bit - 1)).count_ones()
  proof only_a_tiles_cells_matter(@covering.cells, @starts, at, cell, @tile_shift)
  covering.has_container(@covering.cells[@starts[at]..@starts[at + 1]], cell)
}

pub inline fn IndexedCovering.contains_point(self, point: Point) -> Bool {
  claim result == @covering.contains_point(point)

  @contains(Cell.at(point))
}
