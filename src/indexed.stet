// A covering with an index, which answers most lookups from one line of memory.
//
// The index has an entry for each cell of one level, a *block*, that the covering touches. A block
// has 64 *tiles*, three levels down, and its entry says which of them are wholly covered and which
// partly. Only a lookup in a partly covered tile goes on to the cells, and then to just a few.

import ./cell { Cell, Level, max_level }
import ./covering { Covering }
import ./point { Point }
import ./slots { Slots }

// For a covering that's kept, and looked up many times.
pub type IndexedCovering {
  slots: Slots,
  entries: List<Entry>,
  tile_shift: TileShift,

  // For each partly covered tile in order, the position of its first cell. The list's size ends it.
  starts: List<Int>,
  pub readonly covering: Covering,
}

// A tile's face and digits are the bits of a number from here up.
type TileShift = Int where 1 <= it <= 55

// `block` is a face and digits. `first_start` is where its partly covered tiles are in `starts`.
type Entry { block: u64 = 0, whole: u64 = 0, partly: u64 = 0, first_start: Int = 0 }

pub fn IndexedCovering.new(take covering: Covering) -> IndexedCovering {
  tile_level = block_level(covering.cells) + 3
  tile_shift = 61 - 2 * tile_level
  var in_order = List<Entry>(), starts = List<Int>()
  for at, cell in covering.cells {
    (first, last) = (cell.range_first() >> tile_shift, cell.range_last() >> tile_shift)
    for block in first >> 6..=last >> 6 {
      if in_order.last()?.block != block {
        in_order.push(Entry { block, first_start: starts.size })
      }

      // A cell that spans blocks starts at a first tile and ends at a last one.
      tiles = (u64.max_value() <<% Int(first & 63)) & (u64.max_value() >> Int(63 - (last & 63)))
      edit entry = in_order[in_order.size - 1]
      if cell.level() <= tile_level {
        entry.whole |= tiles
      } else if (entry.partly & tiles) == 0 {
        entry.partly |= tiles
        starts.push(at)
      }
    }
  }

  starts.push(covering.cells.size)
  starts.shrink_to_fit()

  slots = Slots(in_order.map(entry => entry.block))
  var entries = List.filled(slots.size, Entry {})
  for entry in in_order { entries[slots.of(entry.block)] = entry }
  IndexedCovering { slots, entries, tile_shift, starts, covering }
}

// This was found by trial, on bench/load.stet.
const cells_per_block = 32

// Finer blocks send fewer lookups on to the cells, but take up more of the cache. This is the
// finest level that's any use, and that keeps to about one block for every `cells_per_block` cells.
fn block_level(cells: [Cell]) -> Level {
  // By level, the cells there, and the cells that first part ways there with the one before them.
  var counts = [0; max_level + 1], partings = [0; max_level + 1], finest = 0
  for at, cell in cells {
    counts[cell.level()] += 1
    finest = max(finest, cell.level())
    if at > 0 {
      partings[max((cell.number ^ cells[at - 1].number).leading_zeros() - 1, 0) / 2] += 1
    }
  }

  var level = 0, blocks = 1 + partings[0], whole_blocks = counts[0]
  while level + 3 < finest {
    blocks += partings[level + 1] + 3 * whole_blocks
    if blocks > 16 + cells.size / cells_per_block { break }

    level += 1
    whole_blocks = 4 * whole_blocks + counts[level]
  }

  level
}

// The same as `covering.contains(cell)`.
pub inline fn IndexedCovering.contains(self, cell: Cell) -> Bool {
  // The index says nothing of a cell that's larger than a tile.
  if cell.number.trailing_zeros() >= @tile_shift { return @covering.contains(cell) }

  // A block that isn't in the index finds another's entry, and then there's no bit to test.
  tile = cell.number >> @tile_shift
  entry = @entries[@slots.of(tile >> 6)]
  bit = u64(entry.block == tile >> 6) << Int(tile & 63)
  if (entry.partly & bit) == 0 { return (entry.whole & bit) != 0 }

  at = entry.first_start + (entry.partly & (bit - 1)).count_ones()
  covering.has_container(@covering.cells[@starts[at]..@starts[at + 1]], cell)
}

pub inline fn IndexedCovering.contains_point(self, point: Point) -> Bool {
  @contains(Cell.at(point))
}
