// What an index's entries mean, and why building one keeps them true.

part of indexed

spec fn spans(cell: Cell, tile: u64, shift: TileShift) -> Bool {
  first_tile(cell, shift) <= tile <= last_tile(cell, shift)
}

spec fn touches(cells: [Cell], tile: u64, shift: TileShift) -> Bool {
  any cell in cells { spans(cell, tile, shift) }
}

spec fn marks(mask: u64, tile: u64) -> Bool {
  opaque

  (mask & bit_of(tile)) != 0
}

spec fn Entry.has(self, tile: u64) -> Bool {
  tile >> 6 == @block and (marks(@whole, tile) or marks(@partly, tile))
}

spec fn Entry.start_of(self, tile: u64) -> Int { @first_start + marked_before(@partly, tile) }

spec fn marked_before(mask: u64, tile: u64) -> Int {
  opaque

  (mask & (bit_of(tile) -% 1)).count_ones()
}

// A whole tile is inside one cell, and a partly covered tile's start is a cell in that tile.
spec fn Entry.is_true_of(self, cells: [Cell], starts: [Int], shift: TileShift) -> Bool {
  (every tile: u64 {
    if tile >> 6 == @block and marks(@whole, tile) {
      any cell in cells { fills_tiles(cell, shift) and spans(cell, tile, shift) }
    }
  })
    and every tile: u64 {
      if tile >> 6 == @block and marks(@partly, tile) {
        at = @start_of(tile)
        0 <= at < starts.size
          and 0 <= starts[at] < cells.size
          and first_tile(cells[starts[at]], shift) == tile
      }
    }
}

// The starts go up, and none of them parts two cells that share a tile.
spec fn are_starts(starts: [Int], cells: [Cell], shift: TileShift) -> Bool {
  (every i in 1..starts.size { starts[i - 1] < starts[i] }) and every start in starts {
    0 <= start <= cells.size
      and if 0 < start < cells.size {
        last_tile(cells[start - 1], shift) < first_tile(cells[start], shift)
      }
  }
}

spec fn Draft.has(self, tile: u64) -> Bool {
  any entry in @in_order { entry.has(tile) }
}

spec fn Draft.is_true_of(self, cells: [Cell], shift: TileShift) -> Bool {
  are_starts(@starts, cells, shift)
    and (every entry in @in_order { entry.is_true_of(cells, @starts, shift) })
    and every j in 0..@in_order.size {
      every i in 0..j { @in_order[i].block < @in_order[j].block }
    }
}

// The last entry's starts are the last ones.
spec fn Draft.can_grow(self) -> Bool {
  if @in_order.last() is some(last) {
    last.first_start + last.partly.count_ones() == @starts.size
  } else {
    true
  }
}

// The draft has the cells before `at`, and no others.
spec fn Draft.has_reached(self, cells: [Cell], at: Int, shift: TileShift) -> Bool {
  0 <= at <= cells.size
    and @is_true_of(cells, shift)
    and @can_grow()
    and (every start in @starts { start < at })
    and (every entry in @in_order {
      at > 0 and entry.block <= last_tile(cells[at - 1], shift) >> 6
    })
    and every tile: u64 { @has(tile) == touches(cells[..at], tile, shift) }
}

// Cells and tiles.

proof fn a_small_cell_is_in_one_tile(cell: Cell, shift: TileShift) {
  require cell.number.trailing_zeros() < shift
  claim first_tile(cell, shift) == cell.number >> shift
    and last_tile(cell, shift) == cell.number >> shift by bits
}

proof fn a_large_cell_holds_its_tiles(ours: Cell, cell: Cell, shift: TileShift) {
  require fills_tiles(ours, shift) and cell.number.trailing_zeros() < shift
  require spans(ours, cell.number >> shift, shift)
  claim ours.range_first() <= cell.number <= ours.range_last()

  low_bits = (u64(1) << shift) - 1
  prove (ours.range_first() & low_bits) == 1 and (ours.range_last() & low_bits) == low_bits by bits
  prove (cell.number & low_bits) >= 1 by bits
  order_goes_by_tile_first(ours.range_first(), cell.number, shift)
  order_goes_by_tile_first(cell.number, ours.range_last(), shift)
}

proof fn order_goes_by_tile_first(a: u64, b: u64, shift: TileShift) {
  spec low_bits = (u64(1) << shift) - 1
  claim if a >> shift <= b >> shift and (a & low_bits) <= (b & low_bits) { a <= b } by bits
}

proof fn tiles_are_in_order(cells: [Cell], at: Int, shift: TileShift) {
  require covering.is_in_order(cells) and 0 <= at < cells.size
  claim first_tile(cells[at], shift) <= last_tile(cells[at], shift)

  claim every i in 0..at { last_tile(cells[i], shift) <= first_tile(cells[at], shift) }
}

proof fn one_more_cell_touches(cells: [Cell], at: Int, shift: TileShift) {
  require 0 <= at < cells.size
  claim every tile: u64 {
    touches(cells[..at + 1], tile, shift)
      == (touches(cells[..at], tile, shift) or spans(cells[at], tile, shift))
  }
}

// Masks.

proof fn no_bits_mark_nothing(tile: u64) {
  about marks(0, tile)
  claim not marks(0, tile)
}

proof fn masks_join(a: u64, b: u64) {
  claim every tile: u64 { marks(a | b, tile) == (marks(a, tile) or marks(b, tile)) }
}

proof fn one_mask_suits_every_block(cell: Cell, shift: TileShift, block: u64, tiles: u64) {
  spec first = first_tile(cell, shift)
  spec last = last_tile(cell, shift)

  require first >> 6 <= block <= last >> 6
  require tiles
    == (u64.max_value() <<% Int(first & 63)) & (u64.max_value() >> Int(63 - (last & 63)))

  claim every tile: u64 {
    if tile >> 6 == block { marks(tiles, tile) == spans(cell, tile, shift) }
  } by {
    a_cell_fills_the_blocks_that_it_crosses(cell, shift)
  }
}

proof fn a_cell_fills_the_blocks_that_it_crosses(cell: Cell, shift: TileShift) {
  spec first = first_tile(cell, shift)
  spec last = last_tile(cell, shift)
  claim first >> 6 == last >> 6 or (first & 63) == 0 and (last & 63) == 63 by bits
}

// `tile` is after all that the mask has marked in its block.
proof fn marking_a_later_tile(mask: u64, tile: u64) {
  require every other: u64 {
    if other >> 6 == tile >> 6 and marks(mask, other) { other < tile }
  }

  spec more = mask | bit_of(tile)
  claim more.count_ones() == mask.count_ones() + 1
    and marked_before(more, tile) == mask.count_ones()
  claim every other: u64 {
    if other >> 6 == tile >> 6 {
      marks(more, other) == (marks(mask, other) or other == tile)
        and if other < tile { marked_before(more, other) == marked_before(mask, other) }
    }
  } by {
    marking_one_tile(mask, tile, other)
  }

  if mask != 0 {
    highest = (tile & ~63) | u64(mask.bit_width() - 1)
    prove highest >> 6 == tile >> 6 and marks(mask, highest) by bits
  }

  prove (more & (bit_of(tile) -% 1)) == mask by bits
  one_more_bit(mask, Int(tile & 63))
}

proof fn marking_one_tile(mask: u64, tile: u64, other: u64) {
  require other >> 6 == tile >> 6

  spec more = mask | bit_of(tile)
  claim marks(more, other) == (marks(mask, other) or other == tile) by bits
  claim if other < tile {
    (more & (bit_of(other) -% 1)) == (mask & (bit_of(other) -% 1))
  } by bits
}

proof fn one_more_bit(mask: u64, k: Int) {
  require 0 <= k < 64 and mask < u64(1) << k
  claim (mask | (u64(1) << k)).count_ones() == mask.count_ones() + 1
}

// Building.

proof fn whole_tiles_are_added(
  before: Draft,
  after: Draft,
  cells: [Cell],
  at: Int,
  shift: TileShift,
  tiles: u64,
) {
  require 0 <= at < cells.size and fills_tiles(cells[at], shift)
  require before.in_order.size > 0 and before.is_true_of(cells, shift)

  spec end = before.in_order.size - 1
  spec entry = before.in_order[end]

  require every tile: u64 {
    if tile >> 6 == entry.block { marks(tiles, tile) == spans(cells[at], tile, shift) }
  }

  require after.starts == before.starts
  require after.in_order
    == before.in_order.with_item_at(end, Entry { ..entry, whole: entry.whole | tiles })

  claim after.is_true_of(cells, shift)
  claim every tile: u64 {
    after.has(tile)
      == (before.has(tile) or tile >> 6 == entry.block and spans(cells[at], tile, shift))
  }

  masks_join(entry.whole, tiles)
  prove after.in_order[end].is_true_of(cells, after.starts, shift)
}

proof fn a_partly_covered_tile_is_added(
  before: Draft,
  after: Draft,
  cells: [Cell],
  at: Int,
  shift: TileShift,
) {
  require covering.is_in_order(cells) and 0 <= at < cells.size and not fills_tiles(cells[at], shift)
  require before.in_order.size > 0 and before.is_true_of(cells, shift) and before.can_grow()
  require every start in before.starts { start < at }
  require every other: u64 { before.has(other) == touches(cells[..at], other, shift) }

  spec end = before.in_order.size - 1
  spec entry = before.in_order[end]
  spec tile = first_tile(cells[at], shift)

  require entry.block == tile >> 6 and not marks(entry.partly, tile)
  require after.starts == before.starts + [at]
  require after.in_order
    == before.in_order.with_item_at(end, Entry { ..entry, partly: entry.partly | bit_of(tile) })

  claim after.is_true_of(cells, shift) and after.can_grow()
  claim every other: u64 { after.has(other) == (before.has(other) or other == tile) }

  tiles_are_in_order(cells, at, shift)
  prove entry.is_true_of(cells, before.starts, shift)
  no_other_cell_fills_a_small_cells_tile(cells, at, shift)
  prove not before.has(tile)
  if at > 0 {
    tiles_are_in_order(cells, at - 1, shift)
    prove not spans(cells[..at][at - 1], tile, shift)
  }

  // The new tile is the block's last so far, so the others keep their places in `starts`.
  prove every other: u64 {
    if other >> 6 == tile >> 6 and marks(entry.partly, other) { other < tile }
  }

  marking_a_later_tile(entry.partly, tile)
}

proof fn no_other_cell_fills_a_small_cells_tile(cells: [Cell], at: Int, shift: TileShift) {
  require covering.is_in_order(cells) and 0 <= at < cells.size and not fills_tiles(cells[at], shift)
  claim every i in 0..cells.size {
    not (fills_tiles(cells[i], shift) and spans(cells[i], first_tile(cells[at], shift), shift))
  } by {
    a_small_cell_is_in_one_tile(cells[at], shift)
    if fills_tiles(cells[i], shift) and spans(cells[i], first_tile(cells[at], shift), shift) {
      a_large_cell_holds_its_tiles(cells[i], cells[at], shift)
    }
  }
}

// Looking up.

proof fn the_entry_decides(index: IndexedCovering, cell: Cell) {
  require cell.number.trailing_zeros() < index.tile_shift

  spec tile = cell.number >> index.tile_shift
  spec entry = index.entries[index.slots.of(tile >> 6)]
  claim if covering.holds(index.covering.cells, cell) { entry.has(tile) }
  claim if entry.block == tile >> 6 and marks(entry.whole, tile) {
    covering.holds(index.covering.cells, cell)
  }

  (cells, shift) = (index.covering.cells, index.tile_shift)

  prove every ours in cells {
    if fills_tiles(ours, shift) and spans(ours, tile, shift) { ours.contains(cell) }
  } by {
    a_large_cell_holds_its_tiles(ours, cell, shift)
  }
}

proof fn only_a_tiles_cells_matter(
  cells: [Cell],
  starts: [Int],
  at: Int,
  cell: Cell,
  shift: TileShift,
) {
  require covering.is_in_order(cells)
    and are_starts(starts, cells, shift)
    and starts.last() == cells.size
  require 0 <= at < starts.size and starts[at] < cells.size
  require first_tile(cells[starts[at]], shift) == cell.number >> shift
  claim at + 1 < starts.size and 0 <= starts[at] < starts[at + 1] <= cells.size
  claim every i in 0..cells.size {
    if cells[i].contains(cell) { starts[at] <= i < starts[at + 1] }
  } by {
    (from, to) = (starts[at], starts[at + 1])
    tiles_are_in_order(cells, from, shift)
    tiles_are_in_order(cells, to - 1, shift)
  }
}

proof fn cells_part_above_the_last_bit(before: Cell, cell: Cell) {
  require before.range_last() < cell.range_first()
  claim (cell.number ^ before.number).leading_zeros() <= 62
}
