// Regions of the globe, as sorted lists of cells.

import sorted/numbers { sort_u64s }
import ./cell { Cell }
import ./laws
import ./point { Point }

// The cells are in order of number, none contains another, and no four are siblings. So a region
// has just one Covering, and two are equal when they cover the same area.
pub type Covering { pub readonly cells: List<Cell> }
  claim is_in_order(@cells) and has_no_four_siblings(@cells)

pub Covering is Equal

spec fn is_in_order(cells: [Cell]) -> Bool {
  every j in 0..cells.size {
    every i in 0..j { cells[i].range_last() < cells[j].range_first() }
  }
}

// In a list that's in order, four siblings would be next to each other.
spec fn has_no_four_siblings(cells: [Cell]) -> Bool {
  every i in 3..cells.size {
    not are_siblings(cells[i - 3], cells[i - 2], cells[i - 1], cells[i])
  }
}

spec fn are_siblings(a: Cell, b: Cell, c: Cell, d: Cell) -> Bool {
  d.parent() is some(parent)
    and parent.children() is some(all)
    and all[0] == a
    and all[1] == b
    and all[2] == c
    and all[3] == d
}

spec fn holds(cells: [Cell], leaf: Cell) -> Bool {
  any cell in cells { cell.contains(leaf) }
}

// The region that some cells make up. They can be in any order, and can overlap or repeat.
pub fn Covering.new(cells: [Cell]) -> Covering {
  tested claim result.cells.size <= cells.size
  tested claim every leaf: Cell {
    if leaf.is_leaf() { holds(result.cells, leaf) == holds(cells, leaf) }
  }

  from_bands(cells, if cells.size <= 1 << 16 { [] } else { band_ends(cells) })
}

// Sorting many cells a band of numbers at a time saves making a copy of them all.
fn from_bands(cells: [Cell], ends: [u64]) -> Covering {
  var kept = List<Cell>(), numbers = List<u64>(), after: u64 = 0
  kept.reserve(cells.size)
  for band in 0..=ends.size {
    end = ends.get(band) else u64.max_value()
    numbers.clear()
    push_band(edit numbers, cells, after, end)
    sort_and_add(edit kept, edit numbers)
    after = end
  }

  if kept.size < cells.size / 2 { kept.shrink_to_fit() }
  Covering { cells: kept }
}

// Seven numbers, in order, that divide the cells into bands of about the same size.
fn band_ends(cells: [Cell]) -> List<u64> {
  var sample = List.filled_by(512, i => cells[i * cells.size / 512].number)
  sort_u64s(edit sample)
  List.filled_by(7, band => sample[64 * (band + 1)])
}

// Stores every number, and only moves on from one that's in the band, so as not to branch.
simd fn push_band(edit numbers: List<u64>, cells: [Cell], after: u64, end: u64) {
  for block in cells.chunks(1024) {
    var size = numbers.size
    numbers.grow_by(block.size, 0)
    for cell in block {
      numbers[size] = cell.number
      size += Int(cell.number -% after -% 1 < end -% after)
    }

    numbers.truncate(size)
  }
}

// The same as `Covering.new`, for a list of cells' numbers that the caller has finished with.
internal fn Covering.from_numbers(take numbers: List<u64>) -> Covering {
  tested claim result.cells.size <= old numbers.size

  var kept = List<Cell>()
  kept.reserve(numbers.size)
  sort_and_add(edit kept, edit numbers)
  Covering { cells: kept }
}

simd fn sort_and_add(edit kept: List<Cell>, edit numbers: [u64]) {
  sort_u64s(edit numbers)
  for number in numbers {
    add_in_order(edit kept, Cell.from_number(number) else panic("these are cells' numbers"))
  }
}

// A cell's number is in the middle of its range, so it sorts after some of its descendants and
// before the others.
fn add_in_order(edit kept: List<Cell>, cell: Cell) {
  proved require is_in_order(kept) and has_no_four_siblings(kept)
  proved require every other in kept { other.range_first() <= cell.number }
  claim kept.size <= old kept.size + 1 and is_in_order(kept) and has_no_four_siblings(kept)
  claim every other in kept { other.range_first() <= cell.number }
  claim every leaf: Cell {
    if leaf.is_leaf() {
      holds(kept, leaf) == (holds(old kept, leaf) or cell.contains(leaf))
    }
  }

  if kept.last() is some(last) and last.contains(cell) {
    proof laws.ranges_are_nested(last, cell)
    return
  }

  drop_descendants(edit kept, cell)
  push_merging_siblings(edit kept, cell)
}

fn drop_descendants(edit kept: List<Cell>, cell: Cell) {
  claim kept.size <= old kept.size and kept == (old kept)[..kept.size]
  claim every i in kept.size..old kept.size { cell.contains((old kept)[i]) }
  claim if kept.last() is some(last) { not cell.contains(last) }

  while kept.last() is some(last) and cell.contains(last) { _ = kept.pop() }
}

fn push_merging_siblings(edit kept: List<Cell>, cell: Cell) {
  proved require is_in_order(kept) and has_no_four_siblings(kept)
  proved require every other in kept { other.range_last() < cell.range_first() }
  claim kept.size <= old kept.size + 1 and is_in_order(kept) and has_no_four_siblings(kept)
  claim every other in kept { other.range_first() <= cell.number }
  claim every leaf: Cell {
    if leaf.is_leaf() {
      holds(kept, leaf) == (holds(old kept, leaf) or cell.contains(leaf))
    }
  }

  var next = cell
  while completed_parent(kept, next) is some(parent) {
    invariant kept.size <= old kept.size and kept == (old kept)[..kept.size]
    invariant every leaf: Cell {
      if leaf.is_leaf() {
        (holds(kept, leaf) or next.contains(leaf)) == (holds(old kept, leaf) or cell.contains(leaf))
      }
    }

    kept.truncate(kept.size - 3)
    next = parent
  }

  kept.push(next)
}

// The parent whose children are the last three of `kept` and then `next`, if there is one.
fn completed_parent(kept: [Cell], next: Cell) -> Cell? {
  claim (result is not none)
    == (kept.size >= 3
      and are_siblings(kept[kept.size - 3], kept[kept.size - 2], kept[kept.size - 1], next))
  claim if result is some(parent) {
    parent.range_first() == kept[kept.size - 3].range_first()
      and parent.range_first() <= next.range_first()
  }

  claim if result is some(parent) {
    every leaf: Cell {
      if leaf.is_leaf() {
        parent.contains(leaf)
          == (kept[kept.size - 3].contains(leaf)
            or kept[kept.size - 2].contains(leaf)
            or kept[kept.size - 1].contains(leaf)
            or next.contains(leaf))
      }
    }
  }

  // This rules out nearly every cell, by one branch that's easy to predict.
  if kept.size < 3 or next.number -% kept[kept.size - 3].number != 6 *% next.marker() {
    return none
  }

  parent = try next.parent()
  [a, b, c, d] = try parent.children()
  proof laws.children_divide_their_parent(parent)
  at = kept.size - 3
  if next == d and kept[at] == a and kept[at + 1] == b and kept[at + 2] == c {
    parent
  } else {
    none
  }
}

// The positions of the cells on either side of `number`, which are the only ones that need a look.
// At an end of the list, both may be on one side of it.
inline fn surrounding(cells: [Cell], number: u64) -> (Int, Int) {
  require cells.size > 0

  // A long list is mostly out of the cache, and three reads at once take little longer than one.
  var first = 0, span = cells.size - 1
  while span > 32 {
    step = span / 4
    var next = first
    for way in 1..4 {
      at = first + way * step
      next = if cells[at].number <= number { at } else { next }
    }

    (first, span) = (next, span - 3 * step)
  }

  while span > 1 {
    step = span / 2
    first = if cells[first + step].number <= number { first + step } else { first }
    span -= step
  }

  (first, first + span)
}

// Says whether all of `cell` is in the region.
pub inline fn Covering.contains(self, cell: Cell) -> Bool {
  tested claim result == any ours in @cells { ours.contains(cell) }

  has_container(@cells, cell)
}

// The same, for any stretch of a covering's cells.
internal inline fn has_container(cells: [Cell], cell: Cell) -> Bool {
  if cells.is_empty() { return false }
  (before, after) = surrounding(cells, cell.number)
  cells[before].contains(cell) | cells[after].contains(cell)
}

// Says whether any of `cell` is in the region.
pub inline fn Covering.intersects(self, cell: Cell) -> Bool {
  tested claim result == any ours in @cells { ours.intersects(cell) }

  if @cells.is_empty() { return false }
  (before, after) = surrounding(@cells, cell.number)
  @cells[before].intersects(cell) | @cells[after].intersects(cell)
}

// To test one point against several coverings, find its cell once, and use `contains`.
pub fn Covering.contains_point(self, point: Point) -> Bool { @contains(Cell.at(point)) }

// In square meters.
pub fn Covering.area(self) -> F64 { @cells.sum(cell => cell.area()) }
