// Regions of the globe, as sorted lists of cells.

part proofs/covering

import sorted/numbers { sort_u64s }
import ./cell { Cell }
import ./laws
import ./point { Point }

// The cells are in order of number, none contains another, and no four are siblings. So a region
// has just one Covering, and two are equal when they cover the same area.
pub type Covering { pub readonly cells: List<Cell> }
  claim is_in_order(@cells) and has_no_four_siblings(@cells)

pub Covering is Equal

internal spec fn is_in_order(cells: [Cell]) -> Bool {
  every j in 0..cells.size {
    every i in 0..j { cells[i].range_last() < cells[j].range_first() }
  }
}

// In a list that's in order, four siblings would be next to each other.
spec fn has_no_four_siblings(cells: [Cell]) -> Bool {
  every i in 3..cells.size {
    not are_siblings(cells[i - 3], cells[i - 2], cells[i - 1], cells[i])
  }
}

spec fn are_siblings(a: Cell, b: Cell, c: Cell, d: Cell) -> Bool {
  d.parent() is some(parent)
    and parent.children() is some(all)
    and all[0] == a
    and all[1] == b
    and all[2] == c
    and all[3] == d
}

internal spec fn holds(cells: [Cell], leaf: Cell) -> Bool {
  any cell in cells { cell.contains(leaf) }
}

internal spec fn holds_all_of(cells: [Cell], cell: Cell) -> Bool {
  every leaf: Cell {
    if leaf.is_leaf() and cell.contains(leaf) { holds(cells, leaf) }
  }
}

spec fn holds_some_of(cells: [Cell], cell: Cell) -> Bool {
  any leaf: Cell {
    leaf.is_leaf() and cell.contains(leaf) and holds(cells, leaf)
  }
}

// The region that some cells make up. They can be in any order, and can overlap or repeat.
pub fn Covering.new(cells: [Cell]) -> Covering {
  claim result.cells.size <= cells.size
  claim every leaf: Cell {
    if leaf.is_leaf() { holds(result.cells, leaf) == holds(cells, leaf) }
  }

  claim terminates
  claim never panics

  from_bands(cells, if cells.size <= 1 << 16 { [] } else { band_ends(cells) })
}

// Sorting many cells a band of numbers at a time saves making a copy of them all. Each of `ends` is
// the last number of a band, and the final band has the rest.
fn from_bands(cells: [Cell], ends: [u64]) -> Covering {
  claim result.cells.size <= cells.size
  claim every leaf: Cell {
    if leaf.is_leaf() { holds(result.cells, leaf) == holds(cells, leaf) }
  }

  var kept = List<Cell>(), numbers = List<u64>(), done = Band { after: 0, end: 0 }
  kept.reserve(cells.size)
  var at = 0
  while done.end < u64.max_value() {
    // What's kept is tidy.
    invariant is_in_order(kept) and has_no_four_siblings(kept)

    // It comes from the bands that are done.
    invariant every other in kept { other.range_first() <= done.end }
    invariant kept.size <= cells.count(cell => cell.number <= done.end)
    invariant every leaf: Cell {
      if leaf.is_leaf() {
        holds(kept, leaf) == any cell in cells { cell.number <= done.end and cell.contains(leaf) }
      }
    }

    decreases (max(ends.size - at, 0), u64.max_value() - done.end)

    band = Band { after: done.end, end: max(ends.get(at) else u64.max_value(), done.end) }
    collect_band(edit numbers, cells, band)
    sort_and_add(edit kept, edit numbers, band)
    (done, at) = (band, at + 1)
  }

  if kept.size < cells.size / 2 { kept.shrink_to_fit() }
  Covering { cells: kept }
}

// The numbers above `after`, up to and including `end`.
type Band { after: u64, end: u64 } where after <= end

inline fn Band.has(self, number: u64) -> Bool {
  claim result == (@after < number <= @end)

  number -% @after -% 1 < @end - @after
}

// Seven numbers, in order, that divide the cells into bands of about the same size.
fn band_ends(cells: [Cell]) -> List<u64> {
  var sample = List.filled_by(512, i => cells[i * cells.size / 512].number)
  sort_u64s(edit sample)
  List.filled_by(7, band => sample[64 * (band + 1)])
}

// Replaces `numbers` with those of the cells that are in a band. It stores every number, and only
// moves on from one that's in the band, so as not to branch.
simd fn collect_band(edit numbers: List<u64>, cells: [Cell], band: Band) {
  claim numbers == numbers_in(cells, band)

  numbers.clear()
  var start = 0
  while start < cells.size {
    invariant start <= cells.size and numbers == numbers_in(cells[..start], band)

    end = min(start + 1024, cells.size)
    var size = numbers.size
    numbers.grow_by(end - start, 0)
    for at in start..end {
      invariant numbers[..size] == numbers_in(cells[..at], band)

      numbers[size] = cells[at].number
      size += Int(band.has(cells[at].number))
    }

    numbers.truncate(size)
    start = end
  }
}

spec fn numbers_in(cells: [Cell], band: Band) -> [u64] {
  claim result.size == cells.count(cell => band.has(cell.number))
  claim every number in result {
    band.has(number) and any cell in cells { cell.number == number }
  }

  claim every cell in cells {
    if band.has(cell.number) { result.has(cell.number) }
  }

  last = cells.last() else return []
  before = numbers_in(cells[..cells.size - 1], band)
  if band.has(last.number) { before + [last.number] } else { before }
}

// The same as `Covering.new`, for a list of cells' numbers that the caller has finished with.
internal fn Covering.from_numbers(take numbers: List<u64>) -> Covering {
  proved require every number in numbers { Cell.from_number(number) is not none }
  claim result.cells.size <= old numbers.size
  claim every leaf: Cell {
    if leaf.is_leaf() { holds(result.cells, leaf) == reaches(old numbers, leaf) }
  }

  claim terminates

  var kept = List<Cell>()
  kept.reserve(numbers.size)
  sort_and_add(edit kept, edit numbers, Band { after: 0, end: u64.max_value() })
  Covering { cells: kept }
}

// `numbers` are those of some cells in a band, and `kept` is from the bands before it.
simd fn sort_and_add(edit kept: List<Cell>, edit numbers: [u64], band: Band) {
  proved require is_in_order(kept) and has_no_four_siblings(kept)
  proved require every other in kept { other.range_first() <= band.after }
  proved require every number in numbers { band.after <= number <= band.end }
  proved require every number in numbers { Cell.from_number(number) is not none }
  claim kept.size <= old kept.size + numbers.size
  claim is_in_order(kept) and has_no_four_siblings(kept)
  claim every other in kept { other.range_first() <= band.end }
  claim every leaf: Cell {
    if leaf.is_leaf() {
      holds(kept, leaf) == (holds(old kept, leaf) or reaches(old numbers, leaf))
    }
  }

  sort_u64s(edit numbers)
  for at, number in numbers {
    // Nothing that's kept starts after the next cell, so only the end of the list has to change.
    invariant every other in kept {
      other.range_first() <= if at > 0 { numbers[at - 1] } else { band.after }
    }

    invariant every leaf: Cell {
      if leaf.is_leaf() {
        holds(kept, leaf) == (holds(old kept, leaf) or reaches(numbers[..at], leaf))
      }
    }

    add_in_order(edit kept, Cell.from_number(number) else panic("these are cells' numbers"))
  }
}

internal spec fn reaches(numbers: [u64], leaf: Cell) -> Bool {
  any number in numbers {
    Cell.from_number(number) is some(cell) and cell.contains(leaf)
  }
}

// A cell's number is in the middle of its range, so it sorts after some of its descendants and
// before the others.
fn add_in_order(edit kept: List<Cell>, cell: Cell) {
  proved require is_in_order(kept) and has_no_four_siblings(kept)
  proved require every other in kept { other.range_first() <= cell.number }
  claim kept.size <= old kept.size + 1 and is_in_order(kept) and has_no_four_siblings(kept)
  claim every other in kept { other.range_first() <= cell.number }
  claim every leaf: Cell {
    if leaf.is_leaf() {
      holds(kept, leaf) == (holds(old kept, leaf) or cell.contains(leaf))
    }
  }

  if kept.last() is some(last) and last.contains(cell) {
    proof laws.ranges_are_nested(last, cell)
    return
  }

  drop_descendants(edit kept, cell)
  prove if kept.last() is some(last) { last.range_last() < cell.range_first() } by {
    laws.ranges_are_nested_or_apart(kept[kept.size - 1], cell)
  }

  push_merging_siblings(edit kept, cell)
}

fn drop_descendants(edit kept: List<Cell>, cell: Cell) {
  claim kept.size <= old kept.size and kept == (old kept)[..kept.size]
  claim every i in kept.size..old kept.size { cell.contains((old kept)[i]) }
  claim if kept.last() is some(last) { not cell.contains(last) }

  while kept.last() is some(last) and cell.contains(last) { _ = kept.pop() }
}

fn push_merging_siblings(edit kept: List<Cell>, cell: Cell) {
  proved require is_in_order(kept) and has_no_four_siblings(kept)
  proved require every other in kept { other.range_last() < cell.range_first() }
  claim kept.size <= old kept.size + 1 and is_in_order(kept) and has_no_four_siblings(kept)
  claim every other in kept { other.range_first() <= cell.number }
  claim every leaf: Cell {
    if leaf.is_leaf() {
      holds(kept, leaf) == (holds(old kept, leaf) or cell.contains(leaf))
    }
  }

  var next = cell
  while completed_parent(kept, next) is some(parent) {
    invariant kept.size <= old kept.size and kept == (old kept)[..kept.size]
    invariant every leaf: Cell {
      if leaf.is_leaf() {
        (holds(kept, leaf) or next.contains(leaf)) == (holds(old kept, leaf) or cell.contains(leaf))
      }
    }

    kept.truncate(kept.size - 3)
    next = parent
  }

  kept.push(next)
}

// The parent whose children are the last three of `kept` and then `next`, if there is one.
fn completed_parent(kept: [Cell], next: Cell) -> Cell? {
  claim (result is not none)
    == (kept.size >= 3
      and are_siblings(kept[kept.size - 3], kept[kept.size - 2], kept[kept.size - 1], next))
  claim if result is some(parent) {
    parent.range_first() == kept[kept.size - 3].range_first()
      and parent.range_first() <= next.range_first()
  }

  claim if result is some(parent) {
    every leaf: Cell {
      if leaf.is_leaf() {
        parent.contains(leaf)
          == (kept[kept.size - 3].contains(leaf)
            or kept[kept.size - 2].contains(leaf)
            or kept[kept.size - 1].contains(leaf)
            or next.contains(leaf))
      }
    }
  }

  proof laws.siblings_are_evenly_spaced(next)

  // This rules out nearly every cell, by one branch that's easy to predict.
  if kept.size < 3 or next.number -% kept[kept.size - 3].number != 6 *% next.marker() {
    return none
  }

  parent = try next.parent()
  [a, b, c, d] = try parent.children()
  proof laws.children_divide_their_parent(parent)
  at = kept.size - 3
  if next == d and kept[at] == a and kept[at + 1] == b and kept[at + 2] == c {
    parent
  } else {
    none
  }
}

// The positions of the cells on either side of `number`, which are the only ones that need a look.
// At an end of the list, both may be on one side of it.
inline fn surrounding(cells: [Cell], number: u64) -> (Int, Int) {
  require cells.size > 0
  proved require is_in_order(cells)
  claim brackets(cells, number, result.0, result.1) and result.1 <= result.0 + 1

  // A long list is mostly out of the cache, and three reads at once take little longer than one.
  var first = 0, span = cells.size - 1
  while span > 32 {
    invariant brackets(cells, number, first, first + span)

    step = span / 4
    (a, b, c) = (first + step, first + 2 * step, first + 3 * step)
    first = if cells[a].number <= number { a } else { first }
    first = if cells[b].number <= number { b } else { first }
    first = if cells[c].number <= number { c } else { first }
    span -= 3 * step
  }

  while span > 1 {
    step = span / 2
    first = if cells[first + step].number <= number { first + step } else { first }
    span -= step
  }

  (first, first + span)
}

spec fn brackets(cells: [Cell], number: u64, first: Int, last: Int) -> Bool {
  0 <= first <= last < cells.size
    and (first == 0 or cells[first].number <= number)
    and (last == cells.size - 1 or number < cells[last].number)
}

// Says whether all of `cell` is in the region.
pub inline fn Covering.contains(self, cell: Cell) -> Bool {
  claim result == any ours in @cells { ours.contains(cell) }
  claim result == holds_all_of(@cells, cell)
  claim never panics
  claim terminates

  proof a_whole_cell_is_in_one_piece(@cells, cell)
  has_container(@cells, cell)
}

// The same, for any stretch of a covering's cells.
internal inline fn has_container(cells: [Cell], cell: Cell) -> Bool {
  proved require is_in_order(cells)
  claim result == any ours in cells { ours.contains(cell) }

  if cells.is_empty() { return false }
  (before, after) = surrounding(cells, cell.number)
  cells[before].contains(cell) | cells[after].contains(cell)
}

// Says whether any of `cell` is in the region.
pub inline fn Covering.intersects(self, cell: Cell) -> Bool {
  claim result == any ours in @cells { ours.intersects(cell) }
  claim result == holds_some_of(@cells, cell)
  claim never panics
  claim terminates

  proof intersecting_is_sharing_a_leaf(@cells, cell)
  if @cells.is_empty() { return false }
  (before, after) = surrounding(@cells, cell.number)
  @cells[before].intersects(cell) | @cells[after].intersects(cell)
}

// To test one point against several coverings, find its cell once, and use `contains`.
pub fn Covering.contains_point(self, point: Point) -> Bool {
  claim result == holds(@cells, Cell.leaf_at(point))

  @contains(Cell.at(point))
}

// In square meters.
pub fn Covering.area(self) -> F64 { @cells.sum(cell => cell.area()) }
