// Regions of the globe, as sorted lists of cells.

import ./cell { Cell }
import ./point { Point }

// The cells are in order of number, none contains another, and no four are siblings. So a region
// has just one Covering, and two are equal when they cover the same area.
pub type Covering { pub readonly cells: List<Cell> }

pub Covering is Equal

// The region that some cells make up. They can be in any order, and can overlap or repeat.
pub fn Covering.new(cells: [Cell]) -> Covering {
  claim result.cells.size <= cells.size

  var sorted = copy cells
  sorted.sort_by_int(cell => Int.wrap(cell.number ^ (1 << 63)))

  var kept = List<Cell>()
  for cell in sorted { add_in_order(edit kept, cell) }
  Covering { cells: kept }
}

// A cell's number is in the middle of its range, so it sorts after some of its descendants and
// before the others.
fn add_in_order(edit kept: List<Cell>, cell: Cell) {
  claim kept.size <= old kept.size + 1

  if kept.last() is some(last) and last.contains(cell) { return }
  while kept.last() is some(last) and cell.contains(last) { _ = kept.pop() }

  var next = cell
  while completed_parent(kept, next) is some(parent) {
    kept.truncate(kept.size - 3)
    next = parent
  }

  kept.push(next)
}

// The parent whose children are the last three of `kept` and then `next`, if there is one.
fn completed_parent(kept: [Cell], next: Cell) -> Cell? {
  if kept.size < 3 { return none }

  parent = try next.parent()
  [a, b, c, d] = try parent.children()
  at = kept.size - 3
  if next == d and kept[at] == a and kept[at + 1] == b and kept[at + 2] == c {
    parent
  } else {
    none
  }
}

// The first cell whose range doesn't end before `number`.
fn Covering.first_reaching(self, number: u64) -> Cell? {
  @cells.get(@cells.partition_point(cell => cell.range_last() < number))
}

// Says whether all of `cell` is in the region.
pub fn Covering.contains(self, cell: Cell) -> Bool {
  @first_reaching(cell.number) is some(found) and found.contains(cell)
}

// Says whether any of `cell` is in the region.
pub fn Covering.intersects(self, cell: Cell) -> Bool {
  @first_reaching(cell.range_first()) is some(found) and found.range_first() <= cell.range_last()
}

// To test one point against several coverings, find its cell once, and use `contains`.
pub fn Covering.contains_point(self, point: Point) -> Bool { @contains(Cell.at(point)) }

// In square meters.
pub fn Covering.area(self) -> F64 { @cells.sum(cell => cell.area()) }
