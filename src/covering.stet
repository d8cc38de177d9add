// Regions of the globe, as sorted lists of cells.

import ./cell { Cell }
import ./laws
import ./point { Point }

// The cells are in order of number, none contains another, and no four are siblings. So a region
// has just one Covering, and two are equal when they cover the same area.
pub type Covering { pub readonly cells: List<Cell> }
  claim is_in_order(@cells) and has_no_four_siblings(@cells)

pub Covering is Equal

spec fn is_in_order(cells: [Cell]) -> Bool {
  every j in 0..cells.size {
    every i in 0..j { cells[i].range_last() < cells[j].range_first() }
  }
}

// In a list that's in order, four siblings would be next to each other.
spec fn has_no_four_siblings(cells: [Cell]) -> Bool {
  every i in 3..cells.size {
    not are_siblings(cells[i - 3], cells[i - 2], cells[i - 1], cells[i])
  }
}

spec fn are_siblings(a: Cell, b: Cell, c: Cell, d: Cell) -> Bool {
  d.parent() is some(parent)
    and parent.children() is some(all)
    and all[0] == a
    and all[1] == b
    and all[2] == c
    and all[3] == d
}

spec fn holds(cells: [Cell], leaf: Cell) -> Bool {
  any cell in cells { cell.contains(leaf) }
}

// The region that some cells make up. They can be in any order, and can overlap or repeat.
pub fn Covering.new(cells: [Cell]) -> Covering {
  claim result.cells.size <= cells.size
  claim every leaf: Cell {
    if leaf.is_leaf() { holds(result.cells, leaf) == holds(cells, leaf) }
  }

  var sorted = copy cells
  sorted.sort_by_int(cell => Int(i128(cell.number) - (1 << 63)))

  var kept = List<Cell>()
  for at, cell in sorted {
    // Nothing that's kept starts after the next cell, so only the end of the list has to change.
    invariant every other in kept { at > 0 and other.range_first() <= sorted[at - 1].number }
    invariant every leaf: Cell {
      if leaf.is_leaf() { holds(kept, leaf) == holds(sorted[..at], leaf) }
    }

    add_in_order(edit kept, cell)
  }

  Covering { cells: kept }
}

// A cell's number is in the middle of its range, so it sorts after some of its descendants and
// before the others.
fn add_in_order(edit kept: List<Cell>, cell: Cell) {
  proved require is_in_order(kept) and has_no_four_siblings(kept)
  proved require every other in kept { other.range_first() <= cell.number }
  claim kept.size <= old kept.size + 1 and is_in_order(kept) and has_no_four_siblings(kept)
  claim every other in kept { other.range_first() <= cell.number }
  claim every leaf: Cell {
    if leaf.is_leaf() {
      holds(kept, leaf) == (holds(old kept, leaf) or cell.contains(leaf))
    }
  }

  if kept.last() is some(last) and last.contains(cell) {
    proof laws.ranges_are_nested(last, cell)
    return
  }

  drop_descendants(edit kept, cell)
  push_merging_siblings(edit kept, cell)
}

fn drop_descendants(edit kept: List<Cell>, cell: Cell) {
  claim kept.size <= old kept.size and kept == (old kept)[..kept.size]
  claim every i in kept.size..old kept.size { cell.contains((old kept)[i]) }
  claim if kept.last() is some(last) { not cell.contains(last) }

  while kept.last() is some(last) and cell.contains(last) { _ = kept.pop() }
}

fn push_merging_siblings(edit kept: List<Cell>, cell: Cell) {
  proved require is_in_order(kept) and has_no_four_siblings(kept)
  proved require every other in kept { other.range_last() < cell.range_first() }
  claim kept.size <= old kept.size + 1 and is_in_order(kept) and has_no_four_siblings(kept)
  claim every other in kept { other.range_first() <= cell.number }
  claim every leaf: Cell {
    if leaf.is_leaf() {
      holds(kept, leaf) == (holds(old kept, leaf) or cell.contains(leaf))
    }
  }

  var next = cell
  while completed_parent(kept, next) is some(parent) {
    invariant kept.size <= old kept.size and kept == (old kept)[..kept.size]
    invariant every leaf: Cell {
      if leaf.is_leaf() {
        (holds(kept, leaf) or next.contains(leaf)) == (holds(old kept, leaf) or cell.contains(leaf))
      }
    }

    kept.truncate(kept.size - 3)
    next = parent
  }

  kept.push(next)
}

// The parent whose children are the last three of `kept` and then `next`, if there is one.
fn completed_parent(kept: [Cell], next: Cell) -> Cell? {
  claim (result is not none)
    == (kept.size >= 3
      and are_siblings(kept[kept.size - 3], kept[kept.size - 2], kept[kept.size - 1], next))
  claim if result is some(parent) {
    parent.range_first() == kept[kept.size - 3].range_first()
      and parent.range_first() <= next.range_first()
  }

  claim if result is some(parent) {
    every leaf: Cell {
      if leaf.is_leaf() {
        parent.contains(leaf)
          == (kept[kept.size - 3].contains(leaf)
            or kept[kept.size - 2].contains(leaf)
            or kept[kept.size - 1].contains(leaf)
            or next.contains(leaf))
      }
    }
  }

  if kept.size < 3 { return none }

  parent = try next.parent()
  [a, b, c, d] = try parent.children()
  proof laws.children_divide_their_parent(parent)
  at = kept.size - 3
  if next == d and kept[at] == a and kept[at + 1] == b and kept[at + 2] == c {
    parent
  } else {
    none
  }
}

// The first cell whose range doesn't end before `number`.
fn Covering.first_reaching(self, number: u64) -> Cell? {
  @cells.get(@cells.partition_point(cell => cell.range_last() < number))
}

// Says whether all of `cell` is in the region.
pub fn Covering.contains(self, cell: Cell) -> Bool {
  claim result == any ours in @cells { ours.contains(cell) }

  @first_reaching(cell.number) is some(found) and found.contains(cell)
}

// Says whether any of `cell` is in the region.
pub fn Covering.intersects(self, cell: Cell) -> Bool {
  claim result == any ours in @cells { ours.intersects(cell) }

  @first_reaching(cell.range_first()) is some(found) and found.range_first() <= cell.range_last()
}

// To test one point against several coverings, find its cell once, and use `contains`.
pub fn Covering.contains_point(self, point: Point) -> Bool { @contains(Cell.at(point)) }

// In square meters.
pub fn Covering.area(self) -> F64 { @cells.sum(cell => cell.area()) }
