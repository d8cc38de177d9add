// Rules about several calls on cells. This file is only here for its proofs.

import ./cell { Cell, Face, Level, Side }
import ./point { Point }

// A cell's face and digits, with the marker and the zeros cut off.
spec fn path(cell: Cell, level: Int) -> u64 { cell.number >> (61 - 2 * level.clamp(0, 30)) }

// Ancestry by its definition: the descendant's path starts with the ancestor's.
spec fn descends_from(cell: Cell, ancestor: Cell) -> Bool {
  level = ancestor.level()
  cell.level() >= level and path(cell, level) == path(ancestor, level)
}

pub proof fn a_range_holds_just_the_descendants(cell: Cell, other: Cell) {
  claim (cell.range_first() <= other.number <= cell.range_last()) == descends_from(other, cell)
  claim cell.contains(other) == descends_from(other, cell)
}

pub proof fn ranges_are_nested(cell: Cell, other: Cell) {
  require cell.contains(other)

  claim cell.range_first() <= other.range_first() and other.range_last() <= cell.range_last()
}

pub proof fn ranges_are_nested_or_apart(a: Cell, b: Cell) {
  claim a.contains(b)
    or b.contains(a)
    or a.range_last() < b.range_first()
    or b.range_last() < a.range_first()
}

pub proof fn children_divide_their_parent(cell: Cell) {
  claim if cell.children() is some([a, b, c, d]) {
    a.range_first() == cell.range_first()
      and a.range_last() + 2 == b.range_first()
      and b.range_last() + 2 == c.range_first()
      and c.range_last() + 2 == d.range_first()
      and d.range_last() == cell.range_last()
  }
}

pub proof fn siblings_are_evenly_spaced(last: Cell) {
  claim if last.parent() is some(parent) and parent.children() is some([a, _, _, d]) and d == last {
    last.number -% a.number == 6 *% last.marker()
  } by bits
}

pub proof fn a_child_knows_its_parent(cell: Cell, digit: Int) {
  require 0 <= digit < 4

  claim if cell.children() is some(children) { children[digit].parent() == cell }
}

pub proof fn what_holds_a_child_and_more_holds_its_parent(cell: Cell, digit: Int, other: Cell) {
  require 0 <= digit < 4

  claim if cell.children() is some(children) and other.contains(children[digit]) {
    other == children[digit] or other.contains(cell)
  }
}

// Which child of `cell` has a leaf of its in it.
pub spec fn digit_toward(cell: Cell, leaf: Cell) -> Int {
  claim 0 <= result < 4

  [a, b, c, _] = cell.children() else return 0
  if a.contains(leaf) { 0 } else if b.contains(leaf) { 1 } else if c.contains(leaf) { 2 } else { 3 }
}

pub proof fn a_leaf_is_in_one_child(cell: Cell, digit: Int) {
  require 0 <= digit < 4

  claim if cell.children() is some(children) {
    every leaf: Cell {
      if leaf.is_leaf() {
        children[digit].contains(leaf)
          == (cell.contains(leaf) and digit_toward(cell, leaf) == digit)
      }
    }
  }

  children_divide_their_parent(cell)
}

pub proof fn a_face_holds_its_cells(face: Face) {
  claim every cell: Cell { Cell.from_face(face).contains(cell) == (cell.face() == face) }
}

pub spec fn first_leaf(cell: Cell) -> Cell {
  claim result.is_leaf() and cell.contains(result) and result.number == cell.range_first()

  Cell.from_number(cell.range_first()) else cell
}

pub proof fn stepping_back_returns(cell: Cell, side: Side) {
  claim cell.neighbor(side).neighbor(side) == cell
}

pub proof fn being_neighbors_is_mutual(a: Cell, b: Cell) {
  claim a.neighbors().has(b) == b.neighbors().has(a)

  // The way back is always across the side of the same name.
  stepping_back_returns(a, :x)
  stepping_back_returns(a, :y)
  stepping_back_returns(a, :z)  // The prover finds this one by itself, but the reason is the same.
}

pub proof fn the_three_neighbors_differ(cell: Cell) {
  claim cell.neighbors() == [cell.neighbor(:x), cell.neighbor(:y), cell.neighbor(:z)]
  claim cell.neighbor(:x) != cell.neighbor(:y)
  claim cell.neighbor(:y) != cell.neighbor(:z)
  claim cell.neighbor(:z) != cell.neighbor(:x)
}

pub proof fn the_cells_of_a_point_are_nested(point: Point, coarse: Level, fine: Level) {
  require coarse <= fine

  claim if Cell.at(point, coarse) returns outer and Cell.at(point, fine) returns inner {
    outer.contains(inner)
  }

  if Cell.at(point, coarse) returns outer and Cell.at(point, fine) returns inner {
    prove outer.intersects(inner)
    a_descendant_is_finer(inner, outer)
  }
}

pub proof fn a_descendant_is_finer(cell: Cell, other: Cell) {
  claim if cell.contains(other) and other != cell { other.level() > cell.level() } by bits
}
