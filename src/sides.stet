// Neighbors really share a side. This file is only here for its proofs.

import ./cell { Cell, Face, Side }

// Where a cell's x, y and z corners are along one axis. They're doubled at each level, so that they
// stay whole numbers.
spec data Corners { x: Int, y: Int, z: Int }

// By their definition: the face's sides are halved once for each digit.
spec fn corners(cell: Cell, axis: Side) -> Corners {
  decreases cell.level()

  parent = cell.parent() else return face_corners(cell.face(), axis)
  halved(corners(parent, axis), last_digit(cell))
}

spec fn face_corners(face: Int, axis: Side) -> Corners {
  match axis {
    :x => Corners { x: 1 - 2 * (face % 2), y: 0, z: 0 }
    :y => Corners { x: 0, y: 1 - 2 * (face / 2 % 2), z: 0 }
    :z => Corners { x: 0, y: 0, z: 1 - 2 * (face / 4) }
  }
}

spec fn halved(parent: Corners, digit: Int) -> Corners {
  Corners { x, y, z } = parent
  match digit {
    0 => Corners { x: y + z, y: z + x, z: x + y }
    1 => Corners { x: x + x, y: x + y, z: x + z }
    2 => Corners { x: y + x, y: y + y, z: y + z }
    else => Corners { x: z + x, y: z + y, z: z + z }
  }
}

spec fn last_digit(cell: Cell) -> Int {
  claim 0 <= result < 4

  Int((cell.number & (cell.marker() <<% 1)) != 0)
    + 2 * Int((cell.number & (cell.marker() <<% 2)) != 0)
}

// A side's two ends are corners of both cells. Within a face, they swap their names.
spec fn share(a: Corners, b: Corners, side: Side, is_one_face: Bool) -> Bool {
  (one, other) = ends(b, side)
  ends(a, side) == if is_one_face { (other, one) } else { (one, other) }
}

spec fn ends(all: Corners, side: Side) -> (Int, Int) {
  match side {
    :x => (all.y, all.z)
    :y => (all.z, all.x)
    :z => (all.x, all.y)
  }
}

pub proof fn neighbors_share_a_side(cell: Cell, side: Side, axis: Side) {
  decreases cell.level()

  spec next = cell.neighbor(side)
  claim share(corners(cell, axis), corners(next, axis), side, cell.face() == next.face())

  if cell.parent() is some(parent) and next.parent() is some(above) {
    neighbors_share_a_side(parent, side, axis)
    a_parent_is_on_the_same_face(cell)
    a_step_follows_the_parents(cell, parent, above, side)
    a_step_changes_the_last_digit(cell, side)
    children_share_a_side(
      corners(parent, axis),
      corners(above, axis),
      last_digit(cell),
      side,
      cell.face() == next.face(),
    )
  } else {
    prove next.face() == cell.face() ^ (1 << Int(side)) by bits
    faces_share_a_side(cell.face(), side, axis)
  }
}

proof fn faces_share_a_side(face: Face, side: Side, axis: Side) {
  claim share(face_corners(face, axis), face_corners(face ^ (1 << Int(side)), axis), side, false)
}

proof fn children_share_a_side(a: Corners, b: Corners, digit: Int, side: Side, is_one_face: Bool) {
  require 0 <= digit < 4
  require if is_inner(digit, side) {
    a == b and is_one_face
  } else {
    share(a, b, side, is_one_face)
  }

  claim share(
    halved(a, digit),
    halved(b, digit_across(digit, side, is_one_face)),
    side,
    is_one_face,
  )
}

// Says whether a child has a sibling across that side.
spec fn is_inner(digit: Int, side: Side) -> Bool { digit == 0 or digit == Int(side) + 1 }

spec fn digit_across(digit: Int, side: Side, is_one_face: Bool) -> Int {
  require 0 <= digit < 4

  if is_one_face { digit ^ (Int(side) + 1) } else { digit }
}

proof fn a_parent_is_on_the_same_face(cell: Cell) {
  claim if cell.parent() is some(parent) { parent.face() == cell.face() }
}

proof fn a_parents_number(cell: Cell) {
  spec marker = cell.marker() <<% 2
  claim if cell.parent() is some(parent) { parent.number == (cell.number & (0 -% marker)) | marker }
}

// These two say what `neighbor` does to all the digits at once, for just the last of them.
proof fn a_step_follows_the_parents(cell: Cell, parent: Cell, above: Cell, side: Side) {
  require cell.parent() == parent and cell.neighbor(side).parent() == above
  claim above == if is_inner(last_digit(cell), side) { parent } else { parent.neighbor(side) }

  next = cell.neighbor(side)
  a_parents_number(cell)
  a_parents_number(next)
  prove next.marker() == cell.marker() by bits
  prove if is_inner(last_digit(cell), side) { above.number == parent.number } by bits
  prove if not is_inner(last_digit(cell), side) {
    above.number == parent.neighbor(side).number
  } by bits
}

proof fn a_step_changes_the_last_digit(cell: Cell, side: Side) {
  require cell.parent() is not none

  spec next = cell.neighbor(side)
  claim last_digit(next) == digit_across(last_digit(cell), side, cell.face() == next.face())

  (low, high) = (cell.marker() <<% 1, cell.marker() <<% 2)
  changed = cell.number ^ next.number
  prove next.marker() == cell.marker() by bits
  prove ((changed & low) != 0) == (cell.face() == next.face() and side != :y) by bits
  prove ((changed & high) != 0) == (cell.face() == next.face() and side != :x) by bits
  flipping_one_bit(cell.number, next.number, low)
  flipping_one_bit(cell.number, next.number, high)
}

proof fn flipping_one_bit(a: u64, b: u64, bit: u64) {
  require (bit & (bit -% 1)) == 0
  claim (((a ^ b) & bit) != 0) == (((a & bit) != 0) != ((b & bit) != 0)) by bits
}
