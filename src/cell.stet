// Cell numbers, and all that can be worked out from their bits.
//
// From the highest bit down, a number has three bits for the face, a digit of two bits for each
// level, a marker bit of 1, and then zeros:
//
//   fff 1000000…0    a whole face, at level 0
//   fff dd dd 10…0   level 2
//   fff dd dd … dd 1 level 30, a leaf
//
// Digit 0 is the middle child, and 1, 2 and 3 are the children at the x, y and z corners. A
// face's x corner is the one on the x axis. A child's sides are parallel to its parent's sides of
// the same name, so the middle child is turned half a turn:
//
//          z
//         / \
//        / 3 \
//       /_____\
//      / \ 0 / \
//     / 1 \ / 2 \
//    x_____V_____y

import ./grid { Triangle }
import ./laws
import ./point { Point, earth_radius }
import ./vector { Vector }

// This is as many digits as fit between the face and the marker.
pub const max_level = 30

const face_shift = 61

const marker_places: u64 = 0x1555_5555_5555_5555
const digit_low_bits: u64 = 0x0aaa_aaaa_aaaa_aaaa

pub type Level = Int where 0 <= it <= max_level

// Bits 0, 1 and 2 of a face say whether x, y and z are negative on it.
pub type Face = Int where 0 <= it < 8

// A cell's side is named for the corner that it's opposite.
pub type Side = x | y | z

pub type Cell { pub readonly number: u64 }
  claim is_cell_number(@number)

pub Cell is Equal
pub Cell is Ordered

fn lowest_bit(n: u64) -> u64 { n & (0 -% n) }

fn is_cell_number(n: u64) -> Bool { (lowest_bit(n) & marker_places) != 0 }

fn marker_at(level: Level) -> u64 { u64(1) << (2 * (max_level - level)) }

// Returns none if no cell has this number.
pub fn Cell.from_number(number: u64) -> Cell? {
  claim (result is not none) == (number.trailing_zeros() <= 60 and number.trailing_zeros() % 2 == 0)
  claim if result is some(cell) { cell.number == number }

  if is_cell_number(number) { Cell { number } } else { none }
}

// The cell that is a whole face.
pub fn Cell.from_face(face: Face) -> Cell {
  claim result.face() == face and result.level() == 0

  Cell { number: (u64(face) << face_shift) | marker_at(0) }
}

// The cell of a level that has `point` in it. A point on a boundary always gets the same one of the
// cells that meet there.
pub inline fn Cell.at(point: Point, level: Level = max_level) -> Cell {
  claim result.level() == level and result.contains(Cell.leaf_at(point))

  Cell.leaf_at(point).with_marker(marker_at(level))
}

internal inline fn Cell.leaf_at(point: Point) -> Cell {
  claim result.level() == max_level

  path = grid.quick_leaf_path(point) else grid.leaf_path(point)
  Cell { number: (path <<% 1) | 1 }
}

internal fn Cell.marker(self) -> u64 { lowest_bit(@number) }

pub fn Cell.face(self) -> Face { Int(@number >> face_shift) }

// 0 for a whole face, and 30 for a leaf.
pub fn Cell.level(self) -> Level { max_level - @number.trailing_zeros() / 2 }

pub fn Cell.is_leaf(self) -> Bool {
  claim result == (@level() == max_level)

  (@number & 1) == 1
}

// Returns none for a whole face.
pub fn Cell.parent(self) -> Cell? {
  claim (result is none) == (@level() == 0)
  claim if result is some(parent) { parent.level() == @level() - 1 and parent.contains(self) }

  if @marker() == marker_at(0) { none } else { @with_marker(@marker() << 2) }
}

// The cell at `level` that contains this one. Returns none if that level is finer than this cell's.
pub fn Cell.ancestor(self, level: Level) -> Cell? {
  claim (result is none) == (level > @level())
  claim if result is some(ancestor) { ancestor.level() == level and ancestor.contains(self) }

  if marker_at(level) < @marker() { none } else { @with_marker(marker_at(level)) }
}

fn Cell.with_marker(self, marker: u64) -> Cell {
  proved require lowest_bit(marker) == marker and is_cell_number(marker)

  Cell { number: (@number & (0 -% marker)) | marker }
}

// The four children in order of number: the middle one, and then those at the x, y and z corners.
// Returns none for a leaf.
pub fn Cell.children(self) -> [Cell; 4]? {
  claim (result is none) == (@level() == max_level)

  step = @marker() >> 2
  if step == 0 { return none }

  [
    Cell { number: @number - 3 * step },
    Cell { number: @number - step },
    Cell { number: @number + step },
    Cell { number: @number + 3 * step },
  ]
}

// One child of a cell that isn't a leaf.
internal inline fn Cell.child(self, digit: Int) -> Cell {
  require 0 <= digit < 4, not @is_leaf()
  claim @children() is some(all) and result == all[digit]
  claim result.level() == @level() + 1 and @contains(result) by {
    laws.a_child_knows_its_parent(self, digit)
  }

  step = @marker() >> 2
  Cell { number: @number - 3 * step + 2 * u64(digit) * step }
}

// The lowest number of this cell's range. The range holds the cell and its descendants, and no
// other cell.
pub fn Cell.range_first(self) -> u64 {
  claim result <= @number and result % 2 == 1

  (@number & (@number - 1)) | 1
}

// The highest number of this cell's range.
pub fn Cell.range_last(self) -> u64 {
  claim result >= @number and result % 2 == 1

  @number | (@number - 1)
}

// Says whether `other` is this cell or one of its descendants.
pub fn Cell.contains(self, other: Cell) -> Bool {
  claim result == (@range_first() <= other.number <= @range_last())

  // The two have to agree above this cell's marker, and the other's marker can't be up there.
  above_marker = @number ^ (0 -% @number)
  (((@number ^ other.number) | other.marker()) & above_marker) == 0
}

// Says whether two cells share any area, which is so just when one contains the other.
pub fn Cell.intersects(self, other: Cell) -> Bool {
  claim result == (@contains(other) or other.contains(self))

  (@range_first() <= other.range_last()) & (other.range_first() <= @range_last())
}

// The cell of the same level that shares `side` with this one. It calls that side by the same name.
pub inline fn Cell.neighbor(self, side: Side) -> Cell {
  claim result != self and result.level() == @level()

  // Of four siblings, the middle one and the one at the opposite corner meet at `side`, and the
  // other two lie along their parent's. So the walk turns at the last digit that's 0 or `corner`.
  corner = u64(Int(side) + 1)
  below_marker = @number ^ (@number - 1)
  along_side = match side {
    :x => @number >> 1
    :y => @number
    :z => @number ^ (@number >> 1)
  }

  turns = ~along_side & digit_low_bits & ~below_marker

  // With no turn, the side is on a seam, and the next face is this one's mirror image.
  if turns == 0 {
    return Cell { number: @number ^ (u64(1) << (face_shift + Int(side))) }
  }

  // One xor swaps 0 with `corner` at the turn, and the other two digits with each other after it.
  changed = ((lowest_bit(turns) << 2) - 1) & ~below_marker
  Cell { number: @number ^ ((digit_low_bits * corner) & changed) }
}

// The neighbors across the x, y and z sides.
pub fn Cell.neighbors(self) -> [Cell; 3] { [@neighbor(:x), @neighbor(:y), @neighbor(:z)] }

internal fn Cell.triangle(self) -> Triangle {
  level = @level()
  Triangle.from_digits(@number >> (face_shift - 2 * level), level)
}

fn Cell.point_toward(self, on_face_0: Vector) -> Point {
  Point.toward(grid.mirrored(on_face_0, @face()))
}

pub fn Cell.center(self) -> Point {
  [a, b, c] = @triangle().corners()
  @point_toward(a.plus(b).plus(c))
}

// The x, y and z corners, which great circles join. Seen from above, they run counterclockwise on
// faces 0, 3, 5 and 6, and clockwise on the others.
pub fn Cell.corners(self) -> [Point; 3] {
  [a, b, c] = @triangle().corners()
  [@point_toward(a), @point_toward(b), @point_toward(c)]
}

// In square meters.
pub fn Cell.area(self) -> F64 { @triangle().area() * earth_radius * earth_radius }

// A cell prints as its face and its digits, as in "5/0132".
pub Cell is Shown {
  fn text(self) -> Text {
    var text = "{@face()}/"
    for level in 1..=@level() { text.add("{(@number >> (face_shift - 2 * level)) & 3}") }
    text
  }
}
