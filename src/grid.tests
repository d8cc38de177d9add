import math { pi }
import random
import ./cell { Cell, Level, Side }
import ./helpers {
  Path, Place, all_cells, angle_to_cell, any_point, named, plain_corners, point_from, turning_point,
}
import ./plain
import ./point { Point, earth_radius }

// This is about 13 nanometers on the ground.
const rounding = 2e-15

test "the faces are numbered by the signs of x, y and z" {
  for face, longitude in [45.0, 135.0, -45.0, -135.0] {
    expect Cell.at(Point(30.0, longitude), 0) == Cell.from_face(face)
    expect Cell.at(Point(-30.0, longitude), 0) == Cell.from_face(face + 4)
  }
}

test "a place with several names has one cell" {
  expect Cell.at(Point(90.0, each(0.0, -120.0, 180.0))) == named("0/" + "3".repeat(30))
  expect Cell.at(Point(-90.0, each(0.0, 77.0))) == named("4/" + "3".repeat(30))
  expect Cell.at(Point(-0.0, -0.0)) == named("0/" + "1".repeat(30))
  expect Cell.at(Point(-20.0, 180.0)) == Cell.at(Point(-20.0, -180.0))
}

test "a point is inside its cell" (place: Place, level: Level) {
  point = place.point()
  expect angle_to_cell(point.direction(), Cell.at(point, level)) < rounding
}

test "a corner, where cells meet, gets a leaf that touches it" (path: Path) {
  for corner in path.cell().corners() {
    expect angle_to_cell(corner.direction(), Cell.at(corner)) < rounding
  }
}

test "a cell's center leads back to it" (path: Path) {
  expect Cell.at(path.cell().center(), path.level) == path.cell()
}

test "the corners are those that halving the sides gives" (path: Path) {
  cell = path.cell()
  expected = plain_corners(cell)
  for i in 0..3 {
    expect mirrored(cell.triangle().corners()[i], cell.face()) == expected[i]
    expect cell.corners()[i].direction().angle_to(expected[i]) < rounding
  }
}

fn shares_side(cell: Cell, side: Side) -> Bool {
  (ours, theirs) = (plain_corners(cell), plain_corners(cell.neighbor(side)))
  [0, 1, 2].all(i => theirs.has(ours[i]) == (i != Int(side)))
}

test "neighbors share the two corners of their side" (path: Path, side: Side) {
  expect shares_side(path.cell(), side)
}

test "every coarse cell shares a side with each neighbor" {
  for cell in all_cells(each(0..=3)) { expect Side.all.all(side => shares_side(cell, side)) }
}

test "the cells of a level add up to the globe, and differ in area by at most 5.2 times" {
  areas = all_cells(each(0..=4)).map(cell => cell.area())
  expect (areas.sum() / (4.0 * pi * earth_radius * earth_radius)).is_near(1.0, 1e-13)
  expect areas.max() is some(most) and areas.min() is some(least) and most < 5.2 * least
}

test "children's areas add up to their parent's" (path: Path) {
  children = path.cell().children() else return
  expect (children.sum(child => child.area()) / path.cell().area()).is_near(1.0, 1e-13)
}

test "a point on a seam goes to the face where its coordinate is positive" {
  faces = [0.0, 180.0, -180.0, 90.0, -90.0].map(longitude => Cell.at(Point(0.0, longitude)).face())
  expect faces == [0, 1, 1, 0, 2]
}

// People store these numbers. Corners are on boundaries, where any change in rounding would show.
test "points get the same cells as in the first version" {
  var rng = random.new(1), checksum: u64 = 0
  for _ in 0..2000 {
    leaf = Cell.at(any_point(edit rng))
    checksum = checksum.rotate_left(7) +% leaf.number
    for corner in leaf.corners() { checksum = checksum.rotate_left(7) +% Cell.at(corner).number }
  }

  expect checksum == 3_667_277_717_117_715_047
}

test "a point gets the plain version's leaf" (place: Place) {
  expect Cell.at(place.point()) == plain.leaf_at(place.point())
}

test "a point that's a hair from a leaf's corner gets the plain version's leaf" (seed: u32) {
  var rng = random.new(seed)
  for _ in 0..50 {
    corner = Cell.at(any_point(edit rng)).corners()[rng.below(3)]
    point = point_from(corner, 10.0.pow(-12.0 - 4.0 * rng.float()), 2.0 * pi * rng.float())
    expect Cell.at(point) == plain.leaf_at(point)
  }
}

// The quick positions are over 32 from the exact ones here, and on the other side of an edge.
test "a point gets the plain version's leaf where the quick way is far out" {
  point = Point(2.861018793009546, 96.87379070547105)
  expect Cell.at(point) == plain.leaf_at(point)
  expect Cell.at(point).number == 3_774_143_109_847_244_557
}

// How many exact positions there are between a point and the nearest edge of its leaf.
fn positions_to_edge(point: Point) -> u64 {
  Vector { x, y, z } = point.direction()
  sum = x.abs() + y.abs() + z.abs()
  (first, second) = (position(x.abs() / sum), position((x.abs() + y.abs()) / sum))
  strip = u64(1) << (position_bits - 30)
  [first, second - first, second].map(at => min(at % strip, strip - at % strip)).min() else strip
}

// An angle that's just short of halfway between two of the table's, or just past it.
fn worst_angle(edit rng: random.Rng, limit: Int) -> F64 {
  F64(rng.between(-4 * limit, 4 * limit - 1)) / 4.0 + 0.125 + 1e-3 * (rng.float() - 0.5)
}

test "where the quick way is worst, it gives up well before a leaf's edge" (seed: u32) {
  var rng = random.new(seed)
  for _ in 0..10 {
    (latitude, start) = (worst_angle(edit rng, 89), worst_angle(edit rng, 179))
    leaf = plain.leaf_at(Point(latitude, start))
    (edge, _) =
      turning_point(start, start + 1e-3, east => plain.leaf_at(Point(latitude, east)) == leaf)
    for step in -20..=20 {
      point = Point(latitude, edge + 1e-14 * F64(step).powi(3) / 4.0)
      expect Cell.at(point) == plain.leaf_at(point)
      if positions_to_edge(point) < 300 { expect quick_leaf_path(point) is none }
    }
  }
}

// The series are at their worst halfway between two entries of the table.
test "a turn is as near as the doubt about a position supposes" {
  for eighths in 0..=720 {
    degrees = max(F64(eighths) / 8.0 - 1e-9, 0.0)
    turn = Turn(degrees)
    expect (turn.cosine / turn.length - degrees.to_radians().cos()).abs() < 8e-15
    expect (turn.sine / turn.length - degrees.to_radians().sin()).abs() < 8e-15
  }
}

test "nearly every point takes the quick way" {
  var rng = random.new(1)
  points = List.filled_by(2000, _ => any_point(edit rng))
  expect points.count(point => quick_leaf_path(point) is none) < 10
}
