import random
import ./cell { Cell, Level }
import ./helpers {
  Disk, Path, Place, all_cells, angle_to_cell, any_circle, any_point, named, point_from,
}
import ./plain

test "a radius below zero, or not a number, is refused" {
  expect Circle(Point(0.0, 0.0), each(-1e-9, -F64.infinity(), F64.nan())) fails InvalidRadius { .. }
}

test "a circle contains the points within its radius" {
  circle = Circle(Point(0.0, 180.0), 112_000.0)
  expect circle.contains(Point(0.0, -179.0)) and not circle.contains(Point(0.0, 178.9))
  expect Circle(circle.center, 0.0).contains(circle.center)
}

// Tries points on both sides of the rim, from the center and twice the radius to a rounding error.
fn expect_plain_answers_near_rim(circle: Circle, edit rng: random.Rng) {
  for _ in 0..100 {
    miss = (2.0 * rng.float() - 1.0) / F64(10.pow(rng.between(0, 16)))
    angle = circle.radius / earth_radius * (1.0 + miss)
    point = point_from(circle.center, angle, 2.0 * pi * rng.float())
    expect circle.contains(point) == plain.contains(circle, point)
  }
}

test "a circle contains just the points whose distance says so" (disk: Disk, seed: u32) {
  var rng = random.new(seed)
  expect_plain_answers_near_rim(disk.circle(), edit rng)
  expect_plain_answers_near_rim(any_circle(edit rng), edit rng)
}

test "a circle's rim is exactly at its radius" (a: Place, b: Place) {
  distance = a.point().distance_to(b.point())
  expect Circle(a.point(), distance).contains(b.point())
  expect Circle(a.point(), distance.nextafter(0.0)).contains(b.point()) == (distance == 0.0)
  expect Circle(a.point(), each(pi * earth_radius, 1e300, F64.infinity())).contains(b.point())
}

fn expect_on_rim(center: Point, point: Point) {
  distance = center.distance_to(point)
  expect Circle(center, distance).contains(point)
  expect Circle(center, distance.nextafter(0.0)).contains(point) == (distance == 0.0)
}

test "a rim is exactly at its radius, for any size and direction" (place: Place, seed: u32) {
  var rng = random.new(seed)
  for center in [place.point(), any_point(edit rng)] {
    for _ in 0..50 {
      angle = pi * if rng.below(2) == 0 { rng.float() } else { 1e-16.pow(rng.float()) }
      expect_on_rim(center, point_from(center, angle, 2.0 * pi * rng.float()))
    }
  }
}

// The difference of two such longitudes is nearly 360, so it's rounded most coarsely.
test "a tiny circle's rim is exactly at its radius across longitude 180" (seed: u32) {
  var rng = random.new(seed)
  for _ in 0..100 {
    span = 1e-9 * 1e-3.pow(rng.float())
    center = Point(any_point(edit rng).latitude * 0.99, 180.0 - span * rng.float())
    point = Point(center.latitude + span * (rng.float() - 0.5), span * rng.float() - 180.0)
    expect_on_rim(center, point)
  }
}

test "a rough sine is as near as `contains` needs" {
  for step in 1..=900 {
    radians = (F64(step) / 10.0).to_radians()
    expect (rough_sine(radians) / radians.sin() - 1.0).abs() < 4e-6
  }
}

fn overlap_of(circle: Circle, cell: Cell) -> Overlap {
  circle.cap().mirrored(cell.face()).overlap(cell.triangle())
}

test "a circle that reaches the far side has every cell inside it" {
  circle = Circle(Point(each(0.0, 10.0), 0.0), each(pi * earth_radius, 1e300, F64.infinity()))
  expect all_cells(1).all(cell => overlap_of(circle, cell) == :inside)
}

test "a circle can overlap a cell without holding a corner" {
  expect overlap_of(Circle(Point(30.0, 45.0), 1.0), named("0/")) == :partly
  expect overlap_of(Circle(Point(-1.0, 45.0), 112_000.0), named("0/")) == :partly
  expect overlap_of(Circle(Point(-1.0, 45.0), 111_000.0), named("0/")) == :outside
}

test "a circle can hold all three corners and not the middle" {
  expect overlap_of(Circle(Point(-30.0, -135.0), 19_000_000.0), named("0/")) == :partly
}

// In radians, for a circle of any size.
const margin_with_rounding = 1.05e-13

fn check_overlap(circle: Circle, cell: Cell) {
  (center, angle) = (circle.center.direction(), circle.radius / earth_radius)
  nearest = angle_to_cell(center, cell)
  farthest = pi - angle_to_cell(center.times(-1.0), cell)
  match overlap_of(circle, cell) {
    :outside => expect nearest > angle + margin / 2.0
    :partly =>
      expect nearest < angle + margin_with_rounding and farthest > angle - margin_with_rounding
    :inside => expect farthest < angle + margin_with_rounding
  }
}

test "an overlap agrees with the cell's nearest and farthest points" (disk: Disk) {
  for cell in all_cells(0) + all_cells(1) { check_overlap(disk.circle(), cell) }
}

test "a circle that only just reaches a cell overlaps it" (place: Place, path: Path, level: Level) {
  center = place.point()
  nearby = Cell.at(center, level).neighbor(:x).neighbor(:y)
  for cell in [path.cell(), nearby] {
    reach = angle_to_cell(center.direction(), cell) * earth_radius
    expect overlap_of(Circle(center, reach), cell) != :outside
    check_overlap(Circle(center, reach * 0.999), cell)
    check_overlap(Circle(center, max(reach - 1e-6, 0.0)), cell)
  }
}

// The margin is 0.637 micrometers.
test "a cell is touched from 0.63 micrometers away, and not from 0.65" (seed: u32, level: Level) {
  var rng = random.new(seed)
  center = any_point(edit rng)
  cell = Cell.at(center, max(level, 3)).neighbor(:x).neighbor(:y).neighbor(:z)
  reach = angle_to_cell(center.direction(), cell) * earth_radius
  if reach < 1e-6 { return }

  expect overlap_of(Circle(center, reach - 0.63e-6), cell) == :partly
  expect overlap_of(Circle(center, reach - 0.65e-6), cell) == :outside
}

test "the margin isn't rounded away when a circle is nearly half the globe" {
  for step in 1..=40 {
    center = Point(1e-5, -90.0 + F64(step) * 1e-6)
    reach = angle_to_cell(center.direction(), named("0/")) * earth_radius
    expect overlap_of(Circle(center, reach), named("0/")) == :partly
  }
}

test "a small cell just past a right angle is reached at its corner" {
  (center, cell) = (Point(45.0 / F64(1 << 31), 135.0), named("2/" + "3".repeat(24) + "00000"))
  reach = center.distance_to(cell.corners()[0])
  expect (angle_to_cell(center.direction(), cell) * earth_radius - reach).abs() < 1e-7
  expect overlap_of(Circle(center, reach), cell) == :partly
}

test "children get the same overlaps together as one at a time" (disk: Disk, level: Level) {
  circle = disk.circle()
  parent = Cell.at(circle.center, level).neighbor(:z)
  children = parent.children() else return
  together = circle.cap().mirrored(parent.face()).child_overlaps(parent.triangle())
  for digit, child in children {
    expect parent.triangle().children()[digit] == child.triangle()
    expect ((together.touched >> digit) & 1) == u8(overlap_of(circle, child) != :outside)
    expect ((together.partly >> digit) & 1) == u8(overlap_of(circle, child) == :partly)
  }
}
