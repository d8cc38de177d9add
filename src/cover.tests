import math { pi, tau }
import random
import /globecells { cover }
import ./circle { Circle }
import ./helpers {
  Disk, Place, all_cells, angle_to_cell, any_circle, cells_left_out, named, point_from,
}
import ./plain
import ./point { Point, earth_radius }

type Budget = Int where 8 <= it <= 100

fn expect_nothing_left_out(circle: Circle, covering: Covering) {
  center = circle.center.direction()
  for each in cells_left_out(covering) {
    expect angle_to_cell(center, each) > circle.radius / earth_radius
  }
}

test "every cell that's left out is clear of the circle" (
  disk: Disk,
  budget: Budget,
  finest: Level,
) {
  covering = cover(disk.circle(), budget, finest)
  expect covering.cells.size <= budget
  expect covering.cells.all(each => each.level() <= finest)
  expect_nothing_left_out(disk.circle(), covering)
}

test "points on the rim and inside it are covered" (disk: Disk, budget: Budget) {
  circle = disk.circle()
  covering = cover(circle, budget)
  for step in 0..24 {
    angle = circle.radius / earth_radius * [1.0, 1.0, 0.9, 0.0][step % 4]
    expect covering.contains_point(point_from(circle.center, angle, tau * F64(step) / 24.0))
  }
}

test "a circle that ends exactly on a point covers it" (a: Place, b: Place, budget: Budget) {
  circle = Circle(a.point(), a.point().distance_to(b.point()))
  expect circle.contains(b.point()) and cover(circle, budget).contains_point(b.point())
}

test "a tighter budget only makes a covering coarser" (disk: Disk, budget: Budget, cut: u8) {
  circle = disk.circle()
  tighter = 1 + Int(cut) % budget
  coarse = cover(circle, tighter) catch e {
    expect tighter < e.needed <= 8
    expect Set.of(cover(circle, e.needed).cells.map(each => each.face())).size == e.needed
    return
  }

  expect coarse.cells.size <= tighter
  expect cover(circle, budget).cells.all(fine => coarse.contains(fine))
  expect_nothing_left_out(circle, coarse)
}

test "a budget below the number of faces touched is refused" {
  pole = Circle(Point(90.0, 0.0), 1.0)
  expect cover(pole, each(Int.min_value(), -1, 0, 3)) fails BudgetTooSmall { needed: 4 }
  expect cover(pole, 4).cells.map(each => each.face()) == [0, 1, 2, 3]
  expect cover(Circle(Point(20.0, 180.0), 1.0), 1) fails BudgetTooSmall { needed: 2 }
}

test "a circle that stops just short of the equator needs no southern cell" {
  // The center is about a meter from the pole, and the rim stops 25 cm from the equator.
  center = Point(89.99999, 30.0)
  circle = Circle(center, center.distance_to(Point(0.0, 30.0)) - 0.25)
  expect cover(circle, 4).cells == all_cells(0)[..4]
}

// Near a face's corner, a circle that just reaches a farther face is about half the globe.
test "a circle needs a cell for each face that it reaches, and for no other" (place: Place) {
  center = place.point()
  reaches = all_cells(0).map(face => angle_to_cell(center.direction(), face) * earth_radius)
  for radius in reaches + reaches.map(reach => max(reach - 1e-6, 0.0)) {
    circle = Circle(center, radius)
    enough = reaches.count(reach => reach < radius + 0.7e-6)
    expect cover(circle, enough) succeeds
    expect cover(circle, reaches.count(reach => reach <= radius) - 1) fails BudgetTooSmall { .. }
  }
}

test "a budget of one gives the smallest cell that holds the circle" {
  middle = named("3/1203210")
  expect cover(Circle(middle.center(), 15_000.0), 1).cells == [middle]
}

test "a circle with no radius is its leaf, or the six that meet at a corner" {
  point = Point(48.8584, 2.2945)
  expect cover(Circle(point, 0.0), Int.max_value()).cells == [Cell.at(point)]
  expect cover(Circle(named("0/0123").corners()[0], 0.0), 100).cells.size == 6
}

test "half the globe and all of it" {
  expect cover(Circle(Point(5.0, 5.0), F64.infinity()), Int.max_value()).cells == all_cells(0)

  north = cover(Circle(Point(90.0, 0.0), pi / 2.0 * earth_radius), 100)
  expect north.cells[..4] == all_cells(0)[..4] and north.contains_point(Point(0.0, 33.0))
  expect not north.contains_point(Point(-20.0, 33.0))
}

test "with no limit but a level, a covering is all the cells that the circle touches" (disk: Disk) {
  circle = disk.circle()
  covering = cover(circle, Int.max_value(), 2)
  for each in all_cells(2) {
    gap = angle_to_cell(circle.center.direction(), each) - circle.radius / earth_radius
    if gap <= 0.0 { expect covering.contains(each) }
    if gap > 1e-6 { expect not covering.intersects(each) }
  }
}

fn mean_excess(budget: Int) -> F64 {
  var rng = random.new(1), total = 0.0
  for _ in 0..100 {
    center = Point((2.0 * rng.float() - 1.0).asin().to_degrees(), 360.0 * rng.float())
    radius = 10.0.pow(1.0 + 4.0 * rng.float())
    total += cover(Circle(center, radius), budget).area() / (pi * radius * radius)
  }

  total / 100.0
}

test "a budget is spent well" {
  expect mean_excess(8) < 2.3
  expect mean_excess(20) < 1.5
  expect mean_excess(100) < 1.11
}

fn expect_plain_answer(circle: Circle, budget: Int, finest: Level = max_level) {
  covering = cover(circle, budget, finest) catch _ {
    expect plain.cover(circle, budget, finest) is none
    return
  }

  expect plain.cover(circle, budget, finest) is some(cells) and covering == Covering(cells)
}

test "a covering is the plain search's, near seams and poles" (
  disk: Disk,
  budget: u8,
  finest: Level,
) {
  expect_plain_answer(disk.circle(), budget % 50)
  expect_plain_answer(disk.circle(), budget, finest)
}

test "a covering is the plain search's, for a circle of any size" (seed: u32) {
  var rng = random.new(seed)
  for budget in [1, 3, 8, 8, 20, 20, rng.between(8, 200)] {
    expect_plain_answer(any_circle(edit rng), budget)
  }
}

// An ellipse that trusted its own center would get this one wrong.
test "a covering is the plain search's, for a tenth of a millimeter at a leaf's edge" {
  center = Point(-10.74060062060704, -175.4758786006122)
  expect_plain_answer(Circle(center, 0.0001259498198494081), 20)
}

// The plain search shares its geometry with the real one, so this notices a change to both.
test "coverings are the same as in the first version" {
  var rng = random.new(1), checksum: u64 = 0
  for i in 0..600 {
    for each in cover(any_circle(edit rng), [8, 20, 200][i % 3]).cells {
      checksum = checksum.rotate_left(7) +% each.number
    }
  }

  expect checksum == 8_851_518_873_508_732_241
}
