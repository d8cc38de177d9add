// What only a zone with a tolerance has to do. The rules for every zone are tried with a tolerance
// in zone_model.tests.

import math { tau }
import random
import /globecells { cover_zone }
import ./cell { Cell, Level }
import ./circle { Circle }
import ./helpers { Place, any_point, point_from, turning_point }
import ./plans { Plan }
import ./point { Point, earth_radius }
import ./rings { angle_between, angle_to_zone, micrometer, point_by_an_edge }
import ./zone { Zone }

type Budget = Int where 8 <= it <= 40

// A face's border has edges of its own making, where the rings were cut off.
test "the greatest tolerance adds nothing along a seam that runs through a hole" {
  zone = Zone([rings.box(-20.0, -20.0, 20.0, 20.0), rings.box(-10.0, -10.0, 10.0, 10.0)], 1000.0)
  for along in -9..=9 {
    for across in [0.0, 1e-9, -1e-9, 0.005, -0.005] {
      expect not zone.contains(Point(F64(along), across))
        and not zone.contains(Point(across, F64(along)))
    }
  }

  expect not cover_zone(zone, 1000).intersects(Cell.at(Point(0.0, 0.0), 5))
}

test "a point that a tolerance only just reaches is in every covering" (
  plan: Plan,
  budget: Budget,
) {
  var rng = random.new(plan.sketch.seed)
  zone = Zone(plan.rings(), plan.meters())
  covering = cover_zone(zone, budget)
  for _ in 0..8 {
    (last_in, _) = plan.find_limit(zone, edit rng) else continue
    expect covering.contains_point(last_in)

    // No budget is large enough to try the small cells, so this asks what the search would.
    for level in 0..=30 { expect zone.overlap(Cell.at(last_in, level)) != :outside }
  }
}

test "where cells meet, a point that a tolerance only just reaches is in cells that count" (
  place: Place,
  level: Level,
  seed: u32,
) {
  var rng = random.new(seed)
  corner = Cell.at(place.point(), level).corners()[rng.below(3)]
  point = point_from(corner, 1e-15 * F64(rng.below(3)), tau * rng.float())
  tip = point_from(point, 1.4e-4 * (1e-7).pow(rng.float()), tau * rng.float())
  all = [List.filled_by(3, _ => point_from(tip, 5e-12, tau * rng.float()))]
  (least, _) = turning_point(1000.0, 1e-9, meters => Zone(all, meters).contains(point))
  zone = Zone(all, least)
  expect zone.contains(point)
  for each in 0..=30 { expect zone.overlap(Cell.at(point, each)) != :outside }
}

test "a cell counts if a tolerance just touches it, and not if it's over a micrometer short" (
  plan: Plan,
) {
  var rng = random.new(plan.sketch.seed)
  all = plan.rings()
  for _ in 0..8 {
    cell = Cell.at(point_by_an_edge(edit rng, all, plan.angle()), rng.between(10, 30))
    meters = angle_between(cell, all) * earth_radius
    if 2e-6 < meters <= 1000.0 {
      expect Zone(all, meters).overlap(cell) != :outside
      expect Zone(all, meters - 1e-6).overlap(cell) == :outside
    }
  }
}

// A ring of about a micrometer, whose tolerance makes it a circle.
fn dot(center: Point) -> Zone {
  Zone([List.filled_by(3, i => point_from(center, micrometer, F64(i)))], 1000.0)
}

// The search only knows a zone by these answers, so they're what makes a covering tight.
fn expect_a_circles_overlaps(center: Point, edit rng: random.Rng) {
  zone = dot(center)
  (smaller, larger) = (Circle(center, 1000.0 - 2e-6).cap(), Circle(center, 1000.0 + 2e-6).cap())
  for _ in 0..100 {
    cell = Cell.at(point_from(center, 2e-4 * rng.float(), tau * rng.float()), rng.between(8, 22))
    least = smaller.mirrored(cell.face()).overlap(cell.triangle())
    most = larger.mirrored(cell.face()).overlap(cell.triangle())
    expect zone.overlap(cell) == least or zone.overlap(cell) == most
  }
}

test "a dot with a tolerance overlaps cells just as a circle does" (place: Place, seed: u32) {
  var rng = random.new(seed)
  expect_a_circles_overlaps(place.point(), edit rng)
}

// At one place, the order of the search's ties can be worth a quarter of the budget, with or
// without a tolerance. The first two are such places.
test "on average, a tolerance is covered as tightly as a border that's redrawn by hand" {
  var rng = random.new(1), tolerant = 0.0, redrawn = 0.0
  budget = each(20, 120)
  for center in rings.ring([(-44.99958945, -45.0), (-44.99958954, -45.0)])
      + List.filled_by(30, _ => any_point(edit rng)) {
    expect_a_circles_overlaps(center, edit rng)
    corners =
      List.filled_by(360, i => point_from(center, 1000.0 / earth_radius, F64(i).to_radians()))
    tolerant += cover_zone(dot(center), budget).area()
    redrawn += cover_zone(Zone([corners]), budget).area()
  }

  expect tolerant < 1.005 * redrawn
}

test "the budget isn't spent on cells that a tolerance takes in whole" {
  line = rings.ring([(10.0, 20.0), (10.01, 20.0), (10.02, 20.0)])
  closed_hole = [rings.box(48.0, 2.0, 48.05, 2.05), rings.box(48.02, 2.02, 48.03, 2.03)]
  for zone in [Zone([line], 1000.0), Zone(closed_hole, 600.0)] {
    exact = cover_zone(zone, Int.max_value(), 19)
    expect cover_zone(zone, exact.cells.size + 3, 19) == exact
  }
}

test "a cell that's judged to be inside is within the tolerance" (plan: Plan) {
  var rng = random.new(plan.sketch.seed)
  all = plan.rings()
  zone = Zone(all, plan.meters())
  for _ in 0..4 {
    point = point_by_an_edge(edit rng, all, plan.angle())
    cells = List.filled_by(31, level => Cell.at(point, level))
    largest = cells.first_where(cell => zone.overlap(cell) == :inside) else continue
    for corner in largest.corners() {
      expect angle_to_zone(corner.direction(), all) <= plan.angle() + micrometer
    }
  }
}
