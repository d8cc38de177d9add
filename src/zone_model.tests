// Zones and their coverings, against the plain model in rings.tests.
//
// Each rule is written once, and has one test without a tolerance and one with it. They're separate
// tests so that each kind of zone gets a whole test's runs.

import random
import /globecells { BudgetTooSmall, cover_zone }
import ./cell { Level }
import ./helpers { Place, all_cells, any_point, cells_left_out, turning_point }
import ./plans { Plan }
import ./point { Point, earth_radius }
import ./rings { Sketch, angle_between, angle_to_zone, micrometer, point_by_an_edge, rounding }
import ./zone { Zone }

type Budget = Int where 8 <= it <= 40

// A zone, and what it was made from.
type Trial { rings: List<List<Point>>, meters: F64, zone: Zone }

fn Trial.new(take all: List<List<Point>>, meters: F64 = 0.0) -> Trial {
  zone = Zone(all, meters)
  Trial { rings: all, meters, zone }
}

// The tolerance, in radians.
fn Trial.angle(self) -> F64 { @meters / earth_radius }

// Four points for each angle, which are up to that far from an edge.
fn Trial.points_by_edges(self, edit rng: random.Rng, angles: [F64]) -> List<Point> {
  angles.flat_map(angle => List.filled_by(4, _ => point_by_an_edge(edit rng, @rings, angle)))
}

fn Trial.expect_the_models_answers(self, points: [Point]) {
  for point in points {
    gap = angle_to_zone(point.direction(), @rings)
    if gap <= @angle() + rounding { expect @zone.contains(point) }
    if gap > @angle() + micrometer { expect not @zone.contains(point) }
  }
}

test "a zone has what the plain model has, and nothing a micrometer from it" (
  sketch: Sketch,
  place: Place,
) {
  var rng = random.new(sketch.seed)
  trial = Trial(sketch.rings())
  angles = [0.0, 0.1 * micrometer, 1.1 * micrometer, 3.0 * micrometer, 1e-9, 1e-4, 0.1, 1.0]
  trial.expect_the_models_answers([place.point(), any_point(edit rng)])
  trial.expect_the_models_answers(trial.points_by_edges(edit rng, angles))
}

test "a zone has all that's within its tolerance, and nothing a micrometer beyond" (
  plan: Plan,
  place: Place,
) {
  var rng = random.new(plan.sketch.seed)
  (trial, angle) = (Trial(plan.rings(), plan.meters()), plan.angle())
  angles = [0.5 * angle, angle, angle + 1.1 * micrometer, 2.0 * angle, 1e-3, 0.1]
  trial.expect_the_models_answers([place.point()])
  trial.expect_the_models_answers(trial.points_by_edges(edit rng, angles))

  // A step from an edge is seldom square to it, so it takes a search to land on the limit.
  for _ in 0..8 {
    (last_in, first_out) = plan.find_limit(trial.zone, edit rng) else continue
    trial.expect_the_models_answers([last_in, first_out])
  }
}

// `answers` has some points, and whether the zone contains each.
fn Trial.expect_however_written(self, answers: [(Point, Bool)]) {
  backward = Zone(@rings.reversed().map(ring => [ring[0]] + ring.reversed()), @meters)
  stuttering = Zone(@rings.map(ring => ring.flat_map(corner => [corner, corner])), @meters)
  for (point, is_inside) in answers {
    expect backward.contains(point) == is_inside
    expect stuttering.contains(point) == is_inside
  }
}

test "even at a zone's very limit, it doesn't matter how the rings are written" (sketch: Sketch) {
  var rng = random.new(sketch.seed), answers = List<(Point, Bool)>()
  trial = Trial(sketch.rings())

  // Without a tolerance, the limit is so near an edge that a tiny step in latitude crosses it.
  for _ in 0..8 {
    Point { latitude, longitude } = point_by_an_edge(edit rng, trial.rings, 0.0)
    (last_in, first_out) = turning_point(
      latitude,
      latitude - (1e-9).copysign(latitude),
      north => trial.zone.contains(Point(north, longitude)),
    )
    for point in [Point(last_in, longitude), Point(first_out, longitude)] {
      answers.push((point, trial.zone.contains(point)))
    }
  }

  trial.expect_however_written(answers)
}

test "even at a tolerance's very limit, it doesn't matter how the rings are written" (plan: Plan) {
  var rng = random.new(plan.sketch.seed), answers = List<(Point, Bool)>()
  trial = Trial(plan.rings(), plan.meters())
  for _ in 0..8 {
    (last_in, first_out) = plan.find_limit(trial.zone, edit rng) else continue
    answers.extend([(last_in, true), (first_out, false)])
  }

  trial.expect_however_written(answers)
}

fn Trial.expect_nothing_left_out(self, budget: Budget, finest: Level) {
  covering = cover_zone(@zone, budget, finest)
  expect covering.cells.size <= budget
  expect covering.cells.all(each => each.level() <= finest)
  for each in cells_left_out(covering) {
    expect angle_between(each, @rings) > @angle() + 0.2 * micrometer
  }
}

test "every cell that's left out is clear of the zone" (
  sketch: Sketch,
  budget: Budget,
  finest: Level,
) {
  Trial(sketch.rings()).expect_nothing_left_out(budget, finest)
}

test "every cell that's left out is beyond the tolerance" (
  plan: Plan,
  budget: Budget,
  finest: Level,
) {
  Trial(plan.rings(), plan.meters()).expect_nothing_left_out(budget, finest)
}

fn Trial.expect_a_cell_needed_for_each_face(self) {
  gaps = all_cells(0).map(face => angle_between(face, @rings) - @angle())
  expect cover_zone(@zone, gaps.count(gap => gap <= micrometer)) succeeds
  expect cover_zone(@zone, gaps.count(gap => gap <= rounding) - 1) fails BudgetTooSmall { .. }
}

test "a zone needs a cell for each face that it reaches, and for no other" (sketch: Sketch) {
  Trial(sketch.rings()).expect_a_cell_needed_for_each_face()
}

test "a zone needs a cell for each face that its tolerance reaches, and for no other" (plan: Plan) {
  Trial(plan.rings(), plan.meters()).expect_a_cell_needed_for_each_face()
}

fn Trial.expect_just_the_cells_that_count(self) {
  // At this level the zone is only a few cells across.
  coarsest = cover_zone(@zone, 8).cells.map(each => each.level()).min() else panic("it has cells")
  level = min(coarsest + 3, 30)
  covering = cover_zone(@zone, Int.max_value(), level)
  for each in cells_left_out(covering) { expect angle_between(each, @rings) > @angle() + rounding }

  var waiting = copy covering.cells
  while waiting.pop() is some(next) {
    if next.level() == level {
      expect covering.contains(next) and angle_between(next, @rings) <= @angle() + micrometer
    } else {
      waiting.extend(next.children() else panic("it's above the finest level"))
    }
  }
}

test "with budget to spare, a covering is just the cells that count" (sketch: Sketch) {
  Trial(sketch.rings()).expect_just_the_cells_that_count()
}

test "with budget to spare, a covering is just the cells within the tolerance" (plan: Plan) {
  Trial(plan.rings(), plan.meters()).expect_just_the_cells_that_count()
}
