import random
import ./point { earth_radius }
import ./rings { angle_to_zone, box, point_by_an_edge, ring }

test "a zone needs a ring" { expect Zone([]) fails :no_rings }

test "a ring needs three different places, however they're spelled" {
  good = box(50.0, -10.0, 60.0, 10.0)
  for faulty in [
    ring([]),
    ring([(1.0, 2.0)]),
    ring([(1.0, 2.0), (3.0, 4.0), (1.0, 2.0), (3.0, 4.0)]),
    ring([(0.0, 180.0), (0.0, -180.0), (1.0, 179.0)]),
    ring([(90.0, 0.0), (80.0, 0.0), (90.0, 77.0)]),
    ring([(0.0, 0.0), (-0.0, -0.0), (1.0, 1.0)]),
    ring([(0.0, 350.0), (0.0, -10.0), (1.0, 1.0)]),
  ] {
    expect Zone([good, faulty]) fails :too_few_places(1)
  }

  expect Zone([ring([(1.0, 2.0), (1.0, 2.0), (3.0, 4.0), (1.0, 2.0), (5.0, 6.0)])]) succeeds
  expect Zone([ring([(0.0, 0.0), (0.0, 1e-300), (1e-300, 0.0)])]) succeeds
}

test "a corner may be up to 9,000 km from its ring's first" {
  expect Zone([ring([(0.0, 0.0), (0.0, 81.0), (10.0, 40.0)])]) fails :corner_too_far(0)
  expect Zone([ring([(0.0, 0.0), (0.0, 80.0), (10.0, 40.0)])]) succeeds

  (near, far) = (8_999_999.999 / earth_radius, 9_000_000.001 / earth_radius)
  expect Zone([ring([(0.0, 0.0), (0.0, near.to_degrees()), (0.0, -near.to_degrees())])]) succeeds
  expect Zone([ring([(0.0, 0.0), (1.0, 1.0), (far.to_degrees(), 0.0)])]) fails :corner_too_far(0)
}

test "a refusal names the first faulty ring, and too few places before a far corner" {
  good = box(50.0, -10.0, 60.0, 10.0)
  (wide, both) = (box(0.0, 0.0, 1.0, 100.0), ring([(0.0, 0.0), (0.0, 100.0)]))
  expect Zone([good, good, wide, both]) fails :corner_too_far(2)
  expect Zone([good, both, wide]) fails :too_few_places(1)
}

test "a tolerance is from 0 to 1,000 meters" {
  good = box(48.0, 2.0, 49.0, 3.0)
  for meters in [0.0, -0.0, 1e-320, 25.0, 1000.0] { expect Zone([good], meters) succeeds }
  for meters in [-1.0, -1e-320, 1000.001, F64.infinity(), -F64.infinity(), 0.0 / 0.0] {
    expect Zone([good], meters) fails :tolerance(_)
  }
}

test "a fault in the rings comes before one in the tolerance" {
  expect Zone([ring([(0.0, 0.0), (0.0, 81.0), (10.0, 40.0)])], -1.0) fails :corner_too_far(0)
  expect Zone([box(48.0, 2.0, 49.0, 3.0), ring([])], -1.0) fails :too_few_places(1)
  expect Zone([], -1.0) fails :no_rings
}

fn Zone.expect_points(self, inside: [(F64, F64)], outside: [(F64, F64)]) {
  for point in ring(inside) { expect @contains(point) }
  for point in ring(outside) { expect not @contains(point) }
}

test "edges bow toward the pole" {
  corners = box(50.0, -10.0, 60.0, 10.0)
  for same in [corners, corners.reversed(), corners + [corners[0]]] {
    Zone([same])
      .expect_points(
        inside: [(55.0, 0.0), (60.3, 0.0), (50.5, 0.0), (50.0, 10.0), (55.0, 10.0)],
        outside: [(60.4, 0.0), (50.4, 0.0), (55.0, 10.000001), (-55.0, 180.0)],
      )
  }
}

test "a ring within a ring is a hole, and a ring within that is an island" {
  Zone(rings.lake_with_an_island())
    .expect_points(inside: [(48.1, 2.5), (48.5, 2.5), (48.5, 2.2)], outside: [
      (48.3, 2.5),
      (48.5, 2.3),
      (47.9, 2.5),
    ])
}

test "rings may cross longitude 180, and go around a pole" {
  Zone(rings.date_line_and_pole())
    .expect_points(inside: [(0.0, 180.0), (0.0, -180.0), (90.0, 77.0), (85.0, 60.0)], outside: [
      (0.0, 0.0),
      (0.0, 178.9),
      (84.9, 60.0),
      (-90.0, 0.0),
    ])
}

test "a bow tie has both lobes" {
  Zone([ring([(10.0, 10.0), (12.0, 12.0), (10.0, 12.0), (12.0, 10.0)])])
    .expect_points(inside: [(11.0, 10.2), (11.0, 11.8)], outside: [(10.2, 11.0), (11.8, 11.0)])
}

test "where two rings overlap is outside, and a ring that's given twice is just its edges" {
  first = box(10.0, 10.0, 12.0, 12.0)
  Zone([first, box(11.0, 11.0, 13.0, 13.0)])
    .expect_points(inside: [(10.5, 10.5), (12.5, 12.5)], outside: [(11.5, 11.5)])
  Zone([first, first]).expect_points(inside: [(11.0, 10.0)], outside: [(11.0, 11.0)])
  Zone([first + first]).expect_points(inside: [(11.0, 10.0)], outside: [(11.0, 11.0)])
}

test "a ring along one line is just that line, even on a seam" {
  Zone([ring([(10.0, 20.0), (11.0, 20.0), (12.0, 20.0)])])
    .expect_points(inside: [(10.5, 20.0)], outside: [(10.5, 20.000001), (13.0, 20.0)])
  Zone([ring([(0.0, 0.0), (0.0, 80.0), (0.0, -80.0)])])
    .expect_points(inside: [(0.0, 33.0), (-1e-300, -33.0)], outside: [
      (1e-11, 33.0),
      (-1e-11, 33.0),
      (0.0, 80.00000000001),
      (0.0, 180.0),
    ])
}

test "a ring that's too small to measure is still in its zone" {
  tiny = each(1e-15, 1e-160, 1e-320)
  Zone([ring([(0.0, 0.0), (0.0, tiny), (tiny, 0.0)])])
    .expect_points(inside: [(0.0, 0.0), (tiny, 0.0)], outside: [(1e-11, 0.0), (0.0, -1e-11)])
}

test "a ring may go all the way around a face" {
  around = ring([(35.0, 45.0), (-20.0, -15.0), (-20.0, 105.0), (70.0, -135.0), (-20.0, -15.0)])
  Zone([around])
    .expect_points(inside: [(35.0, 45.0), (0.0, 0.0), (0.0, 90.0), (90.0, 0.0)], outside: [
      (-35.0, -135.0),
      (-90.0, 0.0),
    ])
}

test "a long border has the plain model's points" {
  var rng = random.new(1)
  all: List<List<Point>> = [rings.wavy_ring(1000, 50)]
  zone = Zone(all)
  zone.expect_points(inside: [(47.0, 10.0), (47.0, 12.7)], outside: [(47.0, 13.3)])
  for _ in 0..100 {
    point = point_by_an_edge(edit rng, all, 0.005 * rng.float())
    expect zone.contains(point) == (angle_to_zone(point.direction(), all) == 0.0)
    expect zone.contains(point_by_an_edge(edit rng, all, 0.0))
  }
}

test "a tolerance reaches out from an edge, even a bowed one" {
  corners = box(48.0, 2.0, 49.0, 3.0)
  (near, far) = ([(48.5, 1.9997), (48.0009, 2.5)], [(48.5, 1.9996), (48.0008, 2.5)])
  Zone([corners], 25.0).expect_points(inside: near[..] + [(48.5, 2.5)], outside: far)
  for exact in [Zone([corners]), Zone([corners], 0.0)] {
    exact.expect_points(inside: [(48.5, 2.5)], outside: near[..] + far[..])
  }
}

test "a tolerance goes around a corner in an arc" {
  inside = [(47.99982, 2.0), (48.0, 1.99973), (47.99985, 1.99978)]
  Zone([box(48.0, 2.0, 49.0, 3.0)], 25.0).expect_points(inside, outside: [(47.99982, 1.99973)])
}

test "a tolerance reaches into a hole, and closes a narrow one" {
  all = [box(48.0, 2.0, 49.0, 3.0), box(48.2, 2.2, 48.8, 2.8), box(48.1, 2.1, 48.1004, 2.1006)]
  inside = [(48.5, 2.2003), (48.1002, 2.1003)]
  Zone(all, 25.0).expect_points(inside, outside: [(48.5, 2.2004)])
  expect not Zone(all, 20.0).contains(Point(48.1002, 2.1003))
}

test "a point that's within the tolerance of two rings is in the zone" {
  all = [box(10.0, 10.0, 11.0, 11.0), box(10.0, 11.0004, 11.0, 12.0)]
  expect Zone(all, 25.0).contains(Point(10.5, 11.0002))
  Zone(all, 100.0)
    .expect_points(inside: [(10.5, 11.0002), (10.5, 10.9999), (10.5, 11.0005)], outside: [])
}

test "a tolerance crosses seams, longitude 180 and a pole" {
  (inside, outside) = ([(-0.0001, 179.5), (0.5, -179.9999)], [(-0.0002, 179.5), (0.5, -179.9998)])
  Zone([box(0.0001, 179.0, 1.0, 179.9999)], 25.0).expect_points(inside, outside)
  Zone([ring([(89.9999, 0.0), (89.0, -10.0), (89.0, 10.0)])], 25.0)
    .expect_points(inside: [(90.0, 0.0), (89.9999, 180.0)], outside: [(89.9998, 180.0)])
}

test "a tolerance gives a line width, and round ends" {
  (inside, outside) = ([(10.5, 20.009), (12.0089, 20.0)], [(10.5, 20.0092), (12.0091, 20.0)])
  Zone([ring([(10.0, 20.0), (11.0, 20.0), (12.0, 20.0)])], 1000.0).expect_points(inside, outside)
}
