import ./point { earth_radius }
import ./rings { box, ring }

test "a zone needs a ring" { expect Zone([]) fails :no_rings }

test "a ring needs three different places, however they're spelled" {
  good = box(50.0, -10.0, 60.0, 10.0)
  for faulty in [
    ring([]),
    ring([(1.0, 2.0)]),
    ring([(1.0, 2.0), (3.0, 4.0), (1.0, 2.0), (3.0, 4.0)]),
    ring([(0.0, 180.0), (0.0, -180.0), (1.0, 179.0)]),
    ring([(90.0, 0.0), (80.0, 0.0), (90.0, 77.0)]),
    ring([(0.0, 0.0), (-0.0, -0.0), (1.0, 1.0)]),
    ring([(0.0, 350.0), (0.0, -10.0), (1.0, 1.0)]),
  ] {
    expect Zone([good, faulty]) fails :too_few_places(1)
  }

  expect Zone([ring([(1.0, 2.0), (1.0, 2.0), (3.0, 4.0), (1.0, 2.0), (5.0, 6.0)])]) succeeds
  expect Zone([ring([(0.0, 0.0), (0.0, 1e-300), (1e-300, 0.0)])]) succeeds
}

test "a corner may be up to 9,000 km from its ring's first" {
  expect Zone([ring([(0.0, 0.0), (0.0, 81.0), (10.0, 40.0)])]) fails :corner_too_far(0)
  expect Zone([ring([(0.0, 0.0), (0.0, 80.0), (10.0, 40.0)])]) succeeds

  (near, far) = (8_999_999.999 / earth_radius, 9_000_000.001 / earth_radius)
  expect Zone([ring([(0.0, 0.0), (0.0, near.to_degrees()), (0.0, -near.to_degrees())])]) succeeds
  expect Zone([ring([(0.0, 0.0), (1.0, 1.0), (far.to_degrees(), 0.0)])]) fails :corner_too_far(0)
}

test "a refusal names the first faulty ring, and too few places before a far corner" {
  good = box(50.0, -10.0, 60.0, 10.0)
  (wide, both) = (box(0.0, 0.0, 1.0, 100.0), ring([(0.0, 0.0), (0.0, 100.0)]))
  expect Zone([good, good, wide, both]) fails :corner_too_far(2)
  expect Zone([good, both, wide]) fails :too_few_places(1)
}
