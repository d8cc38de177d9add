// Checks the package at sizes that the other tests don't reach, as one of its users would see it.

import globecells { Cell, Circle, Covering, IndexedCovering, Point, Zone, cover, cover_zone }
import math { tau }
import random
import ./support/checks { check, in_three_tries }

fn cover_with_a_million_cells(circle: Circle) {
  covering = cover(circle, 1_000_000)
  check(500_000 < covering.cells.size <= 1_000_000, "a large budget is used, and kept to")

  // A point that's left out would be just outside one of the covering's cells.
  for cell in covering.cells {
    for next in cell.neighbors() {
      if not covering.intersects(next) {
        check(not circle.contains(next.center()), "no center is left out")
        check(not next.corners().any(corner => circle.contains(corner)), "no corner is left out")
      }
    }
  }

  indexed = IndexedCovering(covering)
  for cell in covering.cells {
    next = Cell.at(cell.corners()[0])
    check(indexed.contains(cell), "the index has every cell")
    check(indexed.contains(next) == covering.contains(next), "the index agrees with the covering")
  }

  coarse = cover(circle, 1000)
  check(covering.cells.all(cell => coarse.contains(cell)), "a tighter budget is coarser")
}

fn merge_a_shuffled_globe() {
  faces = List.filled_by(8, face => Cell.from_face(face))
  var cells = copy faces
  for _ in 0..8 {
    cells = cells.flat_map(cell => copy (cell.children() else panic("not a leaf"))[..])
  }

  var rng = random.new(1)
  rng.shuffle(edit cells)
  check(Covering(cells).cells == faces, "half a million cells merge into the eight faces")
}

fn long_border() -> List<Point> {
  List.filled_by(100_000, i => {
    t = tau * F64(i) / 100_000.0
    r = 3.0 + 0.2 * (500.0 * t).sin()
    Point(47.0 + r * t.sin(), 10.0 + r * t.cos())
  })
}

// As many corners, in rings that come in no order.
fn many_islands() -> List<List<Point>> {
  var rng = random.new(1)
  List.filled_by(25_000, _ => {
    (south, west) = (43.0 + 8.0 * rng.float(), 6.0 + 8.0 * rng.float())
    (north, east) = (south + 0.01, west + 0.01)
    [Point(south, west), Point(south, east), Point(north, east), Point(north, west)]
  })
}

// Returns how long it took to make the zone, to cover it, and to ask it about a million points.
fn use_a_large_zone(rings: [List<Point>], tolerance: F64) -> (Duration, Duration, Duration) {
  points = List.filled_by(1_000_000, i => {
    Point(43.0 + 8.0 * F64(i / 1000) / 999.0, 6.0 + 8.0 * F64(i % 1000) / 999.0)
  })

  start = Clock.monotonic()
  zone = Zone(rings, tolerance)
  made = Clock.monotonic()
  covering = cover_zone(zone, 10_000)
  covered = Clock.monotonic()
  inside = points.filter(point => zone.contains(point))
  asked = Clock.monotonic()
  check(9000 < covering.cells.size <= 10_000, "a zone's budget is used, and kept to")

  fine = cover_zone(zone, 40_000)
  check(fine.cells.all(cell => covering.contains(cell)), "a zone's tighter budget is coarser")
  check(inside.all(point => fine.contains_point(point)), "a zone's points are covered")
  for ring in rings {
    check(ring.all(corner => zone.contains(corner)), "a zone contains its corners")
    check(ring.all(corner => fine.contains_point(corner)), "a zone's corners are covered")
  }

  Console.print(
    "{rings.size.with_noun("ring", "rings")}, within {tolerance} m: made in {(made - start).ms()} ms, covered in {(covered - made).ms()} ms, and asked in {(asked - covered).ms()} ms"
  )
  (made - start, covered - made, asked - covered)
}

fn use_a_long_border() {
  zone = Zone([long_border()])
  check(zone.contains(Point(47.0, 10.0)) and zone.contains(Point(47.0, 12.7)), "these are inside")
  check(not zone.contains(Point(47.0, 13.3)), "this is outside")

  (near, far) = (Point(47.0, 13.1), Point(47.0, 13.205))
  (wide, narrow) = (Zone([long_border()], 500.0), Zone([long_border()], 25.0))
  check(wide.contains(near) and not wide.contains(far), "500 meters reach only the nearer point")
  check(not narrow.contains(near) and not narrow.contains(far), "25 meters reach neither point")

  time_a_long_border(0.0)
  time_a_long_border(25.0)
}

// These are the owner's limits, and one try has to keep to them all.
fn time_a_long_border(tolerance: F64) {
  _ = in_three_tries("a long border is quick", () => {
    times = use_a_large_zone([long_border()], tolerance)
    (making, covering, asking) = times
    if making < 1s and covering < 1s and asking < 2s { some(times) } else { none }
  })
}

fn main() {
  cover_with_a_million_cells(Circle(Point(48.8566, 2.3522), 50_000.0))
  cover_with_a_million_cells(Circle(Point(-89.0, 180.0), 15_000_000.0))
  merge_a_shuffled_globe()
  use_a_long_border()
  _ = use_a_large_zone([long_border()], 1000.0)
  _ = use_a_large_zone(many_islands(), 0.0)
  _ = use_a_large_zone(many_islands(), 1000.0)
}
