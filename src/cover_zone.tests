// Coverings of zones.

import random
import /globecells { cover_zone }
import ./cell { Cell }
import ./cover { BudgetTooSmall }
import ./estate { Estate }
import ./helpers { Path, all_cells, named, turning_point }
import ./point { Point }
import ./rings { Sketch, angle_between, box, micrometer, point_by_an_edge, ring }
import ./zone { Zone }

type Budget = Int where 8 <= it <= 40

test "a box across a seam needs two cells, and gets the same ones however it's written" {
  corners = box(50.0, -10.0, 60.0, 10.0)
  east = ["0/3100", "0/3102", "0/3103", "0/311", "0/3131"]
  west = ["2/3100", "2/3102", "2/3103", "2/311", "2/3131"]
  for same in [corners, corners.reversed(), corners + [corners[0]]] {
    expect cover_zone(Zone([same]), 1) fails BudgetTooSmall { needed: 2 }
    expect cover_zone(Zone([same]), 1000, 4).cells == (east[..] + west[..]).map(name => named(name))
  }
}

test "a lake with an island" {
  expect cover_zone(Zone(rings.lake_with_an_island()), 10_000, 10).cells.size == 66
}

test "rings that lie apart share one budget" {
  zone = Zone(rings.date_line_and_pole())
  expect cover_zone(zone, each(Int.min_value(), 0, 5)) fails BudgetTooSmall { needed: 6 }
  expect cover_zone(zone, 6, 0).cells == [0, 1, 2, 3, 5, 7].map(face => Cell.from_face(face))
}

test "a face that's just touched counts, and one that's over a micrometer away doesn't" {
  touching = Zone([ring([(0.0, 15.0), (10.0, 10.0), (10.0, 20.0)])])
  expect cover_zone(touching, 1) fails BudgetTooSmall { needed: 2 }

  clear = Zone([ring([(each(0.000001, 1e-11), 15.0), (10.0, 10.0), (10.0, 20.0)])])
  expect cover_zone(clear, 1).cells.size == 1
}

test "Manhattan" {
  zone = Zone([
    ring([
      (40.700, -74.020),
      (40.710, -73.975),
      (40.797, -73.928),
      (40.873, -73.910),
      (40.879, -73.927),
      (40.757, -74.008),
    ]),
  ])

  (coarse, middle, fine) = (cover_zone(zone, 20), cover_zone(zone, 100), cover_zone(zone, 1000))
  expect coarse.area() <= 140e6 and middle.area() <= 95e6 and 72.3e6 < fine.area() <= 76e6
  expect middle.cells.all(each => coarse.contains(each))
  expect fine.cells.all(each => middle.contains(each))
}

test "a tighter budget only makes a zone's covering coarser" (sketch: Sketch, budget: Budget) {
  zone = Zone(sketch.rings())
  coarse = cover_zone(zone, budget)
  expect cover_zone(zone, budget + 1 + sketch.seed % 50).cells.all(fine => coarse.contains(fine))
}

// Every edge lies along the sides of cells, and every corner is where they meet.
test "a zone that's drawn on a cell touches those around it" (path: Path) {
  cell = path.cell()
  if cell.level() == 0 { return }

  zone = Zone([cell.corners().list()])
  covering = cover_zone(zone, 1000, cell.level())
  expect covering.contains(cell) and cell.neighbors().all(next => covering.contains(next))
  expect covering.cells.sum(each => 1 << (2 * (cell.level() - each.level()))) is 11 | 13
}

// A zone's corner slides away from a cell's, until the zone only just contains a point that's
// there.
test "a point that a zone only just contains is in its covering, wherever the cells meet" (
  path: Path,
  seed: u32,
) {
  var rng = random.new(seed)
  corner = path.cell().corners()[rng.below(3)]
  point = helpers.point_from(corner, 1e-15 * F64(rng.below(3)), 7.0 * rng.float())
  (bearing, spread) = (7.0 * rng.float(), 1.5 * rng.float())
  (last_in, _) =
    turning_point(0.0, micrometer, gap => Zone(wedge(point, gap, bearing, spread)).contains(point))
  zone = Zone(wedge(point, last_in, bearing, spread))
  expect zone.contains(point) and cover_zone(zone, 1000).contains_point(point)
}

test "a cell that's only just over a micrometer from a zone doesn't count" (path: Path, seed: u32) {
  var rng = random.new(seed)
  leaf = Cell.at(path.cell().center())
  for corner in leaf.corners() {
    all = wedge(corner, 1.001 * micrometer, 7.0 * rng.float(), 1.5 * rng.float())
    if angle_between(leaf, all) > micrometer {
      expect not cover_zone(Zone(all), 1000).contains(leaf)
    }
  }
}

// A triangle of about 3 cm, which points at `tip` from `gap` radians away.
fn wedge(tip: Point, gap: F64, bearing: F64, spread: F64) -> List<List<Point>> {
  [
    [
      helpers.point_from(tip, gap, bearing),
      helpers.point_from(tip, 5e-9, bearing - spread - 0.01),
      helpers.point_from(tip, 5e-9, bearing + spread + 0.01),
    ],
  ]
}

test "a point that a zone contains is in its covering, however tight the budget" (
  sketch: Sketch,
  budget: Budget,
) {
  var rng = random.new(sketch.seed)
  all = sketch.rings()
  zone = Zone(all)
  covering = cover_zone(zone, budget)
  for angle in [0.0, 0.2 * micrometer, 0.4 * micrometer, 1e-9, 1e-4, 0.1] {
    for _ in 0..4 {
      point = point_by_an_edge(edit rng, all, angle)
      if zone.contains(point) { expect covering.contains_point(point) }
    }
  }
}

// A square degree, as `count` by `count` boxes that share their edges.
fn parcels(count: Int) -> List<List<Point>> { Estate { south: 44.0, west: 7.0, count }.parcels() }

// The same square, in `count` columns that run along each other with different corners.
fn columns(count: Int) -> List<List<Point>> {
  List.filled_by(count, i => {
    (west, east) = (7.0 + F64(i) / F64(count), 7.0 + F64(i + 1) / F64(count))
    box(44.0, west, 45.0, east) + [Point(44.5, west)]
  })
}

// The same square, with `count` holes of about a meter.
fn ponds(count: Int) -> List<List<Point>> {
  var rng = random.new(1)
  parcels(1) + List.filled_by(count, _ => {
    (south, west) = (44.1 + 0.8 * rng.float(), 7.1 + 0.8 * rng.float())
    box(south, west, south + 1e-5, west + 1e-5)
  })
}

test "the budget isn't wasted on shared edges, or on holes that are too small to matter" {
  whole = Zone(parcels(1))
  budget = each(100, 500)
  for all in [parcels(2), parcels(30), columns(30), ponds(1000)] {
    covering = cover_zone(Zone(all), budget)
    expect covering.cells.size > budget * 9 / 10
    expect covering.area() < cover_zone(whole, budget * 3 / 4).area()
  }
}

test "shared edges and tiny holes take little of a budget that's enough for the finest level" {
  for all in [parcels(2), parcels(30), columns(30), ponds(1000), rings.lake_with_an_island()] {
    zone = Zone(all)
    exact = cover_zone(zone, Int.max_value(), 12)
    expect cover_zone(zone, exact.cells.size + 3, 12) == exact
  }
}

test "a hole is left out once that's the best use of the budget" {
  zone = Zone(parcels(1) + [box(44.5, 7.5, 44.52, 7.53)])
  expect not cover_zone(zone, 2000).contains_point(Point(44.51, 7.515))
}

// Every cell on an edge has the zone all around it, so no split ever drops anything.
test "a zone of the whole globe is the eight faces" {
  zone = Zone(all_cells(1).map(each => each.corners().list()))
  expect cover_zone(zone, each(8, 200)).cells == all_cells(0)
}

test "a covering has what a tolerance adds, even on a face that no ring reaches" {
  zone = Zone([box(0.0001, 179.0, 1.0, 179.9999)], 25.0)
  expect cover_zone(zone, 3) fails BudgetTooSmall { needed: 4 }

  covering = cover_zone(zone, each(4, 100, 2000))
  for point in ring([(-0.0001, 179.5), (0.5, -179.9999), (-0.00001, -179.99999)]) {
    expect zone.contains(point) and covering.contains_point(point)
  }
}

test "a missing parcel is covered like a hole in the outline" {
  town = Estate { south: 47.0, west: 10.0, count: 30 }
  var all = town.parcels()
  missing = all.remove(15 * 30 + 15)
  zone = Zone(all)
  expect zone.contains(Point(47.51, 10.49)) and zone.contains(Point(47.51, 10.5))
  expect not zone.contains(Point(47.51, 10.51))
  expect cover_zone(zone, 30_000, 18) == cover_zone(Zone([town.outline(), missing]), 30_000, 18)
}

fn Zone.expect_covered(self, points: [(F64, F64)]) {
  coverings = [1, 8, 100, 10_000].map(budget => cover_zone(self, budget))
  for point in ring(points) {
    expect @contains(point) and coverings.all(covering => covering.contains_point(point))
  }
}

test "an edge that two holes share is in the zone and its coverings" {
  all = [box(48.0, 2.0, 49.0, 3.0), box(48.2, 2.2, 48.8, 2.5), box(48.2, 2.5, 48.8, 2.8)]
  (exact, tolerant) = (Zone(all), Zone(all, 25.0))
  exact.expect_covered([(48.5, 2.5)])
  expect not exact.contains(Point(48.5, 2.4999)) and not exact.contains(Point(48.5, 2.5001))
  tolerant.expect_covered([(48.5, 2.5), (48.5, 2.5003)])
  expect not tolerant.contains(Point(48.5, 2.5004))
}

test "a ring that's given twice is covered along its edges, and a third time fills it again" {
  square = box(48.0, 2.0, 49.0, 3.0)
  twice = Zone([square, square])
  twice.expect_covered([(48.5, 2.0)])
  expect not twice.contains(Point(48.5, 2.0001)) and not twice.contains(Point(48.5, 2.5))
  Zone([square, square, square]).expect_covered([(48.5, 2.0), (48.5, 2.0001), (48.5, 2.5)])
}

test "an edge that's shared on longitude 180 doesn't change a covering" {
  zone = Zone([box(10.0, 179.0, 11.0, 180.0), box(10.0, -180.0, 11.0, -179.0)])
  south = ring([(10.0, 179.0), (10.0, 180.0), (10.0, -179.0)])
  north = ring([(11.0, -179.0), (11.0, 180.0), (11.0, 179.0)])
  expect cover_zone(zone, 1) fails BudgetTooSmall { needed: 2 }

  covering = cover_zone(zone, 2000, 13)
  expect covering.cells.size == 1400 and covering == cover_zone(Zone([south + north]), 2000, 13)
}

test "an edge that's shared from a pole doesn't change a covering" {
  west = ring([(90.0, 0.0), (80.0, 10.0), (80.0, 40.0)])
  east = ring([(90.0, 77.0), (80.0, 40.0), (80.0, 70.0)])
  outline = ring([(90.0, 0.0), (80.0, 10.0), (80.0, 40.0), (80.0, 70.0)])
  zone = Zone([west, east])
  expect cover_zone(zone, 3) fails BudgetTooSmall { needed: 4 }

  covering = cover_zone(zone, 2000, 9)
  expect covering.cells.size == 425 and covering == cover_zone(Zone([outline]), 2000, 9)
}

test "neighbors with different corners have the line between them, and their outline's cells" {
  zone = Zone([box(48.0, 2.0, 49.0, 3.0), box(48.0, 3.0, 48.5, 4.0)])
  zone.expect_covered([(48.25, 3.0), (48.75, 3.0), (48.25, 3.5)])
  expect not zone.contains(Point(48.75, 3.0001))

  south = ring([(48.0, 2.0), (48.0, 3.0), (48.0, 4.0)])
  north = ring([(48.5, 4.0), (48.5, 3.0), (49.0, 3.0), (49.0, 2.0)])
  covering = cover_zone(zone, 10_000, 12)
  expect covering.cells.size == 417 and covering == cover_zone(Zone([south + north]), 10_000, 12)
}

test "an outer edge that a hole shares is in the zone and its coverings" {
  (square, hole) = (box(48.0, 2.0, 49.0, 3.0), ring([(48.0, 3.0), (49.0, 3.0), (48.5, 2.5)]))
  notched = Zone([square, hole])
  notched.expect_covered([(48.5, 3.0), (48.5, 2.2)])
  expect not notched.contains(Point(48.5, 2.9999)) and not notched.contains(Point(48.5, 3.0001))

  with_a_neighbor = Zone([square, hole, box(48.0, 3.0, 49.0, 4.0)])
  with_a_neighbor.expect_covered([(48.5, 3.0), (48.5, 2.2), (48.5, 3.0001)])
  expect not with_a_neighbor.contains(Point(48.5, 2.9999))
}

test "the line where a ring doubles back is in the zone and its coverings" {
  corners = ring([(48.0, 2.0), (48.0, 3.0), (49.0, 3.0), (50.0, 3.0), (49.0, 3.0), (49.0, 2.0)])
  zone = Zone([corners])
  zone.expect_covered([(48.5, 2.5), (49.5, 3.0), (50.0, 3.0)])
  for point in ring([(49.5, 3.0001), (49.5, 2.9999), (50.0001, 3.0)]) {
    expect not zone.contains(point)
  }
}
