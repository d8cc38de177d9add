// Checks zones of thousands of rings against the owner's time limits.

import globecells { Point, Zone, cover_zone }
import math { tau }
import random
import /src/estate { Estate }
import ./support/checks { check, timed }

fn rim(k: F64, count: Int) -> Point {
  t = tau * k.floor_mod(F64(count)) / F64(count)
  Point(47.0 + 0.05 * t.sin(), 10.0 + 0.05 * t.cos())
}

// Sector `stride * i` is in place i. Each is `width` of the way to the next.
fn sectors(count: Int, stride: Int, width: F64) -> List<List<Point>> {
  List.filled_by(count, i => {
    k = F64(stride * i % count)
    [Point(47.0, 10.0), rim(k, count), rim(k + width, count)]
  })
}

fn answer_the_grid(zone: Zone) -> List<Bool> {
  List.filled_by(1_000_000, i => {
    zone.contains(Point(46.95 + F64(i / 1000) / 10_000.0, 9.95 + F64(i % 1000) / 10_000.0))
  })
}

fn use_sectors_out_of_order() {
  zone = Zone(sectors(3600, 1373, 0.5))
  check(zone.contains(Point(47.0, 10.0)), "the mast is inside")
  check(zone.contains(Point(47.04, 9.99998)), "this is in a sector")
  check(not zone.contains(Point(47.04, 9.99995)), "this is between two")
  _ = timed("covering sectors out of order", 2s, () => cover_zone(zone, 10_000))
  _ = timed("asking sectors out of order", 2s, () => answer_the_grid(zone))
}

fn compare_orders(count: Int, stride: Int, tolerance: F64) {
  (ordered, mixed) = (sectors(count, 1, 0.5), sectors(count, stride, 0.5))
  name = "{count} sectors within {tolerance} m"
  (zone, making) = timed("making {name}", 1s, () => Zone(ordered, tolerance))
  (cells, covering) = timed("covering {name}", 1m, () => cover_zone(zone, 10_000))
  (answers, asking) = timed("asking {name}", 1m, () => answer_the_grid(zone))

  // Making a small zone is too quick to time that closely.
  (same, _) = timed("making them out of order", making * 3 + 50ms, () => Zone(mixed, tolerance))
  (same_cells, _) =
    timed("covering them out of order", covering * 3, () => cover_zone(same, 10_000))
  (same_answers, _) = timed("asking them out of order", asking * 3, () => answer_the_grid(same))
  check(same_cells == cells and same_answers == answers, "the rings' order changes no answer")
}

fn use_sectors_that_share_edges() {
  zone = Zone(sectors(3600, 1373, 1.0))
  disk = Zone([List.filled_by(3600, k => rim(F64(k), 3600))])
  (cells, _) = timed("covering a whole pie", 2s, () => cover_zone(zone, 10_000, 20))
  (answers, _) = timed("asking a whole pie", 2s, () => answer_the_grid(zone))
  check(
    cells.cells.size == 5189 and cells == cover_zone(disk, 10_000, 20),
    "it has its rim's cells",
  )
  check(answers == answer_the_grid(disk), "it has its rim's points")
}

const town = Estate { south: 47.0, west: 10.0, count: 150 }

fn cover_parcels() {
  (all, whole) = (town.parcels(), Zone([town.outline()]))
  (zone, _) = timed("making the parcels", 1s, () => Zone(all))
  for (budget, level, limit, count) in [
    (100_000, 20, 2s, 66_537),
    (Int.max_value(), 22, 5s, 266_117),
  ] {
    (exact, _) =
      timed("covering them to level {level}", limit, () => cover_zone(zone, budget, level))
    check(exact.cells.size == count, "the parcels' covering is exact")
    check(exact == cover_zone(whole, budget, level), "the parcels get their outline's cells")
  }

  check(cover_zone(zone, 10_000).area() < 8365e6, "10,000 cells are tight")
  check(cover_zone(zone, 100_000).area() < 8354.5e6, "100,000 cells are tight")
}

fn cover_shuffled_parcels_with_a_tolerance() {
  var all = town.parcels(), rng = random.new(1)
  for i in 0..all.size by 2 { all[i].reverse() }
  rng.shuffle(edit all)
  zone = Zone(all, 25.0)
  (exact, _) = timed("covering them within 25 m", 5s, () => cover_zone(zone, 100_000, 20))
  check(
    exact == cover_zone(Zone([town.outline()], 25.0), 100_000, 20),
    "they get their outline's cells",
  )
}

fn main() {
  cover_parcels()
  cover_shuffled_parcels_with_a_tolerance()
  use_sectors_that_share_edges()
  use_sectors_out_of_order()
  compare_orders(3600, 1373, 0.0)
  compare_orders(3600, 1373, 25.0)
  compare_orders(25_000, 9551, 0.0)
}
