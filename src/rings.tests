// Ways to make rings for tests, and a plain model of what they enclose. The model works on the
// globe, one ring at a time, and knows nothing of faces.

import math { tau }
import random
import ./cell { Cell }
import ./helpers { Place, angle_to_cell, plain_corners, point_from }
import ./point { Point, earth_radius }
import ./vector { Vector }

// In radians. The second is what the model's own rounding can come to.
pub const micrometer = 1e-6 / earth_radius
pub const rounding = 5e-15

// The corners are latitudes and longitudes.
pub fn ring(corners: [(F64, F64)]) -> List<Point> {
  corners.map(((latitude, longitude)) => Point(latitude, longitude))
}

pub fn box(south: F64, west: F64, north: F64, east: F64) -> List<Point> {
  ring([(south, west), (south, east), (north, east), (north, west)])
}

pub fn lake_with_an_island() -> List<List<Point>> {
  [box(48.0, 2.0, 49.0, 3.0), box(48.2, 2.2, 48.8, 2.8), box(48.4, 2.4, 48.6, 2.6)]
}

pub fn date_line_and_pole() -> List<List<Point>> {
  [box(-1.0, 179.0, 1.0, -179.0), ring([(80.0, 0.0), (80.0, 120.0), (80.0, -120.0)])]
}

// A circle around (47, 10) whose radius goes up and down `waves` times.
pub fn wavy_ring(corners: Int, waves: Int) -> List<Point> {
  List.filled_by(corners, i => {
    t = tau * F64(i) / F64(corners)
    r = 3.0 + 0.2 * (F64(waves) * t).sin()
    Point(47.0 + r * t.sin(), 10.0 + r * t.cos())
  })
}

// Rings, in a form that tests can generate. They cross themselves and each other, often share
// edges, and are from under a micrometer to most of a hemisphere across. Their corners are often on
// seams, or a hair from one.
pub data Sketch { center: Place, extras: [Place; 6], seed: u32 }

pub fn Sketch.rings(self) -> List<List<Point>> {
  var rng = random.new(@seed)
  center = @center.point()
  reach = 1.41 * (1e-13).pow(rng.float().powi(3) * F64(rng.below(2)))
  near =
    @extras.map(place => place.point()).filter(point => point.distance_to(center) < 8_990_000.0)
  all: List<List<Point>> = List.filled_by(1 + rng.below(3), _ => {
    var corners: List<Point> = [center]
    for _ in 0..4 + rng.below(11) {
      corners.push(point_from(center, reach * (0.3 + 0.7 * rng.float()), tau * rng.float()))
      if rng.below(4) == 0 and rng.choice(near) is some(extra) { corners.push(extra) }
    }

    // A small ring can start anywhere, and needn't meet the others.
    if corners.all(corner => corner.distance_to(center) < 4_000_000.0) {
      corners[1..]
    } else {
      corners
    }
  })

  with_shared_edges(edit rng, all)
}

// Half of the time, this adds rings that follow the others for a few edges. Such an edge can have
// the zone on either side, both or neither, and other edges may cross it.
pub fn with_shared_edges(edit rng: random.Rng, rings: [List<Point>]) -> List<List<Point>> {
  rings + List.filled_by(rng.below(2) * rng.between(1, 3), _ => {
    ring = rings[rng.below(rings.size)]
    run = ring[rng.below(max(ring.size - 3, 1))..].first_items(rng.between(4, 6))
    [ring[0]] + if rng.below(2) == 0 { copy run } else { run.reversed() }
  })
}

pub fn edges(ring: [Point]) -> List<(Vector, Vector)> {
  List.filled_by(ring.size, i => (ring[i].direction(), ring[(i + 1) % ring.size].direction()))
}

fn unit(v: Vector) -> Vector { v.times(1.0 / v.length()) }

// A point on some edge, which is often a corner, moved by up to `angle` radians.
pub fn point_by_an_edge(edit rng: random.Rng, rings: [List<Point>], angle: F64) -> Point {
  all = edges(rings[rng.below(rings.size)])
  (a, b) = all[rng.below(all.size)]
  share = [0.0, 0.5, rng.float(), rng.float()][rng.below(4)]
  point_from(Point.toward(a.plus(b.minus(a).times(share))), angle, tau * rng.float())
}

// The angle from a unit vector to the nearest point of the edge between two others.
pub fn angle_to_edge(from: Vector, a: Vector, b: Vector) -> F64 {
  to_an_end = min(from.angle_to(a), from.angle_to(b))
  step = b.minus(a)
  if step.length() < 1e-15 or from.dot(a.plus(b)) <= 0.0 { return to_an_end }

  normal = unit(a.cross(step))
  is_abreast = normal.cross(a).dot(from) > 0.0 and b.cross(normal).dot(from) > 0.0
  if is_abreast { from.dot(normal).abs().atan2(normal.cross(from).length()) } else { to_an_end }
}

// Seen from `from`, the bearing of a corner that goes around a ring turns once for each time that
// the ring winds around `from` or its opposite, which is outside if it's far from the first corner.
fn encloses(ring: [Point], from: Vector) -> Bool {
  if from.dot(ring[0].direction()) <= 0.0 { return false }

  var turn = 0.0
  for (a, b) in edges(ring) {
    (toward_a, toward_b) = (from.cross(a.minus(from)), from.cross(b.minus(from)))
    turn += toward_a.cross(toward_b).dot(from).atan2(toward_a.dot(toward_b))
  }

  (turn / tau).round().abs().floor_mod(2.0) == 1.0
}

// The angle from a unit vector to the nearest point of a zone, which is 0 if it's inside.
pub fn angle_to_zone(from: Vector, rings: [List<Point>]) -> F64 {
  if rings.count(ring => encloses(ring, from)) % 2 == 1 { return 0.0 }
  angles = rings.flat_map(ring => edges(ring)).map(((a, b)) => angle_to_edge(from, a, b))
  angles.min() else panic("a zone has edges")
}

// The angle between a cell and a zone. They're nearest at a corner of one of them, or where an edge
// crosses the great circle of one of the cell's sides.
pub fn angle_between(cell: Cell, rings: [List<Point>]) -> F64 {
  corners = plain_corners(cell)
  var nearest = F64.infinity()
  for i, corner in corners {
    nearest = min(nearest, angle_to_zone(unit(corner), rings))
    normal = corner.cross(corners[(i + 1) % 3].minus(corner))
    for (a, b) in rings.flat_map(ring => edges(ring)) {
      if i == 0 { nearest = min(nearest, angle_to_cell(a, cell)) }

      (a_height, b_height) = (a.dot(normal), b.dot(normal))
      if (a_height < 0.0) != (b_height < 0.0) {
        crossing = a.plus(b.minus(a).times(a_height / (a_height - b_height)))
        nearest = min(nearest, angle_to_cell(unit(crossing), cell))
      }
    }
  }

  nearest
}
