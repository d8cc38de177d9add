import math { tau }
import random
import ./helpers { Path, point_from }
import ./point { Point }
import ./rings { angle_between, angle_to_edge, rounding }

// A point on face 0, which is up to `angle` radians from `center`, or a mirror image of one.
fn point_near(edit rng: random.Rng, center: Point, angle: F64) -> Point {
  Vector { x, y, z } = point_from(center, angle * rng.float(), tau * rng.float()).direction()
  Point.toward(Vector { x: x.abs(), y: y.abs(), z: z.abs() })
}

// From a fraction of a nanometer to the width of a face, in radians.
fn any_angle(edit rng: random.Rng) -> F64 { 1.5 * (1e-17).pow(rng.float()) }

fn spot_at(point: Point) -> Spot { Spot.toward(point.direction()) }

fn strip(from: Point, to: Point, angle: F64) -> Strip {
  Strip { from: spot_at(from), to: spot_at(to), reach: angle.sin() }
}

test "a strip contains a spot just when it's as wide as the plain model's distance" (seed: u32) {
  var rng = random.new(seed)
  for _ in 0..50 {
    center = point_near(edit rng, Point(0.0, 0.0), 1.5)
    points = List.filled_by(3, _ => point_near(edit rng, center, any_angle(edit rng)))
    (at, from, to) = (points[0], points[1], points[2])
    gap = angle_to_edge(at.direction(), from.direction(), to.direction())
    if gap > 0.5 { continue }

    expect strip(from, to, gap + rounding).contains(spot_at(at))
    if gap > rounding {
      expect not strip(from, to, gap - rounding).contains(spot_at(at))
    }

    expect strip(from, to, gap).contains(spot_at(at)) == strip(to, from, gap).contains(spot_at(at))
  }
}

test "a strip touches a cell just when it's as wide as the plain model's distance" (
  path: Path,
  seed: u32,
) {
  var rng = random.new(seed)
  cell = Path { ..path, face: 0 }.cell()
  for _ in 0..20 {
    center = point_near(edit rng, cell.center(), 2.0 / F64(1 << cell.level()))
    from = point_near(edit rng, center, any_angle(edit rng))
    to = point_near(edit rng, center, any_angle(edit rng))
    gap = angle_between(cell, [[from, to]])
    if gap > 0.5 { continue }

    expect strip(from, to, gap + rounding).touches(cell.triangle())
    if gap > rounding {
      expect not strip(from, to, gap - rounding).touches(cell.triangle())
    }
  }
}
