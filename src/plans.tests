// A way to make zones with a tolerance for tests.

import math { tau }
import random
import ./helpers { point_from, turning_point }
import ./point { Point, earth_radius }
import ./rings { Sketch, micrometer, point_by_an_edge }
import ./zone { Zone }

// Rings and a tolerance, in a form that tests can generate. A town's rings aren't much larger than
// the tolerance, so what it adds overlaps itself, and reaches faces that the rings don't.
pub data Plan { sketch: Sketch, is_town: Bool }

pub fn Plan.meters(self) -> F64 {
  var rng = random.new(@sketch.seed / 2)
  [1000.0, 25.0, 1000.0 * rng.float(), 1000.0 * (1e-12).pow(rng.float())][rng.below(4)]
}

pub fn Plan.angle(self) -> F64 { @meters() / earth_radius }

pub fn Plan.rings(self) -> List<List<Point>> {
  if not @is_town { return @sketch.rings() }

  var rng = random.new(@sketch.seed)
  step = max(@angle(), 10.0 * micrometer)
  all = List.filled_by(1 + rng.below(3), _ => {
    var corner = point_from(@sketch.center.point(), 3.0 * step * rng.float(), tau * rng.float())
    stride = step * 8.0 * (0.05).pow(rng.float())
    List.filled_by(3 + rng.below(20), _ => {
      corner = point_from(corner, stride * (0.5 + rng.float()), tau * rng.float())
      corner
    })
  })

  rings.with_shared_edges(edit rng, all)
}

// Walks away from a point on an edge, to the last point that the zone contains and the first that
// it doesn't. Returns none if the walk stays inside.
pub fn Plan.find_limit(self, zone: Zone, edit rng: random.Rng) -> (Point, Point)? {
  (start, bearing) = (point_by_an_edge(edit rng, @rings(), 0.0), tau * rng.float())
  far = 10.0 * (@angle() + micrometer)
  if zone.contains(point_from(start, far, bearing)) { return none }

  (last_in, first_out) =
    turning_point(0.0, far, angle => zone.contains(point_from(start, angle, bearing)))
  (point_from(start, last_in, bearing), point_from(start, first_out, bearing))
}
