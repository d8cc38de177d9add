// What lies within some distance of an edge. The edge is on a face's plane, but the distance is
// measured over the globe.

import ./bounds { Bounds }
import ./grid { Triangle }
import ./plane { Spot }
import ./probe { Probe }
import ./vector { Vector }

// An edge, and all that's near enough to it, so its ends are round. `reach` is the sine of the
// greatest angle from the edge. Every answer is the same whichever way the edge runs, even in how
// it rounds.
pub data Strip { from: Spot, to: Spot, reach: F64 }

// A strip that has in it the strip of any edge in the box.
pub fn Strip.around(bounds: Bounds, reach: F64) -> Strip {
  (from, to, spread) = bounds.spine()
  Strip { from, to, reach: reach + spread }
}

pub fn Strip.contains(self, spot: Spot) -> Bool {
  is_near_edge(spot.direction(), @from.direction(), @to.direction(), @reach)
}

// This only tries the corners. A side can bow out of the strip between them, but within a reach of
// 1,000 meters that's by under a millimeter, so the strip still touches every leaf in the triangle.
pub fn Strip.holds(self, triangle: Triangle) -> Bool {
  (from, to) = (@from.direction(), @to.direction())
  triangle.corners().all(corner => is_near_edge(corner, from, to, @reach))
}

pub fn Strip.touches(self, triangle: Triangle) -> Bool {
  (from, to, corners) = (@from.direction(), @to.direction(), triangle.corners())

  // This rules most edges out. No corner is over 1.42 times `size` radians from the middle.
  middle = corners[0].plus(corners[1]).plus(corners[2])
  if not is_near_edge(middle, from, to, @reach + 1.5 * triangle.size.abs()) { return false }

  // Unless the edge meets the triangle, they're nearest at a corner of one of them.
  if (Probe { triangle, margin: 0.0 }).touches(@from, @to) { return true }
  for i, corner in corners {
    next = corners[(i + 1) % 3]
    if is_near_edge(corner, from, to, @reach)
        or is_beside(from, corner, next, @reach)
        or is_beside(to, corner, next, @reach) {
      return true
    }
  }

  false
}

// These take directions of any length. They compare sines, since the cosine of any angle below 1e-8
// rounds to 1, and no two spots on a face are nearly opposite.
inline fn is_near_edge(at: Vector, from: Vector, to: Vector, reach: F64) -> Bool {
  is_near(at, from, reach) or is_near(at, to, reach) or is_beside(at, from, to, reach)
}

inline fn is_near(at: Vector, other: Vector, reach: F64) -> Bool {
  normal = at.cross(other)
  normal.dot(normal) <= reach * reach * at.dot(at) * other.dot(other)
}

// Says whether `at` is near the edge's great circle, at a point between the edge's ends.
inline fn is_beside(at: Vector, from: Vector, to: Vector, reach: F64) -> Bool {
  // Subtracting first is exact, and keeps the digits of a short edge.
  normal = from.plus(to).cross(to.minus(from))
  height = normal.dot(at)
  height * height <= reach * reach * at.dot(at) * normal.dot(normal)
    and normal.cross(from).dot(at) > 0.0
    and normal.cross(to).dot(at) < 0.0
}
