// Circles on the globe, and how they overlap cells.

import math { pi }
import ./cell { Face }
import ./grid { Triangle }
import ./overlap { Overlap, Overlaps }
import ./point { Point, earth_radius }
import ./vector { Vector }

// A circle is tested as if its radius were larger by this many radians, about 0.6 micrometers. That
// is some 100 times the rounding here and in finding a point's cell, so neither can lose a point.
const margin = 1e-13

// All the points within `radius` meters of `center`, measured over the surface.
pub type Circle { pub readonly center: Point, pub readonly radius: F64 } where radius >= 0.0

pub Circle is Equal

pub data InvalidRadius { meters: F64 }

pub InvalidRadius is Shown {
  fn text(self) -> Text { "a radius has to be 0 meters or more, and {@meters} isn't" }
}

// The radius is in meters. One that reaches the far side of the globe takes in all of it.
pub fn Circle.new(center: Point, radius: F64) -> Circle fails InvalidRadius {
  if not (radius >= 0.0) { fail InvalidRadius { meters: radius } }
  Circle { center, radius }
}

// An estimate of a squared angle only decides a test if it's clear of the limit by this share of
// it, plus this many square radians. The first is twice what rough sines can be off by, and the
// second allows for the rounding in `distance_to`.
const relative_doubt = 1e-4
const absolute_doubt = 1e-23

const radians_per_degree = pi / 180.0

// Says whether `center.distance_to(point) <= radius`.
//
// On a map of latitude against longitude, a small circle lies between two ellipses, which settle
// nearly every point. They depend only on the circle, so a caller's loop works them out once.
pub inline fn Circle.contains(self, point: Point) -> Bool {
  angle = @radius * (1.0 / earth_radius)
  square = angle * angle
  inner = square * (1.0 - relative_doubt - square * (1.0 / 12.0)) - absolute_doubt
  outer = square * (1.0 + relative_doubt) + absolute_doubt

  // The haversine formula weighs longitude by both latitudes' cosines. Within the circle, the
  // point's cosine differs from the center's by at most `angle`.
  cosine = rough_sine((90.0 - @center.latitude.abs()) * radians_per_degree)
  most_weight = cosine * (cosine + angle)
  least_weight = cosine * (cosine * (1.0 - relative_doubt) - angle) - 0.25 * square

  north = point.latitude - @center.latitude
  east = point.longitude - @center.longitude
  to_square_degrees = 1.0 / (radians_per_degree * radians_per_degree)
  if north * north + most_weight * (east * east) < inner * to_square_degrees { return true }

  shorter = min(east.abs(), 360.0 - east.abs())
  if north * north + least_weight * (shorter * shorter) > outer * to_square_degrees { return false }

  @contains_by_haversine(point)
}

// This works for a circle of any size, and only measures a point that's very near the rim.
fn Circle.contains_by_haversine(self, point: Point) -> Bool {
  east = (point.longitude - @center.longitude).abs()
  degrees = [
    point.latitude - @center.latitude,
    min(east, 360.0 - east),
    180.0 - (point.latitude + @center.latitude).abs(),
    min(@radius * (1.0 / radians_per_degree / earth_radius), 180.0),
  ]

  var squares = [0.0; 4]
  for k in 0..4 {
    sine = rough_sine(degrees[k] * (radians_per_degree / 2.0))
    squares[k] = sine * sine
  }

  [north, along, middle_weight, limit] = squares
  distance = north + (middle_weight - north) * along
  if (distance - limit).abs() > limit * relative_doubt + absolute_doubt { return distance < limit }

  @center.distance_to(point) <= @radius
}

// The sine of up to a right angle either way, to within 4e-6 of its size.
inline fn rough_sine(radians: F64) -> F64 {
  square = radians * radians
  high_terms = (square * (1.0 / 362_880.0) - 1.0 / 5040.0) * square + 1.0 / 120.0
  ((high_terms * square - 1.0 / 6.0) * square + 1.0) * radians
}

// The radius that cells are tested against, in radians.
internal fn Circle.angle(self) -> F64 { @radius / earth_radius + margin }

// A circle, made ready for testing cells. The tests need a convex shape, so a circle that's over
// half the globe is kept as the hole that it leaves. `tangent` and `chord` measure the radius.
internal type Cap { center: Vector, tangent: F64, chord: F64, is_hole: Bool }

internal fn Circle.cap(self) -> Cap {
  angle = @angle()
  is_hole = angle > pi / 2.0
  radius = if is_hole { max(pi - angle, 0.0) } else { angle }
  Cap {
    center: @center.direction().times(if is_hole { -1.0 } else { 1.0 }),
    tangent: radius.tan(),
    chord: 2.0 * (radius / 2.0).sin(),
    is_hole,
  }
}

// The cap as a face's triangles see it.
internal fn Cap.mirrored(self, face: Face) -> Cap {
  Cap { ..self, center: grid.mirrored(@center, face) }
}

internal fn Cap.overlap(self, triangle: Triangle) -> Overlap {
  overlaps: [Overlap; 3] = [:outside, :partly, :inside]
  contact = @contact(triangle)
  overlaps[if @is_hole { 2 - contact } else { contact }]
}

// The overlaps of a triangle's four children, which are worked out side by side.
internal simd fn Cap.child_overlaps(self, parent: Triangle) -> Overlaps {
  children = parent.children()
  var xs = [0.0; 4], ys = [0.0; 4], zs = [0.0; 4], sizes = [0.0; 4], contacts = [0; 4]
  for k in 0..4 {
    (xs[k], ys[k], zs[k]) = (children[k].sides.x, children[k].sides.y, children[k].sides.z)
    sizes[k] = children[k].size
  }

  for k in 0..4 {
    contacts[k] =
      @contact(Triangle { sides: Vector { x: xs[k], y: ys[k], z: zs[k] }, size: sizes[k] })
  }

  outside = if @is_hole { 2 } else { 0 }
  var touched: u8 = 0, partly: u8 = 0
  for k in 0..4 {
    touched |= if contacts[k] != outside { u8(1) << k } else { 0 }
  }

  for k in 0..4 {
    partly |= if contacts[k] == 1 { u8(1) << k } else { 0 }
  }

  Overlaps { touched, partly }
}

// 0 if the convex shape misses the triangle, 2 if it holds it, and otherwise 1. It has no branches,
// so that it can be vectorized.
inline fn Cap.contact(self, triangle: Triangle) -> Int {
  [a, b, c] = triangle.corners()
  x = @position(Vector { x: 1.0, y: 0.0, z: 0.0 }, triangle.sides.x, triangle.size)
  y = @position(Vector { x: 0.0, y: 1.0, z: 0.0 }, triangle.sides.y, triangle.size)
  z = @position(Vector { x: 0.0, y: 0.0, z: 1.0 }, triangle.sides.z, triangle.size)
  (holds_a, holds_b, holds_c) = (@holds(a), @holds(b), @holds(c))

  // A cap that has no corner, and whose center is outside, can still bulge in through a side. A
  // circle of the whole globe has a hole of no size, which touches nothing.
  is_center_outside = x.is_beyond | y.is_beyond | z.is_beyond
  bulges_in = (x.is_near & @is_abreast(b, c))
    | (y.is_near & @is_abreast(c, a))
    | (z.is_near & @is_abreast(a, b))
  touches = holds_a | holds_b | holds_c | bulges_in | (not is_center_outside)
  if holds_a & holds_b & holds_c { 2 } else if touches & (@chord > 0.0) { 1 } else { 0 }
}

// `is_beyond` says that the cap's center is outside one side of a triangle, and `is_near` that the
// cap reaches that side's great circle from there.
type Position { is_beyond: Bool, is_near: Bool }

// The side x = t is in the plane x - t(x + y + z) = 0, whose normal is (1 - t, -t, -t).
// This compares tangents, since the sine of any angle within 1e-8 of a right angle rounds to 1.
inline fn Cap.position(self, axis: Vector, side: F64, size: F64) -> Position {
  normal = axis.minus(Vector { x: side, y: side, z: side })
  (height, base) = (normal.dot(@center), normal.cross(@center))
  is_beyond = height * size < 0.0
  is_near = is_beyond & (height * height <= @tangent * @tangent * base.dot(base))
  Position { is_beyond, is_near }
}

// This compares chords, since the cosine of any angle below 1e-8 rounds to 1.
inline fn Cap.holds(self, corner: Vector) -> Bool {
  gap = corner.times(1.0 / corner.length()).minus(@center)
  gap.dot(gap) <= @chord * @chord
}

// Says whether, on the great circle through `from` and `to`, the point nearest to the cap's center
// is between them. It is if a walk from one to the other first nears the center, and then leaves
// it.
inline fn Cap.is_abreast(self, from: Vector, to: Vector) -> Bool {
  step = to.minus(from)
  (@approach(from, step) > 0.0) & (@approach(to, step) < 0.0)
}

inline fn Cap.approach(self, at: Vector, step: Vector) -> F64 {
  step.dot(@center) * at.dot(at) - step.dot(at) * at.dot(@center)
}
