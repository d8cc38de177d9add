// Circles on the globe, and how they overlap cells.

import math { pi }
import ./cell { Face }
import ./grid { Triangle }
import ./point { Point, earth_radius }
import ./vector { Vector }

// A circle is tested as if its radius were larger by this many radians, about 0.6 micrometers. That
// is some 100 times the rounding here and in finding a point's cell, so neither can lose a point.
const margin = 1e-13

// Near a right angle, the margin changes a sine by less than it's rounded, so a sine has its own.
const sine_margin = 1e-14

// All the points within `radius` meters of `center`, measured over the surface.
pub type Circle { pub readonly center: Point, pub readonly radius: F64 } where radius >= 0.0

pub Circle is Equal

pub data InvalidRadius { meters: F64 }

pub InvalidRadius is Shown {
  fn text(self) -> Text { "a radius has to be 0 meters or more, and {@meters} isn't" }
}

// The radius is in meters. One that reaches the far side of the globe takes in all of it.
pub fn Circle.new(center: Point, radius: F64) -> Circle fails InvalidRadius {
  if not (radius >= 0.0) { fail InvalidRadius { meters: radius } }
  Circle { center, radius }
}

pub fn Circle.contains(self, point: Point) -> Bool { @center.distance_to(point) <= @radius }

// How much of a cell is in a circle.
internal type Overlap = outside | partly | inside

// A circle, made ready for testing cells. The tests need a convex shape, so a circle that's over
// half the globe is kept as the hole that it leaves. `sine` and `chord` measure the radius.
internal type Cap { center: Vector, sine: F64, chord: F64, is_hole: Bool }

internal fn Circle.cap(self) -> Cap {
  angle = @radius / earth_radius + margin
  is_hole = angle > pi / 2.0
  radius = if is_hole { max(pi - angle, 0.0) } else { angle }
  Cap {
    center: @center.direction().times(if is_hole { -1.0 } else { 1.0 }),
    sine: radius.sin() + sine_margin,
    chord: 2.0 * (radius / 2.0).sin(),
    is_hole,
  }
}

// The cap as a face's triangles see it.
internal fn Cap.mirrored(self, face: Face) -> Cap {
  Cap { ..self, center: grid.mirrored(@center, face) }
}

internal fn Cap.overlap(self, triangle: Triangle) -> Overlap {
  match @overlap_of_shape(triangle) {
    :outside => if @is_hole { :inside } else { :outside }
    :partly => :partly
    :inside => if @is_hole { :outside } else { :inside }
  }
}

// The overlap with the convex shape, whether that's the circle or its hole.
fn Cap.overlap_of_shape(self, triangle: Triangle) -> Overlap {
  if @chord == 0.0 { return :outside }  // A circle of the whole globe leaves no hole.

  x = @position(@center.x, triangle.sides.x, triangle.size)
  y = @position(@center.y, triangle.sides.y, triangle.size)
  z = @position(@center.z, triangle.sides.z, triangle.size)
  if x.is_out_of_reach | y.is_out_of_reach | z.is_out_of_reach { return :outside }

  [a, b, c] = triangle.corners()
  corners_held = Int(@holds(a)) + Int(@holds(b)) + Int(@holds(c))
  if corners_held == 3 { return :inside }
  if corners_held > 0 or not (x.is_beyond | y.is_beyond | z.is_beyond) { return :partly }

  // All that's left is for the cap to bulge in through a side, between its corners.
  bulges_in = (x.is_beyond and @is_abreast(b, c))
    or (y.is_beyond and @is_abreast(c, a))
    or (z.is_beyond and @is_abreast(a, b))
  if bulges_in { :partly } else { :outside }
}

// Says whether the cap's center is on the far side of a triangle's side, and whether all of it is.
type Position { is_beyond: Bool, is_out_of_reach: Bool }

// The side x = t is in the plane x - t(x + y + z) = 0, whose normal is (1 - t, -t, -t).
fn Cap.position(self, coordinate: F64, side: F64, size: F64) -> Position {
  height = coordinate - side * (@center.x + @center.y + @center.z)
  normal_squared = (1.0 - side) * (1.0 - side) + 2.0 * side * side
  is_beyond = height * size < 0.0
  Position {
    is_beyond,
    is_out_of_reach: is_beyond & (height * height > @sine * @sine * normal_squared),
  }
}

// This compares chords, since the cosine of any angle below 1e-8 rounds to 1.
fn Cap.holds(self, corner: Vector) -> Bool {
  gap = corner.times(1.0 / corner.length()).minus(@center)
  gap.dot(gap) <= @chord * @chord
}

// Says whether, on the great circle through `from` and `to`, the point nearest to the cap's center
// is between them. It is if a walk from one to the other first nears the center, and then leaves
// it.
fn Cap.is_abreast(self, from: Vector, to: Vector) -> Bool {
  step = to.minus(from)
  @approach(from, step) > 0.0 and @approach(to, step) < 0.0
}

fn Cap.approach(self, at: Vector, step: Vector) -> F64 {
  step.dot(@center) * at.dot(at) - step.dot(at) * at.dot(@center)
}
