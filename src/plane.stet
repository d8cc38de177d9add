// Geometry on a face's plane. Seen from the middle of the globe, a zone's edges are straight there,
// as a cell's sides are.

import ./cell { Face }
import ./grid { Triangle }
import ./vector { Vector }

// A place on the plane of face 0, whose z is 1 - x - y. It also serves as a direction there.
pub data Spot { x: F64, y: F64 }

pub Spot is Ordered

// `direction` is mirrored onto face 0. Adding 2 rounds to a grid of under 5 nanometers, so that no
// edge is short enough for its products to underflow.
pub fn Spot.toward(direction: Vector) -> Spot {
  sum = direction.x + direction.y + direction.z
  Spot { x: (direction.x / sum + 2.0) - 2.0, y: (direction.y / sum + 2.0) - 2.0 }
}

// It isn't a unit vector.
pub fn Spot.direction(self) -> Vector { Vector { x: @x, y: @y, z: 1.0 - @x - @y } }

// In radians, on the plane.
pub fn Spot.bearing_to(self, other: Spot) -> F64 { (other.y - @y).atan2(other.x - @x) }

fn Spot.dot(self, other: Spot) -> F64 { @x * other.x + @y * other.y }

// Rings are cut off this far outside a face, so that the edges along the cut touch nothing in it.
// That's over 6 km, which has to be more than any zone's tolerance.
const apron = 1.0 / 1024.0

// The corners of a flat ring that has the same inside and edges on `face` as a ring of unit vectors
// does. Its first corner is repeated at the end. It has none if the ring is clear of the face.
pub fn flatten(ring: [Vector], face: Face) -> List<Spot> {
  var rest = ring.map(corner => grid.mirrored(corner, face))
  rest = cut(rest, Vector { x: 1.0 + apron, y: apron, z: apron })
  rest = cut(rest, Vector { x: apron, y: 1.0 + apron, z: apron })
  rest = cut(rest, Vector { x: apron, y: apron, z: 1.0 + apron })

  var spots = rest.map(corner => Spot.toward(corner))
  if spots.is_empty() { return spots }

  // A ring that's too small to measure still keeps one edge, of no length.
  spots.push(spots[0])
  spots.dedup()
  if spots.size == 1 { spots.push(spots[0]) }
  spots
}

// The part of a ring that's in the hemisphere around `pole`, by Sutherland and Hodgman's method.
fn cut(ring: [Vector], pole: Vector) -> List<Vector> {
  var kept = List<Vector>()
  var from = ring.last() else return kept
  for to in ring {
    // This rounds the same whichever way the edge runs.
    (from_height, to_height) = (from.dot(pole), to.dot(pole))
    if (from_height < 0.0) != (to_height < 0.0) {
      crossing = from.times(to_height.abs()).plus(to.times(from_height.abs()))
      kept.push(crossing.times(1.0 / (from_height.abs() + to_height.abs())))
    }

    if to_height >= 0.0 { kept.push(to) }
    from = to
  }

  kept
}

// The least and the most that a shape's spots give, when they're multiplied by some direction.
type Span { low: F64, high: F64 }

fn Span.meets(self, other: Span) -> Bool { (@low <= other.high) & (other.low <= @high) }

// A triangle, and all that's within `margin` of it in each of x, y and z. On the globe, that
// reaches from 0.7 to 2.5 times `margin` radians. A point is a triangle of no size.
pub data Probe { triangle: Triangle, margin: F64 }

// The triangle's z corner.
fn Probe.corner(self) -> Spot { Spot { x: @triangle.sides.x, y: @triangle.sides.y } }

inline fn Probe.span(self, axis: Spot) -> Span {
  start = @corner().dot(axis)
  (to_x, to_y) = (@triangle.size * axis.x, @triangle.size * axis.y)
  slack = @margin * max(max(axis.x.abs(), axis.y.abs()), (axis.x - axis.y).abs())
  Span {
    low: start + min(min(to_x, to_y), 0.0) - slack,
    high: start + max(max(to_x, to_y), 0.0) + slack,
  }
}

// Two convex shapes that don't touch are apart in a direction that's square to one of their sides.
pub inline fn Probe.touches(self, from: Spot, to: Spot) -> Bool {
  @meets_along(Spot { x: 1.0, y: 0.0 }, from, to)
    and @meets_along(Spot { x: 0.0, y: 1.0 }, from, to)
    and @meets_along(Spot { x: 1.0, y: 1.0 }, from, to)
    and @meets_along(Spot { x: from.y - to.y, y: to.x - from.x }, from, to)
}

inline fn Probe.meets_along(self, axis: Spot, from: Spot, to: Spot) -> Bool {
  (a, b) = (from.dot(axis), to.dot(axis))
  @span(axis).meets(Span { low: min(a, b), high: max(a, b) })
}

// Says whether an edge crosses a ray that goes from the probe's corner toward greater x. If the
// probe doesn't touch the edge, they're too far apart for rounding to matter.
pub inline fn Probe.ray_crosses(self, from: Spot, to: Spot) -> Bool {
  Spot { x, y } = @corner()
  (from.y > y) != (to.y > y) and from.x + (y - from.y) / (to.y - from.y) * (to.x - from.x) > x
}

// A box around some spots, which lies along `axis`. Unlike an upright one, it's as thin as a bundle
// of long edges is.
pub type Bounds { axis: Spot, along: Span, across: Span }

// This is far more than rounding, so a probe that misses the box can't touch an edge in it.
const clearance = 1e-12

pub fn Bounds.new(spots: [Spot]) -> Bounds {
  require spots.size > 0

  axis = axis_of(spots)
  Bounds { axis, along: span_of(spots, axis), across: span_of(spots, axis.turned()) }
}

// The way from the first spot to the one that's farthest from it, as a unit vector.
fn axis_of(spots: [Spot]) -> Spot {
  var longest = Spot { x: clearance, y: 0.0 }
  for spot in spots {
    step = Spot { x: spot.x - spots[0].x, y: spot.y - spots[0].y }
    if step.dot(step) > longest.dot(longest) { longest = step }
  }

  length = longest.dot(longest).sqrt()
  Spot { x: longest.x / length, y: longest.y / length }
}

pub fn Bounds.area(self) -> F64 { (@along.high - @along.low) * (@across.high - @across.low) }

// The ends of the line down the middle of the box, and how many radians from that line the box
// reaches at most. A step on the plane is at most three times as long on the globe.
pub fn Bounds.spine(self) -> (Spot, Spot, F64) {
  middle = (@across.low + @across.high) / 2.0
  (@spot_at(@along.low, middle), @spot_at(@along.high, middle), 3.0 * (@across.high - middle))
}

fn Bounds.spot_at(self, along: F64, across: F64) -> Spot {
  Spot { x: along * @axis.x - across * @axis.y, y: along * @axis.y + across * @axis.x }
}

// The ways to put a box's rings in order. Small rings are told apart by how far along it they
// begin. Long ones that lie side by side, or fan out, are told apart by where they point across its
// middle.
pub type Order = along | across

// A ring that's square to the box never crosses its middle, and gets an infinity or NaN.
pub fn Bounds.place_of(self, ring: [Spot], order: Order) -> F64 {
  match order {
    :along => span_of(ring, @axis).low
    :across => {
      (heading, across) = (axis_of(ring), @axis.turned())
      to_middle = (@along.low + @along.high) / 2.0 - ring[0].dot(@axis)
      ring[0].dot(across) + to_middle * heading.dot(across) / heading.dot(@axis)
    }
  }
}

fn Spot.turned(self) -> Spot { Spot { x: -@y, y: @x } }

fn span_of(spots: [Spot], axis: Spot) -> Span {
  var low = F64.infinity(), high = -F64.infinity()
  for spot in spots {
    (low, high) = (min(low, spot.dot(axis)), max(high, spot.dot(axis)))
  }

  Span { low: low - clearance, high: high + clearance }
}

// False if the probe is well clear of the box. It can be true of one that only comes near.
pub inline fn Probe.may_touch(self, bounds: Bounds) -> Bool {
  @span(bounds.axis).meets(bounds.along) & @span(bounds.axis.turned()).meets(bounds.across)
}
