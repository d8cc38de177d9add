// Tests a cell or a point against the edges and boxes on a face's plane.

import ./bounds { Bounds }
import ./grid { Triangle }
import ./plane { Span, Spot }

// A triangle, and all that's within `margin` of it in each of x, y and z. margins.stet says how far
// that is on the globe. A point is a triangle of no size.
pub data Probe { triangle: Triangle, margin: F64 }

// The triangle's z corner.
fn Probe.corner(self) -> Spot { Spot { x: @triangle.sides.x, y: @triangle.sides.y } }

inline fn Probe.span(self, axis: Spot) -> Span {
  start = @corner().dot(axis)
  (to_x, to_y) = (@triangle.size * axis.x, @triangle.size * axis.y)
  slack = @margin * max(max(axis.x.abs(), axis.y.abs()), (axis.x - axis.y).abs())
  Span {
    low: start + min(min(to_x, to_y), 0.0) - slack,
    high: start + max(max(to_x, to_y), 0.0) + slack,
  }
}

// Two convex shapes that don't touch are apart in a direction that's square to one of their sides.
pub inline fn Probe.touches(self, from: Spot, to: Spot) -> Bool {
  @meets_along(Spot { x: 1.0, y: 0.0 }, from, to)
    and @meets_along(Spot { x: 0.0, y: 1.0 }, from, to)
    and @meets_along(Spot { x: 1.0, y: 1.0 }, from, to)
    and @meets_along(Spot { x: from.y - to.y, y: to.x - from.x }, from, to)
}

inline fn Probe.meets_along(self, axis: Spot, from: Spot, to: Spot) -> Bool {
  (a, b) = (from.dot(axis), to.dot(axis))
  @span(axis).meets(Span { low: min(a, b), high: max(a, b) })
}

// Says whether an edge crosses a ray that goes from the probe's corner toward greater x. If the
// probe doesn't touch the edge, they're too far apart for rounding to matter.
pub inline fn Probe.ray_crosses(self, from: Spot, to: Spot) -> Bool {
  Spot { x, y } = @corner()
  (from.y > y) != (to.y > y) and from.x + (y - from.y) / (to.y - from.y) * (to.x - from.x) > x
}

// False if the probe is well clear of the box. It can be true of one that only comes near.
pub inline fn Probe.may_touch(self, bounds: Bounds) -> Bool {
  @span(bounds.axis).meets(bounds.along) & @span(bounds.axis.turned()).meets(bounds.across)
}
