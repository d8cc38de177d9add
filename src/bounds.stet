// Boxes on a face's plane.

import ./plane { Span, Spot }

// A box around some spots, which lies along `axis`. Unlike an upright one, it's as thin as a bundle
// of long edges is.
pub type Bounds { pub readonly axis: Spot, pub readonly along: Span, pub readonly across: Span }

// This is far more than rounding, so a probe that misses the box can't touch an edge in it.
const clearance = 1e-12

pub fn Bounds.new(spots: [Spot]) -> Bounds {
  require spots.size > 0

  axis = axis_of(spots)
  Bounds { axis, along: span_of(spots, axis), across: span_of(spots, axis.turned()) }
}

// The way from the first spot to the one that's farthest from it, as a unit vector.
pub fn axis_of(spots: [Spot]) -> Spot {
  var longest = Spot { x: clearance, y: 0.0 }
  for spot in spots {
    step = Spot { x: spot.x - spots[0].x, y: spot.y - spots[0].y }
    if step.dot(step) > longest.dot(longest) { longest = step }
  }

  length = longest.dot(longest).sqrt()
  Spot { x: longest.x / length, y: longest.y / length }
}

pub fn span_of(spots: [Spot], axis: Spot) -> Span {
  var low = F64.infinity(), high = -F64.infinity()
  for spot in spots {
    (low, high) = (min(low, spot.dot(axis)), max(high, spot.dot(axis)))
  }

  Span { low: low - clearance, high: high + clearance }
}

pub fn Bounds.area(self) -> F64 { (@along.high - @along.low) * (@across.high - @across.low) }

// The ends of the line down the middle of the box, and how many radians from that line the box
// reaches at most. A step on the plane is at most three times as long on the globe.
pub fn Bounds.spine(self) -> (Spot, Spot, F64) {
  middle = (@across.low + @across.high) / 2.0
  (@spot_at(@along.low, middle), @spot_at(@along.high, middle), 3.0 * (@across.high - middle))
}

fn Bounds.spot_at(self, along: F64, across: F64) -> Spot {
  Spot { x: along * @axis.x - across * @axis.y, y: along * @axis.y + across * @axis.x }
}
