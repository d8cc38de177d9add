// Geometry on a face's plane. Seen from the middle of the globe, a zone's edges are straight there,
// as a cell's sides are.

import ./vector { Vector }

// A place on the plane of face 0, whose z is 1 - x - y. It also serves as a direction there.
pub data Spot { x: F64, y: F64 }

pub Spot is Ordered

// `direction` is mirrored onto face 0. Adding 2 rounds to a grid of under 5 nanometers, so that no
// edge is short enough for its products to underflow.
pub fn Spot.toward(direction: Vector) -> Spot {
  sum = direction.x + direction.y + direction.z
  Spot { x: (direction.x / sum + 2.0) - 2.0, y: (direction.y / sum + 2.0) - 2.0 }
}

// It isn't a unit vector.
pub fn Spot.direction(self) -> Vector { Vector { x: @x, y: @y, z: 1.0 - @x - @y } }

// In radians, on the plane.
pub fn Spot.bearing_to(self, other: Spot) -> F64 { (other.y - @y).atan2(other.x - @x) }

pub fn Spot.dot(self, other: Spot) -> F64 { @x * other.x + @y * other.y }

// A quarter turn counterclockwise.
pub fn Spot.turned(self) -> Spot { Spot { x: -@y, y: @x } }

// Its ends are in order, so it's the same whichever way it was drawn.
pub type Edge { pub readonly low: Spot, pub readonly high: Spot }

pub Edge is Ordered

pub fn Edge.new(from: Spot, to: Spot) -> Edge { Edge { low: min(from, to), high: max(from, to) } }

// The least and the most that a shape's spots give, when they're multiplied by some direction.
pub data Span { low: F64, high: F64 }

pub fn Span.meets(self, other: Span) -> Bool { (@low <= other.high) & (other.low <= @high) }
