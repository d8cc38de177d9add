// A quick test of cells against a circle that isn't too large.
//
// Seen from the middle of the globe, such a circle makes an ellipse on a face's plane. Stretch the
// plane to make that a circle of radius 1, and it touches whatever is within 1 of its center. That
// takes no roots or divisions, and 16 cells are measured at once. A cell that's too close to call
// gets no answer, and the caller asks the Cap, so every answer is the one that the Cap would give.

import ./cell { Level, max_level }
import ./grid { Triangle }
import ./overlap { Overlaps }
import ./vector { Vector }

// The largest radius in radians, about 1,270 km. From 0.25 on, a circle that touches a face can
// reach its plane's horizon, and then it's no ellipse.
pub const max_angle = 0.2

// The Cap is right to within 2e-14 radians. This allows for that, and for rounding the center.
const angle_error = 5e-13

// An F32 distance is off by at most 3e-6 of the lengths that go into it. Those are the ellipse's
// reach, which is at most 5 radii, and 4 widths of the cell.
const rounding_error = 2e-5

pub type Ellipse {
  center: Vector,
  x: Axis,
  y: Axis,
  z: Axis,

  // A distance may be off by `error`, plus `error_per_width` times the cell's width.
  error: F32,
  error_per_width: F32,
}

// How to measure from the center to a side, where one coordinate is fixed. If the side is `d` away
// in that coordinate, its line is nearest where the next coordinate is `slant * d` away. A step of
// 1 across or along that line has the squared length `across` or `along`.
type Axis { across: F32 = 0.0, along: F32 = 0.0, slant: F32 = 0.0 }

// This stands in for the ellipse of a face that the circle doesn't touch.
pub const unused = Ellipse {
  center: Vector { x: 0.0, y: 0.0, z: 0.0 },
  x: Axis {},
  y: Axis {},
  z: Axis {},
  error: 0.0,
  error_per_width: 0.0,
}

// `toward` is the unit vector of the circle's center, mirrored onto face 0. The circle has to touch
// that face, and its radius, `angle`, can't be over `max_angle`.
pub inline fn Ellipse.new(toward: Vector, angle: F64) -> Ellipse {
  Vector { x, y, z } = toward
  sine_squared = small_sine_squared(angle)
  sum = x + y + z
  divisor = sum * sum - 3.0 * sine_squared
  shift = Vector { x: sine_squared, y: sine_squared, z: sine_squared }

  // The ellipse's covariance matrix, times `scale`, in a form that keeps a small circle's digits.
  // Its rows add up to 0, since the plane's coordinates add up to 1.
  xy = 3.0 * x * y - sum * (x + y) + sine_squared
  yz = 3.0 * y * z - sum * (y + z) + sine_squared
  zx = 3.0 * z * x - sum * (z + x) + sine_squared
  scale = divisor * divisor / sine_squared
  per_determinant = scale / (xy * yz + yz * zx + zx * xy)
  per_angle = 1.0 / angle
  Ellipse {
    center: toward.times(sum).minus(shift).times(1.0 / divisor),
    x: Axis(-xy - zx, xy, scale, per_determinant),
    y: Axis(-yz - xy, yz, scale, per_determinant),
    z: Axis(-zx - yz, zx, scale, per_determinant),
    error: F32(rounding_error + angle_error * per_angle),
    error_per_width: F32(rounding_error * per_angle),
  }
}

inline fn Axis.new(variance: F64, covariance: F64, scale: F64, per_determinant: F64) -> Axis {
  inverse = 1.0 / variance
  Axis {
    across: F32(scale * inverse),
    along: F32(variance * per_determinant),
    slant: F32(covariance * inverse),
  }
}

// The Taylor series, whose next term is below 1e-11 of the sum up to `max_angle`.
inline fn small_sine_squared(angle: F64) -> F64 {
  square = angle * angle
  high_terms = (square * (2.0 / 14_175.0) - 1.0 / 315.0) * square + 2.0 / 45.0
  ((high_terms * square - 1.0 / 3.0) * square + 1.0) * square
}

// The finest level at which the ellipse is in one cell, and clear of that cell's sides. Returns
// none if it isn't even clear of the face's.
pub inline fn Ellipse.enclosing_level(self) -> Level? {
  crossed =
    @strips_crossed(@center.x, @x) | @strips_crossed(@center.y, @y) | @strips_crossed(@center.z, @z)
  Level.of(max_level - crossed.bit_width())
}

// The bits that differ between the numbers of the first and last strips of leaves that it reaches.
// From 1 to 2, floats are evenly spaced, so the first 30 bits of a fraction are a strip's number.
inline fn Ellipse.strips_crossed(self, middle: F64, axis: Axis) -> u64 {
  reach = F64((1.0 + @error) / axis.across.sqrt())
  ((1.0 + middle - reach).bits() ^ (1.0 + middle + reach).bits()) >> (52 - max_level)
}

// Where the ellipse's center is, as a triangle sees it: how far it's inside the x and y sides. With
// the depth inside the z side, they add up to the triangle's width.
pub data Depths { x: F64, y: F64 }

pub inline fn Ellipse.depths_in(self, triangle: Triangle) -> Depths {
  inward = F64(1.0).copysign(triangle.size)
  Depths { x: (@center.x - triangle.sides.x) * inward, y: (@center.y - triangle.sides.y) * inward }
}

// For each digit, whether that child is turned, and by how many of its widths its sides have moved.
const turns = [-1.0, 1.0, 1.0, 1.0]
const x_moves = [1.0, -1.0, 0.0, 0.0]
const y_moves = [1.0, 0.0, -1.0, 0.0]

// The depths in one child, which is `width` wide.
pub inline fn Depths.in_child(self, digit: Int, width: F64) -> Depths {
  require 0 <= digit < 4

  Depths {
    x: @x * turns[digit] + width * x_moves[digit],
    y: @y * turns[digit] + width * y_moves[digit],
  }
}

// The same for each pair of digits.
const grandchild_turns = row(k => turns[k / 4] * turns[k % 4])
const grandchild_x_moves = row(k => 2.0 * x_moves[k / 4] * turns[k % 4] + x_moves[k % 4])
const grandchild_y_moves = row(k => 2.0 * y_moves[k / 4] * turns[k % 4] + y_moves[k % 4])

fn row(lane: fn(Int) -> F64) -> [F32; 16] {
  var lanes = [F32(0); 16]
  for k in 0..16 { lanes[k] = F32(lane(k)) }
  lanes
}

// The overlaps of a cell's 16 grandchildren, with a bit for each pair of digits.
pub type Grandchildren { touched: u16, partly: u16, doubted: u16 }
  claim (@partly & ~@touched) == 0

pub const unmeasured = Grandchildren { touched: 0, partly: 0, doubted: 0xffff }

// The overlaps of one child's children. Returns none if any was too close to call.
pub inline fn Grandchildren.under(self, digit: Int) -> Overlaps? {
  require 0 <= digit < 4

  if four_bits(@doubted, digit) != 0 { return none }
  Overlaps { touched: four_bits(@touched, digit), partly: four_bits(@partly, digit) }
}

inline fn four_bits(bits: u16, digit: Int) -> u8 {
  require 0 <= digit < 4

  u8((u64(bits) >> (4 * digit)) & 15)
}

// Measures a triangle's grandchildren, which are `width` wide.
pub inline fn Ellipse.grandchildren(self, depths: Depths, width: F32) -> Grandchildren {
  var nearest = [F32(0); 16], farthest = [F32(0); 16]
  for k in 0..16 {
    x = F32(depths.x) * grandchild_turns[k] + width * grandchild_x_moves[k]
    y = F32(depths.y) * grandchild_turns[k] + width * grandchild_y_moves[k]
    z = width - x - y
    (side_x, corner_z) = @x.squared_distances(x, y, width)
    (side_y, corner_x) = @y.squared_distances(y, z, width)
    (side_z, corner_y) = @z.squared_distances(z, x, width)
    has_center = lesser(lesser(x, y), z) > 0.0
    nearest[k] = if has_center { 0.0 } else { lesser(lesser(side_x, side_y), side_z) }
    farthest[k] = greater(greater(corner_x, corner_y), corner_z)
  }

  error = @error + @error_per_width * width
  (within, beyond) = (1.0 - 2.0 * error, (1.0 + error) * (1.0 + error))
  (touched, inside) = (lanes_below(nearest, within), lanes_below(farthest, within))
  doubted = (touched ^ lanes_below(nearest, beyond)) | (inside ^ lanes_below(farthest, beyond))
  Grandchildren { touched, partly: touched & ~inside, doubted }
}

// The squared distances to a side, and to its corner on the next side.
inline fn Axis.squared_distances(self, depth: F32, next_depth: F32, width: F32) -> (F32, F32) {
  to_line = depth * depth * @across
  foot = next_depth - depth * @slant
  past_end = foot - lesser(greater(foot, 0.0), width)
  (to_line + past_end * past_end * @along, to_line + foot * foot * @along)
}

inline fn lanes_below(lanes: [F32; 16], limit: F32) -> u16 {
  var bits: u16 = 0
  for k in 0..16 {
    bits |= if lanes[k] < limit { u16(1) << k } else { 0 }
  }

  bits
}

// These take one instruction, where `min` and `max` take three to look after NaN and -0.0.
inline fn lesser(a: F32, b: F32) -> F32 {
  if a < b { a } else { b }
}

inline fn greater(a: F32, b: F32) -> F32 {
  if a > b { a } else { b }
}
