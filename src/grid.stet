// Where the cells are. Each face is a flat triangle of the octahedron |x| + |y| + |z| = 1. It's
// divided evenly, and seen from the middle of the globe, so a cell's sides are great circles.
//
// The other faces are mirror images of face 0, where x + y + z = 1 and none of them is negative.

import math { pi }
import ./point { Point }
import ./vector { Vector }

// A cell, mirrored onto face 0. Its sides are the lines x = sides.x, y = sides.y and z = sides.z.
// `size` is 1 / 2^level, and is negative if the cell is turned the other way from its face. These
// are all short binary fractions, so nothing here is rounded.
pub data Triangle { sides: Vector, size: F64 }

// The x, y and z corners. They lie on the octahedron, so they aren't unit vectors.
pub fn Triangle.corners(self) -> [Vector; 3] {
  [
    Vector { ..@sides, x: @sides.x + @size },
    Vector { ..@sides, y: @sides.y + @size },
    Vector { ..@sides, z: @sides.z + @size },
  ]
}

// The children, in order of digit.
pub inline fn Triangle.children(self) -> [Triangle; 4] {
  half = @size * 0.5
  middle = Vector { x: @sides.x + half, y: @sides.y + half, z: @sides.z + half }
  [
    Triangle { sides: middle, size: -half },
    Triangle { sides: Vector { ..@sides, x: middle.x }, size: half },
    Triangle { sides: Vector { ..@sides, y: middle.y }, size: half },
    Triangle { sides: Vector { ..@sides, z: middle.z }, size: half },
  ]
}

// The area on a sphere of radius 1, by the formula of Van Oosterom and Strackee.
pub fn Triangle.area(self) -> F64 {
  [a, b, c] = @corners()
  (p, q, r) = (a.length(), b.length(), c.length())

  // Working out the corners' determinant would lose all its digits in a small cell.
  determinant = @size * @size
  2.0 * determinant.atan2(p * q * r + a.dot(b) * r + b.dot(c) * p + c.dot(a) * q)
}

pub fn face_toward(direction: Vector) -> u64 {
  u64(direction.x < 0.0) | (u64(direction.y < 0.0) << 1) | (u64(direction.z < 0.0) << 2)
}

// The reflection that swaps `face` with face 0.
pub fn mirrored(v: Vector, face: Int) -> Vector {
  Vector {
    x: if (face & 1) == 0 { v.x } else { -v.x },
    y: if (face & 2) == 0 { v.y } else { -v.y },
    z: if (face & 4) == 0 { v.z } else { -v.z },
  }
}

// Cut a face into 2^level strips along each of its sides. A cell is where three strips cross, and
// going down a level adds a bit to each strip's number. Those x, y and z bits are 000, 100, 010 or
// 001 for digits 0 to 3, or their complements if the parent is turned. Either way, the digit's low
// bit is x ^ z and its high bit is y ^ z, so all the levels can be converted at once.

const position_bits = 52
const last_position = (1 << position_bits) - 1

// The face and then the digits of a point's leaf. This decides which cell a point is in.
pub fn leaf_path(point: Point) -> u64 {
  direction = point.direction()
  (face_toward(direction) << 60) | leaf_digits(direction)
}

// The 30 digits of the leaf that a unit vector points at.
pub fn leaf_digits(direction: Vector) -> u64 {
  (x, y, z) = (direction.x.abs(), direction.y.abs(), direction.z.abs())

  // Rounding each coordinate by itself could give three strips that don't cross. Cutting one length
  // in two places gives parts whose sum is exact, and then they always do.
  first_cut = position(x / (x + y + z))
  second_cut = position((x + y) / (x + y + z))
  x_strip = first_cut >> (position_bits - 30)
  y_strip = (second_cut - first_cut) >> (position_bits - 30)
  z_strip = (last_position - second_cut) >> (position_bits - 30)
  spread_bits(x_strip ^ z_strip) | (spread_bits(y_strip ^ z_strip) << 1)
}

pub fn position(fraction: F64) -> u64 {
  scaled = (fraction * F64(last_position)).to_int(0, last_position)
  u64(scaled else panic("a part of a unit vector is between 0 and the whole"))
}

// The same as `leaf_path`, in half the time. Returns none if the point is so near the leaf's edge
// that it might round another way.
pub inline fn quick_leaf_path(point: Point) -> u64? {
  from_meridian_90 = 90.0 - point.longitude.abs()
  north = Turn(point.latitude.abs())
  west = Turn(from_meridian_90.abs())

  // Only the direction matters, so the three are all too large by the same factor.
  x = north.cosine * west.sine
  x_and_y = x + north.cosine * west.cosine
  sum = x_and_y + north.sine * west.length

  // From 1 to 2, floats are evenly spaced, so the low 52 bits are a position.
  x_position = (1.0 + x / sum).bits()
  second_cut = (1.0 + x_and_y / sum).bits()
  (y_position, z_position) = (second_cut -% x_position, ~second_cut)
  if is_near_edge(x_position) or is_near_edge(y_position) or is_near_edge(z_position) {
    return none
  }

  face = u64(from_meridian_90 < 0.0)
    | (u64(point.longitude < 0.0) << 1)
    | (u64(point.latitude < 0.0) << 2)
  (face << 60)
    | spread_strip(x_position ^ z_position)
    | (spread_strip(y_position ^ z_position) << 1)
}

// A quick position and an exact one differ by less than 150, which is nearly all from cutting short
// the tangent's series.
const position_doubt = 512

inline fn is_near_edge(position: u64) -> Bool {
  ((position +% position_doubt) & ((1 << (position_bits - 30)) - 2 * position_doubt)) == 0
}

// The cosine and sine of an angle, both multiplied by `length`, which is just over 1.
type Turn { cosine: F64, sine: F64, length: F64 }

// The angle is from 0 to 90 degrees. This starts from the nearest quarter of a degree, and goes the
// rest of the way along the tangent.
inline fn Turn.new(degrees: F64) -> Turn {
  // Floats of this size are a quarter apart.
  rounder = F64(1 << 50)
  rounded = degrees + rounder
  (cosine, sine) = quarter_degrees[rounded.bits() & 511]

  unit = pi / 180.0
  rest = degrees - (rounded - rounder)
  square = rest * rest
  tangent = rest * unit + square * (rest * (unit * unit * unit / 3.0))
  Turn {
    cosine: cosine - sine * tangent,
    sine: sine + cosine * tangent,
    length: 1.0
      + square * (unit * unit / 2.0)
      + square * square * (unit * unit * unit * unit * 5.0 / 24.0),
  }
}

const quarter_degrees = List.filled_by(512, quarters => {
  radians = (F64(quarters) / 4.0).to_radians()
  (radians.cos(), radians.sin())
})

// `spread_bits` of the strip that a position is in.
inline fn spread_strip(position: u64) -> u64 {
  strip = position >> (position_bits - 30)
  u64(spread_tens[strip & 1023])
    | (u64(spread_tens[(strip >> 10) & 1023]) << 20)
    | (u64(spread_tens[(strip >> 20) & 1023]) << 40)
}

const spread_tens = List.filled_by(1024, bits => u32(spread_bits(u64(bits))))

// The triangle whose path is the last `level` digits of `digits`.
pub fn Triangle.from_digits(digits: u64, level: Int) -> Triangle {
  require 0 <= level <= 30

  used = (u64(1) << level) - 1
  low = gather_bits(digits) & used
  high = gather_bits(digits >> 1) & used

  // Each middle child turns what's below it, so a level is turned after an odd number of them.
  var turned = ~(low | high) & used
  for step in 0..5 { turned ^= turned >> (1 << step) }

  // A turned triangle's sides are at the far edges of its strips.
  z_strip = (low & high) ^ (turned >> 1)
  far = turned & 1
  width = 1.0 / F64(Int(used) + 1)
  Triangle {
    sides: Vector {
      x: F64(Int((z_strip ^ low) + far)) * width,
      y: F64(Int((z_strip ^ high) + far)) * width,
      z: F64(Int(z_strip + far)) * width,
    },
    size: F64(1 - 2 * Int(far)) * width,
  }
}

// Moves bit k to bit 2k, for the low 30 bits.
fn spread_bits(bits: u64) -> u64 {
  var n = bits & 0x3fff_ffff
  n = (n | (n << 16)) & 0x0000_ffff_0000_ffff
  n = (n | (n << 8)) & 0x00ff_00ff_00ff_00ff
  n = (n | (n << 4)) & 0x0f0f_0f0f_0f0f_0f0f
  n = (n | (n << 2)) & 0x3333_3333_3333_3333
  (n | (n << 1)) & 0x0555_5555_5555_5555
}

// Moves bit 2k to bit k, and drops the odd bits.
fn gather_bits(bits: u64) -> u64 {
  var n = bits & 0x5555_5555_5555_5555
  n = (n | (n >> 1)) & 0x3333_3333_3333_3333
  n = (n | (n >> 2)) & 0x0f0f_0f0f_0f0f_0f0f
  n = (n | (n >> 4)) & 0x00ff_00ff_00ff_00ff
  n = (n | (n >> 8)) & 0x0000_ffff_0000_ffff
  (n | (n >> 16)) & 0xffff_ffff
}
