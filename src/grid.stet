// Where the cells are. Each face is a flat triangle of the octahedron |x| + |y| + |z| = 1. It's
// divided evenly, and seen from the middle of the globe, so a cell's sides are great circles.
//
// The other faces are mirror images of face 0, where x + y + z = 1 and none of them is negative.

import ./vector { Vector }

// A cell, mirrored onto face 0. Its sides are the lines x = sides.x, y = sides.y and z = sides.z.
// `size` is 1 / 2^level, and is negative if the cell is turned the other way from its face. These
// are all short binary fractions, so nothing here is rounded.
pub data Triangle { sides: Vector, size: F64 }

// The x, y and z corners. They lie on the octahedron, so they aren't unit vectors.
pub fn Triangle.corners(self) -> [Vector; 3] {
  [
    Vector { ..@sides, x: @sides.x + @size },
    Vector { ..@sides, y: @sides.y + @size },
    Vector { ..@sides, z: @sides.z + @size },
  ]
}

// The children, in order of digit.
pub inline fn Triangle.children(self) -> [Triangle; 4] {
  half = @size * 0.5
  middle = Vector { x: @sides.x + half, y: @sides.y + half, z: @sides.z + half }
  [
    Triangle { sides: middle, size: -half },
    Triangle { sides: Vector { ..@sides, x: middle.x }, size: half },
    Triangle { sides: Vector { ..@sides, y: middle.y }, size: half },
    Triangle { sides: Vector { ..@sides, z: middle.z }, size: half },
  ]
}

// The area on a sphere of radius 1, by the formula of Van Oosterom and Strackee.
pub fn Triangle.area(self) -> F64 {
  [a, b, c] = @corners()
  (p, q, r) = (a.length(), b.length(), c.length())

  // Working out the corners' determinant would lose all its digits in a small cell.
  determinant = @size * @size
  2.0 * determinant.atan2(p * q * r + a.dot(b) * r + b.dot(c) * p + c.dot(a) * q)
}

pub fn face_toward(direction: Vector) -> u64 {
  u64(direction.x < 0.0) | (u64(direction.y < 0.0) << 1) | (u64(direction.z < 0.0) << 2)
}

// The reflection that swaps `face` with face 0.
pub fn mirrored(v: Vector, face: Int) -> Vector {
  Vector {
    x: if (face & 1) == 0 { v.x } else { -v.x },
    y: if (face & 2) == 0 { v.y } else { -v.y },
    z: if (face & 4) == 0 { v.z } else { -v.z },
  }
}

// Cut a face into 2^level strips along each of its sides. A cell is where three strips cross, and
// going down a level adds a bit to each strip's number. Those x, y and z bits are 000, 100, 010 or
// 001 for digits 0 to 3, or their complements if the parent is turned. Either way, the digit's low
// bit is x ^ z and its high bit is y ^ z, so all the levels can be converted at once.

const position_bits = 52
const last_position = (1 << position_bits) - 1

// The 30 digits of the leaf that a unit vector points at.
pub fn leaf_digits(direction: Vector) -> u64 {
  (x, y, z) = (direction.x.abs(), direction.y.abs(), direction.z.abs())

  // Rounding each coordinate by itself could give three strips that don't cross. Cutting one length
  // in two places gives parts whose sum is exact, and then they always do.
  first_cut = position(x / (x + y + z))
  second_cut = position((x + y) / (x + y + z))
  x_strip = first_cut >> (position_bits - 30)
  y_strip = (second_cut - first_cut) >> (position_bits - 30)
  z_strip = (last_position - second_cut) >> (position_bits - 30)
  spread_bits(x_strip ^ z_strip) | (spread_bits(y_strip ^ z_strip) << 1)
}

fn position(fraction: F64) -> u64 {
  scaled = (fraction * F64(last_position)).to_int(0, last_position)
  u64(scaled else panic("a part of a unit vector is between 0 and the whole"))
}

// The triangle whose path is the last `level` digits of `digits`.
pub fn Triangle.from_digits(digits: u64, level: Int) -> Triangle {
  require 0 <= level <= 30

  used = (u64(1) << level) - 1
  low = gather_bits(digits) & used
  high = gather_bits(digits >> 1) & used

  // Each middle child turns what's below it, so a level is turned after an odd number of them.
  var turned = ~(low | high) & used
  for step in 0..5 { turned ^= turned >> (1 << step) }

  // A turned triangle's sides are at the far edges of its strips.
  z_strip = (low & high) ^ (turned >> 1)
  far = turned & 1
  width = 1.0 / F64(Int(used) + 1)
  Triangle {
    sides: Vector {
      x: F64(Int((z_strip ^ low) + far)) * width,
      y: F64(Int((z_strip ^ high) + far)) * width,
      z: F64(Int(z_strip + far)) * width,
    },
    size: F64(1 - 2 * Int(far)) * width,
  }
}

// Moves bit k to bit 2k, for the low 30 bits.
fn spread_bits(bits: u64) -> u64 {
  var n = bits & 0x3fff_ffff
  n = (n | (n << 16)) & 0x0000_ffff_0000_ffff
  n = (n | (n << 8)) & 0x00ff_00ff_00ff_00ff
  n = (n | (n << 4)) & 0x0f0f_0f0f_0f0f_0f0f
  n = (n | (n << 2)) & 0x3333_3333_3333_3333
  (n | (n << 1)) & 0x0555_5555_5555_5555
}

// Moves bit 2k to bit k, and drops the odd bits.
fn gather_bits(bits: u64) -> u64 {
  var n = bits & 0x5555_5555_5555_5555
  n = (n | (n >> 1)) & 0x3333_3333_3333_3333
  n = (n | (n >> 2)) & 0x0f0f_0f0f_0f0f_0f0f
  n = (n | (n >> 4)) & 0x00ff_00ff_00ff_00ff
  n = (n | (n >> 8)) & 0x0000_ffff_0000_ffff
  (n | (n >> 16)) & 0xffff_ffff
}
