// Ways to make cells, points and circles for tests, and a plain model of where the cells are.

import math { pi }
import random
import ./cell { Cell, Face, Level }
import ./circle { Circle }
import ./covering { Covering }
import ./point { Point, earth_radius }
import ./vector { Vector }

// The cell with this face and these digits, as in "5/0132". It follows the format one digit at a
// time, and uses none of the package's bit tricks.
pub fn named(name: Str) -> Cell {
  var number = u64(name[0] - '0'), used = 3
  for digit in name.bytes[2..] {
    number = number * 4 + u64(digit - '0')
    used += 2
  }

  Cell.from_number((number * 2 + 1) << (63 - used)) else panic("{name} isn't a cell")
}

// A cell's name, in a form that tests can generate.
pub data Path { face: Face, digits: [Digit; 30], level: Level }
pub type Digit = Int where 0 <= it < 4

pub fn Path.name(self) -> Text {
  "{@face}/" + @digits[..@level].map(digit => "{digit}").join("")
}

pub fn Path.cell(self) -> Cell { named(@name()) }

pub fn all_cells(level: Level) -> List<Cell> {
  var names = List.filled_by(8, face => "{face}/")
  for _ in 0..level {
    names = names.flat_map(name => List.filled_by(4, digit => "{name}{digit}"))
  }

  names.map(name => named(name))
}

// All that a covering leaves out, as the largest cells that it doesn't touch. Unlike a sample of
// points, these can't miss a sliver.
pub fn cells_left_out(covering: Covering) -> List<Cell> {
  var left_out = List<Cell>(), waiting = all_cells(0)
  while waiting.pop() is some(next) {
    if not covering.intersects(next) {
      left_out.push(next)
    } else if not covering.contains(next) {
      waiting.extend(next.children() else panic("a leaf is either in or out"))
    }
  }

  left_out
}

// A point, in a form that tests can generate. It's often on a seam or a pole, or a hair from one.
pub data Place { latitude: Angle, longitude: Angle, is_east: Bool }
pub data Angle { eighths: Eighths, offset: i32, fineness: Fineness }
pub type Eighths = Int where -2 <= it <= 2
pub type Fineness = Int where 0 <= it <= 16

fn Angle.degrees(self) -> F64 {
  offset = F64(@offset) / F64(1 << 31) * 45.0 / F64(10.pow(@fineness))
  degrees = 45.0 * F64(@eighths)
  if (degrees + offset).abs() <= 90.0 { degrees + offset } else { degrees - offset }
}

pub fn Place.point(self) -> Point {
  Point(@latitude.degrees(), @longitude.degrees() + if @is_east { 90.0 } else { -90.0 })
}

// A circle, in a form that tests can generate. Its radius is often a hair from none of the globe,
// half of it or all of it.
pub data Disk { center: Place, radius: Angle }

pub fn Disk.circle(self) -> Circle {
  Circle(@center.point(), (@radius.degrees() + 90.0) / 180.0 * pi * earth_radius)
}

// A point that's as likely to be in one place as in another.
pub fn any_point(edit rng: random.Rng) -> Point {
  Point((2.0 * rng.float() - 1.0).asin().to_degrees(), 360.0 * rng.float())
}

// A circle whose radius is from a millimeter to more than the globe, and as likely to be of one
// order of magnitude as of another.
pub fn any_circle(edit rng: random.Rng) -> Circle {
  Circle(any_point(edit rng), 10.0.pow(10.5 * rng.float() - 3.0))
}

// The point that's `angle` radians from `center`, on a bearing from some fixed direction.
pub fn point_from(center: Point, angle: F64, bearing: F64) -> Point {
  up = center.direction()
  side = up.cross(
    if up.z.abs() < 0.5 {
      Vector { x: 0.0, y: 0.0, z: 1.0 }
    } else {
      Vector { x: 1.0, y: 0.0, z: 0.0 }
    }
  )
  across = side.times(1.0 / side.length())
  heading = across.times(bearing.cos()).plus(up.cross(across).times(bearing.sin()))
  Point.toward(up.times(angle.cos()).plus(heading.times(angle.sin())))
}

// A cell's corners on the octahedron, found by halving its face's sides once for each digit.
pub fn plain_corners(cell: Cell) -> [Vector; 3] {
  name = "{cell}"
  face = Int(name[0] - '0')
  var a = Vector { x: if face % 2 == 0 { 1.0 } else { -1.0 }, y: 0.0, z: 0.0 }
  var b = Vector { x: 0.0, y: if face / 2 % 2 == 0 { 1.0 } else { -1.0 }, z: 0.0 }
  var c = Vector { x: 0.0, y: 0.0, z: if face < 4 { 1.0 } else { -1.0 } }
  for digit in name.bytes[2..] {
    (ab, bc, ca) = (a.plus(b).times(0.5), b.plus(c).times(0.5), c.plus(a).times(0.5))
    (a, b, c) = match digit {
      '0' => (bc, ca, ab)
      '1' => (a, ab, ca)
      '2' => (ab, b, bc)
      else => (ca, bc, c)
    }
  }

  [a, b, c]
}

// The angle from a unit vector to the nearest point of a cell, which is 0 if it's inside.
pub fn angle_to_cell(from: Vector, cell: Cell) -> F64 {
  corners = plain_corners(cell)
  var nearest = F64.infinity(), is_inside = true
  for i in 0..3 {
    (a, b, opposite) = (corners[i], corners[(i + 1) % 3], corners[(i + 2) % 3])
    nearest = min(nearest, from.angle_to(a))

    // Subtracting first is exact, and keeps the digits of a short side.
    across = a.cross(b.minus(a))
    normal = across.times(1.0 / across.length())
    height = from.dot(normal)
    if height * opposite.dot(normal) < 0.0 { is_inside = false }

    // At a right angle to a short side, rounding can make its farthest point look like its nearest.
    is_near_half = from.dot(a.plus(b)) > 0.0
    if is_near_half and normal.cross(a).dot(from) > 0.0 and b.cross(normal).dot(from) > 0.0 {
      nearest = min(nearest, height.abs().atan2(normal.cross(from).length()))
    }
  }

  if is_inside { 0.0 } else { nearest }
}

// Halves the way from a value that passes a test to one that doesn't, until they're next to each
// other. An estimate is likeliest to be wrong there, and a random value never comes so near.
pub fn turning_point(passing: F64, failing: F64, passes: fn(F64) -> Bool) -> (F64, F64) {
  var near = passing, far = failing
  loop {
    middle = (near + far) / 2.0
    if middle == near or middle == far { return (near, far) }
    if passes(middle) { near = middle } else { far = middle }
  }
}
