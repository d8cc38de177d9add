// Vectors from the middle of the globe. The x axis points at 0°N 0°E, y at 0°N 90°E, and z at the
// north pole.

pub data Vector { x: F64, y: F64, z: F64 }

pub fn Vector.plus(self, other: Vector) -> Vector {
  Vector { x: @x + other.x, y: @y + other.y, z: @z + other.z }
}

pub fn Vector.minus(self, other: Vector) -> Vector {
  Vector { x: @x - other.x, y: @y - other.y, z: @z - other.z }
}

pub fn Vector.times(self, factor: F64) -> Vector {
  Vector { x: @x * factor, y: @y * factor, z: @z * factor }
}

pub fn Vector.dot(self, other: Vector) -> F64 { @x * other.x + @y * other.y + @z * other.z }

pub fn Vector.cross(self, other: Vector) -> Vector {
  Vector {
    x: @y * other.z - @z * other.y,
    y: @z * other.x - @x * other.z,
    z: @x * other.y - @y * other.x,
  }
}

pub fn Vector.length(self) -> F64 { @dot(self).sqrt() }

// In radians. Unlike the arc cosine of a dot product, this stays accurate near 0 and near pi.
pub fn Vector.angle_to(self, other: Vector) -> F64 { @cross(other).length().atan2(@dot(other)) }
