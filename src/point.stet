// Places on the globe.

import ./vector { Vector }

// The Earth's mean radius, in meters. The globe is taken to be a sphere.
pub const earth_radius = 6_371_008.8

// A latitude and a longitude, in degrees.
pub type Point { pub readonly latitude: F64, pub readonly longitude: F64 }
  where -90.0 <= latitude <= 90.0 and -180.0 <= longitude <= 180.0

pub Point is Equal

pub type InvalidPoint = latitude(F64) | longitude(F64)

pub InvalidPoint is Shown {
  fn text(self) -> Text {
    match self {
      :latitude(degrees) => "the latitude {degrees} isn't between -90 and 90"
      :longitude(degrees) => "the longitude {degrees} isn't a finite number"
    }
  }
}

// A longitude past 180 either way goes on around the globe, so 350 is the same as -10.
pub fn Point.new(latitude: F64, longitude: F64) -> Point fails InvalidPoint {
  if not (latitude.abs() <= 90.0) { fail :latitude(latitude) }
  if longitude.abs() <= 180.0 { return Point { latitude, longitude } }
  if not longitude.is_finite() { fail :longitude(longitude) }

  east = longitude.floor_mod(360.0)
  Point { latitude, longitude: if east > 180.0 { east - 360.0 } else { east } }
}

// The point that a vector of any length points at.
internal fn Point.toward(direction: Vector) -> Point {
  Point {
    latitude: direction.z.atan2(direction.x.hypot(direction.y)).to_degrees(),
    longitude: direction.y.atan2(direction.x).to_degrees(),
  }
}

// A unit vector. The angles are folded while they're still in degrees, so that a point on a seam
// gets an exact 0. That gives a pole one direction at every longitude, and 180 the same as -180.
internal fn Point.direction(self) -> Vector {
  east = @longitude.abs()
  from_axis = sine(90.0 - @latitude.abs())
  Vector {
    x: from_axis * sine(90.0 - east),
    y: from_axis * sine(min(east, 180.0 - east).copysign(@longitude)),
    z: sine(@latitude),
  }
}

fn sine(degrees: F64) -> F64 { degrees.to_radians().sin() }

// The shortest distance over the surface, in meters.
pub fn Point.distance_to(self, other: Point) -> F64 {
  @direction().angle_to(other.direction()) * earth_radius
}
