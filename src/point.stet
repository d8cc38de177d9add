// Places on the globe.

import ./vector { Vector }

// The Earth's mean radius, in meters. The globe is taken to be a sphere.
pub const earth_radius = 6_371_008.8

// A latitude and a longitude, in degrees.
pub type Point { pub readonly latitude: F64, pub readonly longitude: F64 }
  where -90.0 <= latitude <= 90.0 and -180.0 <= longitude <= 180.0

pub Point is Equal

pub type InvalidPoint = latitude(F64) | longitude(F64)

pub InvalidPoint is Shown {
  fn text(self) -> Text {
    match self {
      :latitude(degrees) => "the latitude {degrees} isn't between -90 and 90"
      :longitude(degrees) => "the longitude {degrees} isn't a finite number"
    }
  }
}

// A longitude past 180 either way goes on around the globe, so 350 is the same as -10.
pub fn Point.new(latitude: F64, longitude: F64) -> Point fails InvalidPoint {
  if not (latitude.abs() <= 90.0) { fail :latitude(latitude) }
  if longitude.abs() <= 180.0 { return Point { latitude, longitude } }
  if not longitude.is_finite() { fail :longitude(longitude) }

  east = longitude.floor_mod(360.0)
  Point { latitude, longitude: if east > 180.0 { east - 360.0 } else { east } }
}

// Unlike `==`, this knows that a pole is one place at every longitude, and that 180 is -180.
internal fn Point.is_same_place(self, other: Point) -> Bool {
  @latitude == other.latitude
    and (@longitude == other.longitude
      or @latitude.abs() == 90.0
      or @longitude.abs() == 180.0 and other.longitude.abs() == 180.0)
}

// The point that a vector of any length points at.
internal fn Point.toward(direction: Vector) -> Point {
  Point {
    latitude: direction.z.atan2(direction.x.hypot(direction.y)).to_degrees(),
    longitude: direction.y.atan2(direction.x).to_degrees(),
  }
}

// A unit vector. The angles are folded while they're still in degrees, so that a point on a seam
// gets an exact 0. That gives a pole one direction at every longitude, and 180 the same as -180.
internal fn Point.direction(self) -> Vector {
  east = @longitude.abs()
  [cos_latitude, sin_latitude, cos_longitude, sin_longitude] = sines([
    90.0 - @latitude.abs(),
    @latitude,
    90.0 - east,
    min(east, 180.0 - east).copysign(@longitude),
  ])
  Vector { x: cos_latitude * cos_longitude, y: cos_latitude * sin_longitude, z: sin_latitude }
}

// The Taylor series of sin(x) / x, from x^20 down. Up to a right angle, the next term is below
// 1e-18.
const sine_series = [
  1.0 / 51_090_942_171_709_440_000.0,
  -1.0 / 121_645_100_408_832_000.0,
  1.0 / 355_687_428_096_000.0,
  -1.0 / 1_307_674_368_000.0,
  1.0 / 6_227_020_800.0,
  -1.0 / 39_916_800.0,
  1.0 / 362_880.0,
  -1.0 / 5040.0,
  1.0 / 120.0,
  -1.0 / 6.0,
]

// The sines of four angles from -90 to 90 degrees. Unlike `sin`, this has no branches, and works
// on all four at once.
inline fn sines(degrees: [F64; 4]) -> [F64; 4] {
  var x = [0.0; 4], sum = [0.0; 4]
  for k in 0..4 { x[k] = degrees[k].to_radians() }
  for i in 0..10 {
    for k in 0..4 { sum[k] = (sum[k] + sine_series[i]) * (x[k] * x[k]) }
  }

  for k in 0..4 { x[k] += x[k] * sum[k] }
  x
}

// The shortest distance over the surface, in meters.
pub fn Point.distance_to(self, other: Point) -> F64 {
  @direction().angle_to(other.direction()) * earth_radius
}
