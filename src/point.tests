import math { pi }

test "a latitude past a pole is refused" {
  expect Point(each(90.000001, -91.0, F64.nan(), F64.infinity()), 0.0) fails :latitude(_)
}

test "a longitude that isn't finite is refused" {
  expect Point(0.0, each(F64.nan(), F64.infinity(), -F64.infinity())) fails :longitude(_)
}

test "a longitude goes on around the globe" {
  expect Point(1.0, 350.0) == Point(1.0, -10.0)
  expect Point(1.0, -190.0) == Point(1.0, 170.0)
  expect Point(1.0, 720.5) == Point(1.0, 0.5)
}

test "a point is made from just the valid pairs of floats" (latitude: F64, longitude: F64) {
  is_valid = -90.0 <= latitude <= 90.0 and longitude.is_finite()
  point = Point(latitude, longitude) catch _ {
    expect not is_valid
    return
  }

  expect is_valid and point.direction().length().is_near(1.0, 1e-15)
}

test "a place with several names has one direction" {
  expect Point(12.0, 180.0).direction() == Point(12.0, -180.0).direction()
  pole = each(90.0, -90.0)
  expect Point(pole, each(-180.0, -77.0, 33.0, 90.0)).direction() == Point(pole, 0.0).direction()
}

test "a direction agrees with the textbook's formula, and leads back to its point" {
  for row in -90..=90 by 3 {
    for column in -180..=180 by 7 {
      point = Point(F64(row), F64(column))
      (north, east) = (point.latitude.to_radians(), point.longitude.to_radians())
      plain = Vector { x: north.cos() * east.cos(), y: north.cos() * east.sin(), z: north.sin() }
      expect point.direction().angle_to(plain) < 1e-15
      expect Point.toward(plain).direction().angle_to(plain) < 2e-15
    }
  }
}

test "distances are right from a millimeter to half the globe" {
  degree = earth_radius * pi / 180.0
  origin = Point(0.0, 0.0)
  expect (origin.distance_to(Point(1e-8, 0.0)) - degree * 1e-8).abs() < 1e-8
  expect (origin.distance_to(Point(0.0, 180.0)) - degree * 180.0).abs() < 1e-8
  expect (Point(0.0, 179.5).distance_to(Point(0.0, -179.5)) - degree).abs() < 1e-8

  london_to_paris = Point(51.5074, -0.1278).distance_to(Point(48.8566, 2.3522))
  expect (london_to_paris - 343_560.0).abs() < 10.0
}
