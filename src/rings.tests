// Ways to make rings for tests.

import ./point { Point }

// The corners are latitudes and longitudes.
pub fn ring(corners: [(F64, F64)]) -> List<Point> {
  corners.map(((latitude, longitude)) => Point(latitude, longitude))
}

pub fn box(south: F64, west: F64, north: F64, east: F64) -> List<Point> {
  ring([(south, west), (south, east), (north, east), (north, west)])
}
