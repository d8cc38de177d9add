// Finds the landmarks in a circle and in a zone, the way that a location service would. This is the
// README's first example, and a test keeps the two the same.

import globecells { Cell, Circle, Covering, Point, Zone, cover, cover_zone }

data Landmark { name: Text, point: Point, number: u64 }

fn landmark(name: Str, latitude: F64, longitude: F64) -> Landmark {
  point = Point(latitude, longitude)  // These are in degrees.
  Landmark { name, point, number: Cell.at(point).number }
}

// Makes one range scan for each cell. `landmarks` is sorted by number, like a database's index.
fn scan(landmarks: [Landmark], covering: Covering) -> List<Landmark> {
  var found = List<Landmark>()
  for cell in covering.cells {
    start = landmarks.partition_point(each => each.number < cell.range_first())
    end = landmarks.partition_point(each => each.number <= cell.range_last())
    found.extend(landmarks[start..end])
  }

  found
}

fn main() {
  landmarks = [
    landmark("Big Ben", 51.5007, -0.1246),
    landmark("Cutty Sark", 51.4829, -0.0096),
    landmark("Eiffel Tower", 48.8584, 2.2945),
    landmark("Sydney Opera House", -33.8568, 151.2153),
    landmark("Thames Barrier", 51.4977, 0.0367),
    landmark("Tower Bridge", 51.5055, -0.0754),
  ].sorted_by(each => each.number)

  observatory = Point(51.4769, -0.0005)
  cell = Cell.at(observatory, 10)
  Console.print("The Royal Observatory is in cell {cell}, whose number is {cell.number}.")
  Console.print("Its neighbors are {cell.neighbors()}.")

  // A covering is larger than its circle or zone, so what a scan finds still has to be tested.
  Console.print("Within 7 km of it:")
  circle = Circle(observatory, 7000.0)
  for near in scan(landmarks, cover(circle, 8)) {
    if circle.contains(near.point) {
      Console.print("  {near.name}, {observatory.distance_to(near.point).to_fixed(0)} m")
    }
  }

  Console.print("In central London:")
  corners = [Point(51.49, -0.15), Point(51.49, -0.06), Point(51.53, -0.06), Point(51.53, -0.15)]
  zone = Zone([corners])
  for near in scan(landmarks, cover_zone(zone, 8)) {
    if zone.contains(near.point) { Console.print("  {near.name}") }
  }
}
