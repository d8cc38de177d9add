// Finds the landmarks near a place, the way that a location service would: it keeps them sorted by
// cell, and turns a circle into a few range scans.

import globecells { Cell, Circle, Point, cover }

data Landmark { name: Text, point: Point, cell: Cell }

fn landmark(name: Str, latitude: F64, longitude: F64) -> Landmark {
  point = Point(latitude, longitude)
  Landmark { name, point, cell: Cell.at(point) }
}

// `landmarks` is sorted by cell, as a database's index would be.
fn landmarks_in(circle: Circle, landmarks: [Landmark]) -> List<Landmark> {
  var found = List<Landmark>()
  for cell in cover(circle, 8).cells {
    start = landmarks.partition_point(each => each.cell.number < cell.range_first())
    end = landmarks.partition_point(each => each.cell.number <= cell.range_last())

    // A covering is larger than its circle, so what it finds still has to be measured.
    found.append(landmarks[start..end].filter(each => circle.contains(each.point)))
  }

  found
}

fn main() {
  landmarks = [
    landmark("Big Ben", 51.5007, -0.1246),
    landmark("Cutty Sark", 51.4829, -0.0096),
    landmark("Eiffel Tower", 48.8584, 2.2945),
    landmark("Sydney Opera House", -33.8568, 151.2153),
    landmark("Thames Barrier", 51.4977, 0.0367),
    landmark("Tower Bridge", 51.5055, -0.0754),
  ].sorted_by(each => each.cell.number)

  // Greenwich is on a seam, so this circle is on two faces.
  observatory = Point(51.4769, -0.0005)
  cell = Cell.at(observatory, 10)
  Console.print("The Royal Observatory is in cell {cell}, whose number is {cell.number}.")
  Console.print("Its neighbors are {cell.neighbors()}.")

  Console.print("Within 7 km of it:")
  for near in landmarks_in(Circle(observatory, 7000.0), landmarks) {
    Console.print("  {near.name}, {observatory.distance_to(near.point).to_fixed(0)} m")
  }
}
