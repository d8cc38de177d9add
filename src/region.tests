import math { pi }
import random
import ./helpers { Disk, Place, angle_to_cell, any_circle, any_point, point_from, turning_point }
import ./point { Point, earth_radius }

const largest_angle = 0.9995 * ellipse.max_angle

fn by_cap(circle: Circle, parent: Cell) -> Overlaps {
  circle.cap().mirrored(parent.face()).child_overlaps(parent.triangle())
}

// Walks from each face that the circle's edge is on down to a leaf, by random steps along the edge.
// Returns how many of the answers came from an ellipse.
fn expect_the_caps_answers(circle: Circle, edit rng: random.Rng) -> Int {
  var region = of_circle(circle), answered = 0
  for face, overlap in region.visit_faces() {
    if overlap != :partly { continue }

    var piece = region.piece(Cell.from_face(face))
    while piece.level < max_level {
      children = region.children(piece)
      expect children == by_cap(circle, piece.cell)
      answered += Int(piece.children is not none)

      digits = [0, 1, 2, 3].filter(digit => ((children.partly >> digit) & 1) == 1)
      piece = piece.child(rng.choice(digits) else break, region.grandchildren(piece))
    }
  }

  answered
}

test "an ellipse's answers are the Cap's, all the way down" (disk: Disk, seed: u32) {
  var rng = random.new(seed)
  largest = Circle(disk.center.point(), largest_angle * earth_radius)
  for circle in [disk.circle(), any_circle(edit rng), largest] {
    _ = expect_the_caps_answers(circle, edit rng)
  }
}

// A face's corner is the nearest that it comes to its plane's horizon.
test "the largest ellipse gives the Cap's answers where it only just takes in a face's corner" (
  seed: u32,
) {
  var rng = random.new(seed)
  away = largest_angle * (1.0 - 0.1 * rng.float().powi(4))
  center = point_from(Point(0.0, 0.0), away, pi / 4.0 + pi / 2.0 * F64(rng.below(4)))
  _ = expect_the_caps_answers(Circle(center, largest_angle * earth_radius), edit rng)
}

test "an ellipse answers for most cells, until they're far smaller than it is" {
  var rng = random.new(1), answered = 0
  for _ in 0..20 {
    answered += expect_the_caps_answers(Circle(any_point(edit rng), 5000.0), edit rng)
  }

  expect answered > 20 * 20
}

test "a circle that only just reaches or misses a cell gets the Cap's answer" (
  place: Place,
  level: Level,
  seed: u32,
) {
  var rng = random.new(seed)
  center = place.point()
  child = Cell.at(center, level).neighbor(:x).neighbor(:y).neighbor(:z)
  parent = child.parent() else return
  nearest = angle_to_cell(center.direction(), child)
  farthest = pi - angle_to_cell(center.direction().times(-1.0), child)
  for angle in [nearest, farthest] {
    for digits in 3..=14 {
      circle =
        Circle(center, angle * earth_radius * (1.0 + (rng.float() - 0.5) / F64(10.pow(digits))))
      var region = of_circle(circle)
      if region.visit_faces()[parent.face()] == :partly {
        expect region.children(region.piece(parent)) == by_cap(circle, parent)
      }
    }
  }
}

// The center is from a few nanometers to a cell's width away from one of that cell's corners.
fn center_near(edit rng: random.Rng, cell: Cell) -> Point {
  width = min(1.0 / F64(1 << cell.level()), 0.1)
  angle = width * (1e-15 / width).pow(rng.float() * rng.float())
  point_from(cell.corners()[rng.below(3)], angle, 2.0 * pi * rng.float())
}

// Finds the radii at which the Cap changes its mind about some cell's children, and tries those.
test "an ellipse gives up well before the Cap's answer changes" (place: Place, seed: u32) {
  var rng = random.new(seed)
  for around in [place.point(), any_point(edit rng), any_point(edit rng)] {
    parent = Cell.at(around, min(rng.between(2, 40), max_level - 1))
    center = center_near(edit rng, parent.child(rng.below(4)))
    largest = min(8.0 / F64(1 << parent.level()), largest_angle) * earth_radius
    var radius = 0.0
    while by_cap(Circle(center, radius), parent) != by_cap(Circle(center, largest), parent) {
      before = by_cap(Circle(center, radius), parent)
      (_, radius) = turning_point(radius, largest, r => by_cap(Circle(center, r), parent) == before)

      leeway = 2e-13 * earth_radius + 1e-5 * radius
      for tried in [max(radius - leeway, 0.0), radius, radius + leeway] {
        var region = of_circle(Circle(center, tried))
        if region.visit_faces()[parent.face()] == :partly {
          expect region.piece(parent).children is none
        }
      }

      radius = min(radius + leeway, largest)
    }
  }
}

test "a cell stops enclosing a circle well before the Cap says so" (place: Place, seed: u32) {
  var rng = random.new(seed)
  for around in [place.point(), any_point(edit rng), any_point(edit rng)] {
    center = center_near(edit rng, Cell.at(around, min(rng.between(0, 40), max_level)))
    cell = Cell.at(center, min(rng.between(3, 40), max_level))
    (radius, _) = turning_point(0.0, earth_radius, r => stays_in(Circle(center, r), cell))

    var region = of_circle(Circle(center, max(radius * (1.0 - 1e-5) - 2e-13 * earth_radius, 0.0)))
    if region.visit_enclosing_cell(max_level) is some(enclosing) {
      expect enclosing.level() < cell.level()
    }
  }
}

fn stays_in(circle: Circle, cell: Cell) -> Bool {
  cell.neighbors().all(next => {
    circle.cap().mirrored(next.face()).overlap(next.triangle()) == :outside
  })
}

test "the enclosing cell is the only one of its level that the circle touches" (
  disk: Disk,
  seed: u32,
) {
  var rng = random.new(seed)
  for circle in [disk.circle(), any_circle(edit rng)] {
    var region = of_circle(circle)
    var enclosing = region.visit_enclosing_cell(max_level) else continue
    while enclosing.parent() is some(parent) {
      children = by_cap(circle, parent)
      expect children.touched.count_ones() == 1 and children.partly == children.touched
      expect parent.child(children.touched.trailing_zeros()) == enclosing
      enclosing = parent
    }

    expect region.visit_faces().count(overlap => overlap != :outside) == 1
  }
}
