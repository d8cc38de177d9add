import math { pi }
import random
import ./helpers { Disk, Place, angle_to_cell, any_circle, any_point }
import ./point { earth_radius }

fn by_cap(circle: Circle, parent: Cell) -> Overlaps {
  circle.cap().mirrored(parent.face()).child_overlaps(parent.triangle())
}

// Walks from each face that the circle's edge is on down to a leaf, by random steps along the edge.
// Returns how many of the answers came from an ellipse.
fn expect_the_caps_answers(circle: Circle, edit rng: random.Rng) -> Int {
  var outline = Outline(circle), answered = 0
  for face, overlap in outline.visit_faces() {
    if overlap != :partly { continue }

    var piece = outline.piece(Cell.from_face(face))
    while piece.level < max_level {
      children = outline.children(piece)
      expect children == by_cap(circle, piece.cell)
      answered += Int(piece.children is not none)

      digits = [0, 1, 2, 3].filter(digit => ((children.partly >> digit) & 1) == 1)
      piece = piece.child(rng.choice(digits) else break, outline.grandchildren(piece))
    }
  }

  answered
}

test "an ellipse's answers are the Cap's, all the way down" (disk: Disk, seed: u32) {
  var rng = random.new(seed)
  largest = Circle(disk.center.point(), 0.1999 * earth_radius)
  for circle in [disk.circle(), any_circle(edit rng), largest] {
    _ = expect_the_caps_answers(circle, edit rng)
  }
}

test "an ellipse answers for most cells, until they're far smaller than it is" {
  var rng = random.new(1), answered = 0
  for _ in 0..20 {
    answered += expect_the_caps_answers(Circle(any_point(edit rng), 5000.0), edit rng)
  }

  expect answered > 20 * 20
}

test "a circle that only just reaches or misses a cell gets the Cap's answer" (
  place: Place,
  level: Level,
  seed: u32,
) {
  var rng = random.new(seed)
  center = place.point()
  child = Cell.at(center, level).neighbor(:x).neighbor(:y).neighbor(:z)
  parent = child.parent() else return
  nearest = angle_to_cell(center.direction(), child)
  farthest = pi - angle_to_cell(center.direction().times(-1.0), child)
  for angle in [nearest, farthest] {
    for digits in 3..=14 {
      circle =
        Circle(center, angle * earth_radius * (1.0 + (rng.float() - 0.5) / F64(10.pow(digits))))
      var outline = Outline(circle)
      if outline.visit_faces()[parent.face()] == :partly {
        expect outline.children(outline.piece(parent)) == by_cap(circle, parent)
      }
    }
  }
}

test "the enclosing cell is the only one of its level that the circle touches" (
  disk: Disk,
  seed: u32,
) {
  var rng = random.new(seed)
  for circle in [disk.circle(), any_circle(edit rng)] {
    var outline = Outline(circle)
    var enclosing = outline.visit_enclosing_cell(max_level) else continue
    while enclosing.parent() is some(parent) {
      children = by_cap(circle, parent)
      expect children.touched.count_ones() == 1 and children.partly == children.touched
      expect parent.child(children.touched.trailing_zeros()) == enclosing
      enclosing = parent
    }

    expect outline.visit_faces().count(overlap => overlap != :outside) == 1
  }
}
