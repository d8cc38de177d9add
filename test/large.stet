// Checks the package at sizes that the other tests don't reach, as one of its users would see it.

import globecells { Cell, Circle, Covering, IndexedCovering, Point, cover }
import random

data Broken { rule: Text }

fn check(holds: Bool, rule: Str) {
  if not holds { fail Broken { rule } }
}

fn cover_with_a_million_cells(circle: Circle) {
  covering = cover(circle, 1_000_000)
  check(500_000 < covering.cells.size <= 1_000_000, "a large budget is used, and kept to")

  // A point that's left out would be just outside one of the covering's cells.
  for cell in covering.cells {
    for next in cell.neighbors() {
      if not covering.intersects(next) {
        check(not circle.contains(next.center()), "no center is left out")
        check(not next.corners().any(corner => circle.contains(corner)), "no corner is left out")
      }
    }
  }

  indexed = IndexedCovering(covering)
  for cell in covering.cells {
    next = Cell.at(cell.corners()[0])
    check(indexed.contains(cell), "the index has every cell")
    check(indexed.contains(next) == covering.contains(next), "the index agrees with the covering")
  }

  coarse = cover(circle, 1000)
  check(covering.cells.all(cell => coarse.contains(cell)), "a tighter budget is coarser")
}

fn merge_a_shuffled_globe() {
  faces = List.filled_by(8, face => Cell.from_face(face))
  var cells = copy faces
  for _ in 0..8 {
    cells = cells.flat_map(cell => copy (cell.children() else panic("not a leaf"))[..])
  }

  var rng = random.new(1)
  rng.shuffle(edit cells)
  check(Covering(cells).cells == faces, "half a million cells merge into the eight faces")
}

fn main() {
  cover_with_a_million_cells(Circle(Point(48.8566, 2.3522), 50_000.0))
  cover_with_a_million_cells(Circle(Point(-89.0, 180.0), 15_000_000.0))
  merge_a_shuffled_globe()
}
