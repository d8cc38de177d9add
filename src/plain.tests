// The plain way to work out each answer that has a faster one. Tests compare the two.

import ./cell { Cell, Level }
import ./circle { Cap, Circle }
import ./grid
import ./overlap { Overlap }
import ./point { Point }

pub fn leaf_at(point: Point) -> Cell {
  direction = point.direction()
  number = (grid.face_toward(direction) << 61) | (grid.leaf_digits(direction) << 1) | 1
  Cell.from_number(number) else panic("an odd number is a leaf")
}

pub fn contains(circle: Circle, point: Point) -> Bool {
  circle.center.distance_to(point) <= circle.radius
}

// The cells of a covering, before they're sorted and merged. Returns none if the budget is too
// small. Many candidates have equal gains, so the answer depends on how the heap orders those.
pub fn cover(circle: Circle, budget: Int, finest_level: Level) -> List<Cell>? {
  var search = Search { cap: circle.cap(), finest_level }
  for face in 0..8 { search.add(Cell.from_face(face)) }
  if search.size() > budget { return none }

  while search.candidates.pop(gains_more) is some(best) {
    touched = search.touched_children(best.cell)
    if touched.size > budget - search.size() {
      search.settled.push(best.cell)
      break
    }

    for child in touched { search.add(child) }
  }

  search.settled + search.candidates.unordered().map(left => left.cell)
}

type Search {
  cap: Cap,
  finest_level: Level,
  settled: List<Cell> = [],
  candidates: Heap<Candidate> = Heap(),
}

type Candidate { cell: Cell, gain: F64 }

fn gains_more(a: Candidate, b: Candidate) -> Bool { a.gain > b.gain }

fn Search.size(self) -> Int { @settled.size + @candidates.size }

fn Search.overlap(self, cell: Cell) -> Overlap {
  @cap.mirrored(cell.face()).overlap(cell.triangle())
}

fn Search.touched_children(self, parent: Cell) -> List<Cell> {
  children = parent.children() else panic("a leaf is never split")
  children.filter(child => @overlap(child) != :outside)
}

fn Search.add(edit self, cell: Cell) {
  overlap = @overlap(cell)
  if overlap == :outside { return }
  if overlap == :inside or cell.level() >= @finest_level {
    @settled.push(cell)
    return
  }

  touched = @touched_children(cell)
  if touched.size <= 1 {
    for child in touched { @add(child) }
    return
  }

  partly = touched.count(child => @overlap(child) == :partly)
  area = F64(cell.range_last() - cell.range_first())
  gain = area * (F64(4 - touched.size) + 0.1 * F64(partly)) / F64(touched.size - 1)
  @candidates.push(Candidate { cell, gain }, gains_more)
}
