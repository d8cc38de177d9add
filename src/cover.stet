// Covers a circle with no more cells than a budget allows.
//
// It starts with the faces that the circle touches, and keeps splitting the cell that has the most
// to gain, until a split would go over the budget. A split only drops children that are outside the
// circle. The budget has no say in the order of the splits, only in when they stop, so a covering
// for a smaller budget contains the one for a larger.

import ./cell { Cell, Level }
import ./circle { Cap, Circle, Overlap }
import ./covering { Covering }

// A cell lies in one face, so a circle needs a cell for each face that it touches. `needed` is the
// smallest budget that will do, and is never more than 8.
pub data BudgetTooSmall { needed: Int }

pub BudgetTooSmall is Shown {
  fn text(self) -> Text {
    "the circle needs a budget of {@needed}, a cell for each face it touches"
  }
}

// Returns at most `budget` cells that together hold the whole circle. None is finer than
// `finest_level`.
pub fn cover(circle: Circle, budget: Int, finest_level: Level = cell.max_level) -> Covering
    fails BudgetTooSmall {
  claim if succeeds { result.cells.size <= budget }
  claim if budget >= 8 { succeeds }

  cap = circle.cap()
  var search = Search { caps: [cap; 8], finest_level }
  for face in 0..8 {
    invariant search.size() <= face

    search.caps[face] = cap.mirrored(face)
    whole = Cell.from_face(face)
    search.add(whole, search.caps[face].overlap(whole.triangle()))
  }

  if search.size() > budget { fail BudgetTooSmall { needed: search.size() } }

  while search.candidates.pop(gains_more) is some(best) {
    invariant search.size() <= budget

    if best.touched() > budget - search.size() {
      search.settled.push(best.cell)
      break
    }

    search.split(best)
  }

  search.finish()
}

// Together, `settled` and `candidates` always cover the circle.
type Search {
  caps: [Cap; 8],
  finest_level: Level,
  settled: List<Cell> = [],
  candidates: Heap<Candidate> = Heap(),
}

// A cell on the circle's edge, and how each of its children overlaps the circle.
type Candidate { cell: Cell, children: [Overlap; 4], gain: F64 }

fn Candidate.touched(self) -> Int { @children.count(each => each != :outside) }

fn gains_more(a: Candidate, b: Candidate) -> Bool { a.gain > b.gain }

fn Search.size(self) -> Int { @settled.size + @candidates.size }

fn Search.split(edit self, parent: Candidate) {
  claim @size() <= (old self).size() + parent.touched()

  children = parent.cell.children() else panic("a leaf is never a candidate")
  for digit, child in children { @add(child, parent.children[digit]) }
}

// Adds at most one cell, which holds all of the circle that's in `start`.
fn Search.add(edit self, start: Cell, overlap: Overlap) {
  claim @size() <= (old self).size() + Int(overlap != :outside)

  var current = start, current_overlap = overlap
  while current_overlap == :partly and current.level() < @finest_level {
    children = current.children() else panic("only a leaf has no children")
    overlaps = @caps[current.face()].child_overlaps(current.triangle())
    touched = overlaps.count(each => each != :outside)
    if touched > 1 {
      @candidates.push(candidate(current, overlaps), gains_more)
      return
    }

    // Shrinking to the only child that's touched costs nothing, so it doesn't wait for its turn.
    digit = overlaps.find_where(each => each != :outside) else return
    (current, current_overlap) = (children[digit], overlaps[digit])
  }

  if current_overlap != :outside { @settled.push(current) }
}

// The gain is the area that a split drops, for each cell that it adds. A child that's partly in the
// circle counts a little, since a later split can drop some of it. That weight was found by trial.
fn candidate(parent: Cell, children: [Overlap; 4]) -> Candidate {
  outside = children.count(each => each == :outside)
  partly = children.count(each => each == :partly)
  cost = 3 - outside
  area = F64(parent.range_last() - parent.range_first())
  Candidate { cell: parent, children, gain: area * (F64(outside) + 0.1 * F64(partly)) / F64(cost) }
}

fn Search.finish(take self) -> Covering {
  claim result.cells.size <= (old self).size()

  var cells = take @settled
  cells.append(@candidates.unordered().map(left => left.cell))
  Covering(cells)
}
