// Covers a circle with no more cells than a budget allows.
//
// It starts with the faces that the circle touches, and keeps splitting the cell that has the most
// to gain, until a split would go over the budget. A split only drops children that are outside the
// circle. The budget has no say in the order of the splits, only in when they stop, so a covering
// for a smaller budget contains the one for a larger.

import ./cell { Cell, Level, max_level }
import ./circle { Circle, Overlaps }
import ./covering { Covering }
import ./ellipse { Depths }
import ./outline { Outline, Piece }

// A cell lies in one face, so a circle needs a cell for each face that it touches. `needed` is the
// smallest budget that will do, and is never more than 8.
pub data BudgetTooSmall { needed: Int }

pub BudgetTooSmall is Shown {
  fn text(self) -> Text {
    "the circle needs a budget of {@needed}, a cell for each face it touches"
  }
}

// Returns at most `budget` cells that together hold the whole circle. None is finer than
// `finest_level`.
pub simd fn cover(circle: Circle, budget: Int, finest_level: Level = max_level) -> Covering
    fails BudgetTooSmall {
  claim if succeeds { result.cells.size <= budget }
  claim if budget >= 8 { succeeds }
  claim if succeeds {
    every each in result.cells { each.level() <= finest_level }
  }

  claim terminates

  var search = Search { outline: Outline(circle), finest_level }
  search.settled.reserve(budget.clamp(0, 256))
  search.candidates.reserve(budget.clamp(0, 256))
  if search.outline.visit_enclosing_cell(finest_level) is some(start) {
    search.add(search.outline.piece(start))
  } else {
    search.add_faces()
  }

  if search.size() > budget { fail BudgetTooSmall { needed: search.size() } }

  spec var before = search
  while search.candidates.pop(gains_more) is some(best) {
    invariant identical(before, search)
    invariant search.size() <= budget and search.keeps_to(finest_level)
    decreases search.work_left()

    if best.children.touched.count_ones() > budget - search.size() {
      search.settled.push(best.cell.number)
      break
    }

    proof permutation_sum(
      search.candidates.items() + [best],
      before.candidates.items(),
      each => work_at(each.cell.level()),
    )
    prove search.work_left() + work_at(best.cell.level()) == before.work_left()
    search.split(best)
    prove search.work_left() < before.work_left()
    spec before = search
  }

  search.finish()
}

// Together, `settled` and `candidates` always cover the circle.
type Search {
  outline: Outline,
  finest_level: Level,
  settled: List<u64> = [],
  candidates: Heap<Candidate> = Heap(),
}

// A cell on the circle's edge, and how its children overlap the circle.
type Candidate { cell: Cell, depths: Depths, children: Overlaps, rank: u16 }

fn gains_more(a: Candidate, b: Candidate) -> Bool { a.rank > b.rank }

fn Search.size(self) -> Int { @settled.size + @candidates.size }

// No cell is finer than `finest`, and each candidate can still be split.
spec fn Search.keeps_to(self, finest: Int) -> Bool {
  @finest_level == finest
    and (every number in @settled {
      Cell.from_number(number) is some(each) and each.level() <= finest
    })
    and every each in @candidates.items() { each.cell.level() < finest }
}

// A split lowers this, since a cell counts for more than its four children together.
spec fn Search.work_left(self) -> Int {
  claim result >= 0

  @candidates.items().sum(each => work_at(each.cell.level()))
}

spec fn work_at(level: Int) -> Int {
  decreases max_level - level
  claim result > 0

  if level >= max_level { 1 } else { 4 * work_at(level + 1) + 1 }
}

simd fn Search.add_faces(edit self) {
  proved require @keeps_to(@finest_level)
  claim @keeps_to(old @finest_level)
  claim @size() <= (old self).size() + 8

  for face, overlap in @outline.visit_faces() {
    invariant @size() <= (old self).size() + face and @keeps_to(old @finest_level)

    match overlap {
      :outside => {}
      :partly => @add(@outline.piece(Cell.from_face(face)))
      :inside => @settled.push(Cell.from_face(face).number)
    }
  }
}

inline fn Search.split(edit self, parent: Candidate) {
  proved require @keeps_to(@finest_level) and parent.cell.level() < @finest_level
  claim @keeps_to(old @finest_level)
  claim @work_left() < (old self).work_left() + work_at(parent.cell.level())
  claim @size() <= (old self).size() + parent.children.touched.count_ones()

  Candidate { cell, depths, children, .. } = parent
  piece = Piece { cell, level: cell.level(), depths, children }
  grandchildren = @outline.grandchildren(piece)
  var inside: u8 = children.touched & ~children.partly
  while inside != 0 {
    invariant @size() + inside.count_ones() + children.partly.count_ones()
      <= (old self).size() + children.touched.count_ones()
    invariant @keeps_to(old @finest_level)

    @settled.push(cell.child(inside.trailing_zeros()).number)
    inside &= inside - 1
  }

  var partly: u8 = children.partly
  while partly != 0 {
    invariant @size() + partly.count_ones() <= (old self).size() + children.touched.count_ones()
    invariant @keeps_to(old @finest_level) and partly < 16
    invariant @work_left()
      <= (old self).work_left() + (4 - partly.count_ones()) * work_at(piece.level + 1)

    @add(piece.child(partly.trailing_zeros(), grandchildren))
    partly &= partly - 1
  }
}

// Adds at most one cell, which holds all of the circle that's in `start`.
inline fn Search.add(edit self, start: Piece) {
  proved require @keeps_to(@finest_level) and start.level == start.cell.level() <= @finest_level
  claim @keeps_to(old @finest_level)
  claim @work_left() <= (old self).work_left() + work_at(start.level)
  claim @size() <= (old self).size() + 1

  var piece = start
  while piece.level < @finest_level {
    invariant piece.level == piece.cell.level() <= @finest_level
    invariant work_at(piece.level) <= work_at(start.level)

    children = @outline.children(piece)
    touched = children.touched.count_ones()
    if touched > 1 {
      rank = ranks[piece.level][touched - 2][children.partly.count_ones()]
      @candidates.push(
        Candidate { cell: piece.cell, depths: piece.depths, children, rank },
        gains_more,
      )
      return
    }

    if touched == 0 { return }

    // Shrinking to the only child that's touched costs nothing, so it doesn't wait for its turn.
    piece = piece.child(children.touched.trailing_zeros(), @outline.grandchildren(piece))
    if children.partly == 0 { break }
  }

  @settled.push(piece.cell.number)
}

// The gain is the area that a split drops, for each cell that it adds. A child that's partly in the
// circle counts a little, since a later split can drop some of it. That weight was found by trial.
fn gain(level: Int, touched: Int, partly: Int) -> F64 {
  area = F64((2 << (2 * (max_level - level))) - 2)
  area * (F64(4 - touched) + 0.1 * F64(partly)) / F64(touched - 1)
}

// How many gains are smaller than a candidate's, by its level, its 2 to 4 children that are
// touched, and its 0 to 4 that are partly in the circle.
const ranks = rank_gains()

fn rank_gains() -> [[[u16; 5]; 3]; max_level] {
  gains = List.filled_by(max_level * 15, i => gain(i / 15, i / 5 % 3 + 2, i % 5))
  in_order = gains.sorted()
  var all = [[[u16(0); 5]; 3]; max_level]
  for i, each in gains {
    all[i / 15][i / 5 % 3][i % 5] = u16(in_order.partition_point(other => other < each))
  }

  all
}

fn Search.finish(take self) -> Covering {
  proved require @keeps_to(@finest_level)
  claim result.cells.size <= (old self).size()
  claim every each in result.cells { each.level() <= old @finest_level }

  var numbers = take @settled
  for left in @candidates.unordered() { numbers.push(left.cell.number) }
  spec given = numbers
  tidy = Covering.from_numbers(numbers)
  proof covering.tidying_makes_nothing_finer(given, tidy, old @finest_level)
  tidy
}
