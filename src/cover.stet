// Covers a circle or a zone with no more cells than a budget allows.
//
// It starts with the faces that the region touches, and keeps splitting the cell that ranking.stet
// puts first, until a split would go over the budget. A split only drops children that are outside
// the region. The budget has no say in the order of the splits, only in when they stop, so a
// covering for a smaller budget contains the one for a larger.

part proofs/cover

import ./cell { Cell, Level, max_level }
import ./covering { Covering }
import ./ellipse { Depths }
import ./grid
import ./laws
import ./overlap { Overlap, Overlaps }
import ./ranking { Rank }
import ./region { Piece, Region, has_digit, is_judged_outside }

// A cell lies in one face, so a region needs a cell for each face that it touches. `needed` is the
// smallest budget that will do, and is never more than 8.
pub data BudgetTooSmall { needed: Int }

pub BudgetTooSmall is Shown {
  fn text(self) -> Text {
    "the region needs a budget of {@needed}, a cell for each face it touches"
  }
}

// Returns at most `budget` cells that together hold the whole region. None is finer than
// `finest_level`. Its callers are `simd`, and inlining it saves them a copy of the region.
pub inline fn cover_region(region: Region, budget: Int, finest_level: Level = max_level) -> Covering
    fails BudgetTooSmall {
  claim if succeeds { result.cells.size <= budget }
  claim if budget >= 8 { succeeds }
  claim succeeds == (budget >= least_budget(region, finest_level))
  claim if fails BudgetTooSmall { needed } { needed == least_budget(region, finest_level) }
  claim if succeeds {
    every each in result.cells { each.level() <= finest_level }
  }

  claim if succeeds {
    every leaf: Cell {
      if leaf.is_leaf() {
        covering.holds(result.cells, leaf) or is_judged_outside(region, finest_level, leaf)
      }
    }
  }

  claim if succeeds {
    every leaf: Cell {
      if leaf.is_leaf() {
        covering.holds(result.cells, leaf) == is_left_in(region, budget, finest_level, leaf)
      }
    }
  }

  claim terminates
  claim never panics except [grid.position, grid.leaf_digits]

  var search = Search(region, finest_level)
  if search.size() > budget { fail BudgetTooSmall { needed: search.size() } }

  search.reserve(min(budget, 256))
  spec first = search
  prove identical(first_search(region, finest_level), first)
  while search.can_split(budget) {
    invariant search.size() <= budget and search.keeps_to(finest_level)
    invariant every leaf: Cell {
      if leaf.is_leaf() {
        search.keeps(leaf) or is_judged_outside(region, finest_level, leaf)
      }
    }

    invariant every leaf: Cell {
      search.ends_up_with(budget, leaf) == first.ends_up_with(budget, leaf)
    }

    decreases search.work_left()

    spec before = search
    search.split_best()
    prove identical(before.after_split(), search)
  }

  search.finish()
}

// Together, `settled` and `candidates` always cover the region.
type Search {
  region: Region,
  finest_level: Level,
  settled: List<u64> = [],
  candidates: Heap<Candidate> = Heap(),
}

// A cell on the region's edge, and how its children overlap the region.
type Candidate { cell: Cell, depths: Depths, children: Overlaps, rank: Rank }

inline fn Candidate.piece(self) -> Piece {
  Piece { cell: @cell, level: @cell.level(), depths: @depths, children: @children }
}

fn gains_more(a: Candidate, b: Candidate) -> Bool { a.rank > b.rank }

fn Search.size(self) -> Int { @settled.size + @candidates.size }

// The best candidate's children that are touched would take its place.
inline fn Search.can_split(self, budget: Int) -> Bool {
  @candidates.peek() is some(best) and @size() - 1 + best.children.touched.count_ones() <= budget
}

// A search that has a cell for each face that the region touches.
inline fn Search.new(region: Region, finest_level: Level) -> Search {
  claim result.size() <= 8 and result.keeps_to(finest_level)
  claim every leaf: Cell {
    if leaf.is_leaf() {
      result.keeps(leaf) or is_judged_outside(region, finest_level, leaf)
    }
  }

  var search = Search { region, finest_level }
  search.reserve(32)
  if search.region.visit_enclosing_cell(finest_level) is some(start) {
    proof the_cap_changes_no_piece(search.region, start)
    search.add(search.region.piece(start))
  } else {
    search.add_faces(search.region.visit_faces())
  }

  search
}

// Makes room for `count` cells of each kind in all.
inline fn Search.reserve(edit self, count: Int) {
  @settled.reserve(max(count - @settled.size, 0))
  @candidates.reserve(max(count - @candidates.size, 0))
}

simd fn Search.add_faces(edit self, overlaps: [Overlap; 8]) {
  proved require @keeps_to(@finest_level)
  claim @keeps_to(old @finest_level)
  claim identical(@region.geometry(), (old @region).geometry())
  claim @size() <= (old self).size() + 8
  claim every leaf: Cell {
    if leaf.is_leaf() {
      @keeps(leaf) or @region.geometry().rules_out_on_face(overlaps[leaf.face()], leaf)
    }
  }

  for face, overlap in overlaps {
    invariant @size() <= (old self).size() + face and @keeps_to(old @finest_level)
    invariant every leaf: Cell {
      if leaf.is_leaf() and leaf.face() < face {
        @keeps(leaf) or @region.geometry().rules_out_on_face(overlaps[leaf.face()], leaf)
      }
    }

    proof laws.a_face_holds_its_cells(face)
    proof the_cap_changes_no_piece(@region, Cell.from_face(face))
    match overlap {
      :outside => {}
      :partly => @add(@region.piece(Cell.from_face(face)))
      :inside => @settled.push(Cell.from_face(face).number)
    }
  }
}

inline fn Search.split_best(edit self) {
  proved require @keeps_to(@finest_level) and @candidates.size > 0
  claim @keeps_to(old @finest_level) and @work_left() < (old self).work_left()
  claim @size() < (old self).size() + (old @candidates).items()[0].children.touched.count_ones()
  claim every leaf: Cell {
    if leaf.is_leaf() and (old self).keeps(leaf) { @keeps(leaf) }
  }

  claim every leaf: Cell {
    if leaf.is_leaf() and @has(leaf) { (old self).has(leaf) }
  }

  best = @candidates.pop(gains_more) else panic("there's a candidate")
  @split(best)
}

inline fn Search.split(edit self, parent: Candidate) {
  proved require @keeps_to(@finest_level) and parent.cell.level() < @finest_level
  claim @keeps_to(old @finest_level)
  claim identical(@region.geometry(), (old @region).geometry())
  claim @work_left() < (old self).work_left() + work_at(parent.cell.level())
  claim every leaf: Cell {
    if leaf.is_leaf()
        and ((old self).keeps(leaf) or wants(@region.geometry(), parent.piece(), leaf)) {
      @keeps(leaf)
    }
  }

  claim every leaf: Cell {
    if leaf.is_leaf() and @has(leaf) { (old self).has(leaf) or parent.cell.contains(leaf) }
  }

  claim @size() <= (old self).size() + parent.children.touched.count_ones()

  Candidate { cell, children, .. } = parent
  piece = parent.piece()
  grandchildren = @region.grandchildren(piece)
  proof the_cap_changes_no_grandchildren(@region, piece)
  proof a_wanted_leaf_is_in_a_touched_child(@region.geometry(), piece, children)
  var inside: u8 = children.touched & ~children.partly
  while inside != 0 {
    invariant @size() + inside.count_ones() + children.partly.count_ones()
      <= (old self).size() + children.touched.count_ones()

    invariant every leaf: Cell {
      if leaf.is_leaf()
          and ((old self).keeps(leaf)
            or cell.contains(leaf)
              and has_digit(
                children.touched & ~children.partly & ~inside,
                laws.digit_toward(cell, leaf),
              )) {
        @keeps(leaf)
      }
    }

    proof laws.a_leaf_is_in_one_child(cell, inside.trailing_zeros())
    @settled.push(cell.child(inside.trailing_zeros()).number)
    inside &= inside - 1
  }

  var partly: u8 = children.partly
  while partly != 0 {
    invariant identical(@region.geometry(), (old @region).geometry())
    invariant @size() + partly.count_ones() <= (old self).size() + children.touched.count_ones()
    invariant @keeps_to(old @finest_level) and partly < 16 and (partly & ~children.partly) == 0
    invariant @work_left()
      <= (old self).work_left() + (4 - partly.count_ones()) * work_at(piece.level + 1)

    invariant every leaf: Cell {
      if leaf.is_leaf()
          and ((old self).keeps(leaf)
            or wants(@region.geometry(), piece, leaf)
              and not has_digit(partly, laws.digit_toward(cell, leaf))) {
        @keeps(leaf)
      }
    }

    digit = partly.trailing_zeros()
    proof laws.a_leaf_is_in_one_child(cell, digit)
    child = piece.child(digit, grandchildren)
    proof a_wanted_leaf_goes_to_its_child(@region.geometry(), piece, children, digit, child)
    proof lowest_digit(partly)
    @add(child)
    partly &= partly - 1
  }
}

// Adds at most one cell, which holds all of the region that's in `start`.
inline fn Search.add(edit self, start: Piece) {
  proved require @keeps_to(@finest_level) and start.level == start.cell.level() <= @finest_level
  claim @keeps_to(old @finest_level)
  claim identical(@region.geometry(), (old @region).geometry())
  claim @work_left() <= (old self).work_left() + work_at(start.level)
  claim every leaf: Cell {
    if leaf.is_leaf() and ((old self).keeps(leaf) or wants(@region.geometry(), start, leaf)) {
      @keeps(leaf)
    }
  }

  claim every leaf: Cell {
    if leaf.is_leaf() and @has(leaf) { (old self).has(leaf) or start.cell.contains(leaf) }
  }

  claim @size() <= (old self).size() + 1

  var piece = start
  while piece.level < @finest_level {
    invariant identical(@region.geometry(), (old @region).geometry())
    invariant piece.level == piece.cell.level() <= @finest_level
    invariant work_at(piece.level) <= work_at(start.level)
    invariant every leaf: Cell {
      if leaf.is_leaf() and piece.cell.contains(leaf) { start.cell.contains(leaf) }
    }

    invariant every leaf: Cell {
      if leaf.is_leaf() and wants(@region.geometry(), start, leaf) {
        wants(@region.geometry(), piece, leaf)
      }
    }

    children = @region.children(piece)
    proof a_wanted_leaf_is_in_a_touched_child(@region.geometry(), piece, children)
    touched = children.touched.count_ones()
    if touched > 1 {
      rank = ranking.rank_split(@region, piece, children, @finest_level)
      candidate = Candidate { cell: piece.cell, depths: piece.depths, children, rank }
      proof keeping_a_verdict_changes_nothing(@region.geometry(), piece, candidate)
      spec before = @candidates.items()
      @candidates.push(candidate, gains_more)
      proof permutation_has_same_items(@candidates.items(), before + [candidate])
      return
    }

    if touched == 0 { return }

    // Shrinking to the only child that's touched costs nothing, so it doesn't wait for its turn.
    digit = children.touched.trailing_zeros()
    proof laws.a_leaf_is_in_one_child(piece.cell, digit)
    child = piece.child(digit, @region.grandchildren(piece))
    proof a_wanted_leaf_goes_to_its_child(@region.geometry(), piece, children, digit, child)
    prove every other in 0..4 { has_digit(children.touched, other) == (other == digit) }
    prove children.partly == 0 or has_digit(children.partly, digit)
    piece = child
    if children.partly == 0 { break }
  }

  @settled.push(piece.cell.number)
}

fn Search.finish(take self) -> Covering {
  proved require @keeps_to(@finest_level)
  claim result.cells.size <= (old self).size()
  claim every each in result.cells { each.level() <= old @finest_level }
  claim every leaf: Cell {
    if leaf.is_leaf() { covering.holds(result.cells, leaf) == (old self).has(leaf) }
  }

  var numbers = take @settled
  for left in @candidates.unordered() { numbers.push(left.cell.number) }
  spec given = numbers
  tidy = Covering.from_numbers(numbers)
  proof covering.tidying_makes_nothing_finer(given, tidy, old @finest_level)
  tidy
}
