// What stays true as a search goes on, and why.

part of cover

// The leaf would be in the covering if the search stopped now.
spec fn Search.has(self, leaf: Cell) -> Bool {
  covering.reaches(@settled, leaf) or any each in @candidates.items() { each.cell.contains(leaf) }
}

// No cell is finer than `finest`, and each candidate can still be split.
spec fn Search.keeps_to(self, finest: Int) -> Bool {
  @finest_level == finest
    and (every number in @settled {
      Cell.from_number(number) is some(each) and each.level() <= finest
    })
    and every each in @candidates.items() { each.cell.level() < finest }
}

// The leaf is in a settled cell, or in a candidate, unless it's yet to be ruled out there.
spec fn Search.keeps(self, leaf: Cell) -> Bool {
  covering.reaches(@settled, leaf)
    or any each in @candidates.items() { wants(@region.geometry(), each.piece(), leaf) }
}

spec fn wants(region: Region, piece: Piece, leaf: Cell) -> Bool {
  piece.cell.contains(leaf) and not region.rules_out(piece, leaf)
}

// A split lowers this, since a cell counts for more than its four children together.
spec fn Search.work_left(self) -> Int {
  claim result >= 0

  @candidates.items().sum(each => work_at(each.cell.level()))
}

spec fn work_at(level: Int) -> Int {
  decreases max_level - level
  claim result > 0

  if level >= max_level { 1 } else { 4 * work_at(level + 1) + 1 }
}

// Why a search loses no leaf that the geometry doesn't rule out.

proof fn a_wanted_leaf_is_in_a_touched_child(region: Region, piece: Piece, children: Overlaps) {
  require piece.level == piece.cell.level() < max_level and region.verdict(piece) == children
  claim every leaf: Cell {
    if wants(region, piece, leaf) {
      has_digit(children.touched, laws.digit_toward(piece.cell, leaf))
    }
  }
}

proof fn a_wanted_leaf_goes_to_its_child(
  region: Region,
  piece: Piece,
  children: Overlaps,
  digit: Int,
  child: Piece,
) {
  require piece.level == piece.cell.level() < max_level and region.verdict(piece) == children
  require 0 <= digit < 4 and identical(piece.child(digit, region.grandchildren(piece)), child)
  require piece.cell.children() is some(all) and child.cell == all[digit]
  claim every leaf: Cell {
    if leaf.is_leaf()
        and wants(region, piece, leaf)
        and laws.digit_toward(piece.cell, leaf) == digit {
      child.cell.contains(leaf)
        and if has_digit(children.partly, digit) { wants(region, child, leaf) }
    }
  }

  laws.a_leaf_is_in_one_child(piece.cell, digit)
}

proof fn keeping_a_verdict_changes_nothing(region: Region, piece: Piece, candidate: Candidate) {
  require region.verdict(piece) == candidate.children and piece.level == piece.cell.level()
  require candidate.cell == piece.cell and identical(candidate.depths, piece.depths)
  claim every leaf: Cell {
    wants(region, candidate.piece(), leaf) == wants(region, piece, leaf)
  }
}

proof fn the_cap_changes_no_piece(region: Region, cell: Cell) {
  claim identical(region.geometry().piece(cell), region.piece(cell))
}

proof fn the_cap_changes_no_grandchildren(region: Region, piece: Piece) {
  claim identical(region.geometry().grandchildren(piece), region.grandchildren(piece))
}

proof fn lowest_digit(digits: u8) {
  require 0 < digits < 16
  claim digits.trailing_zeros() < 4 and has_digit(digits, digits.trailing_zeros())
  claim every other in 0..4 {
    has_digit(digits & (digits - 1), other)
      == (has_digit(digits, other) and other != digits.trailing_zeros())
  }
}

// The cells that a search starts with, whatever its budget.
pub spec fn least_budget(region: Region, finest_level: Level) -> Int {
  first_search(region, finest_level)?.size() else 0
}

// Why a tighter budget is only coarser: every budget makes the same splits, until it stops.

// Says whether a search still has the leaf when it reaches a split that it has no room for.
pub spec fn is_left_in(region: Region, budget: Int, finest_level: Level, leaf: Cell) -> Bool {
  first_search(region, finest_level) is some(search) and search.ends_up_with(budget, leaf)
}

spec fn Search.ends_up_with(self, budget: Int, leaf: Cell) -> Bool {
  decreases @work_left()

  if not (@keeps_to(@finest_level) and @can_split(budget)) { return @has(leaf) }
  @after_split() is some(next) and next.ends_up_with(budget, leaf)
}

// These two are optional so that a proof needn't show that they return. Neither knows the budget.
fn first_search(region: Region, finest_level: Level) -> Search? { Search(region, finest_level) }

fn Search.after_split(self) -> Search? {
  proved require @keeps_to(@finest_level) and @candidates.size > 0

  var next = self
  next.split_best()
  next
}

pub proof fn stopping_sooner_loses_nothing(
  region: Region,
  tighter: Int,
  budget: Int,
  finest_level: Level,
) {
  require tighter <= budget
  claim every leaf: Cell {
    if leaf.is_leaf() and is_left_in(region, budget, finest_level, leaf) {
      is_left_in(region, tighter, finest_level, leaf)
    }
  } by {
    if first_search(region, finest_level) is some(search) {
      splits_only_shrink(search, tighter, budget, leaf)
    }
  }
}

proof fn splits_only_shrink(search: Search, tighter: Int, budget: Int, leaf: Cell) {
  require tighter <= budget and leaf.is_leaf() and search.ends_up_with(budget, leaf)
  decreases search.work_left()
  claim search.has(leaf) and search.ends_up_with(tighter, leaf)

  if search.keeps_to(search.finest_level)
      and search.can_split(budget)
      and search.after_split() is some(next) {
    splits_only_shrink(next, tighter, budget, leaf)
  }
}
