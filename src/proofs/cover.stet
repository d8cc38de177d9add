// Why a search loses no leaf that the geometry doesn't rule out.

part of cover

proof fn a_wanted_leaf_is_in_a_touched_child(shape: Shape, piece: Piece, children: Overlaps) {
  require piece.level == piece.cell.level() < max_level and shape.verdict(piece) == children
  claim every leaf: Cell {
    if wants(shape, piece, leaf) {
      has_digit(children.touched, laws.digit_toward(piece.cell, leaf))
    }
  }
}

proof fn a_wanted_leaf_goes_to_its_child(
  shape: Shape,
  piece: Piece,
  children: Overlaps,
  digit: Int,
  child: Piece,
) {
  require piece.level == piece.cell.level() < max_level and shape.verdict(piece) == children
  require 0 <= digit < 4 and identical(piece.child(digit, shape.grandchildren(piece)), child)
  require piece.cell.children() is some(all) and child.cell == all[digit]
  claim every leaf: Cell {
    if leaf.is_leaf()
        and wants(shape, piece, leaf)
        and laws.digit_toward(piece.cell, leaf) == digit {
      child.cell.contains(leaf)
        and if has_digit(children.partly, digit) { wants(shape, child, leaf) }
    }
  }

  laws.a_leaf_is_in_one_child(piece.cell, digit)
}

proof fn keeping_a_verdict_changes_nothing(shape: Shape, piece: Piece, candidate: Candidate) {
  require shape.verdict(piece) == candidate.children and piece.level == piece.cell.level()
  require candidate.cell == piece.cell and identical(candidate.depths, piece.depths)
  claim every leaf: Cell {
    wants(shape, candidate.piece(), leaf) == wants(shape, piece, leaf)
  }
}

proof fn lowest_digit(digits: u8) {
  require 0 < digits < 16
  claim digits.trailing_zeros() < 4 and has_digit(digits, digits.trailing_zeros())
  claim every other in 0..4 {
    has_digit(digits & (digits - 1), other)
      == (has_digit(digits, other) and other != digits.trailing_zeros())
  }
}
