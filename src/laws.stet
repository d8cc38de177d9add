// Rules about several calls. This file is only here for its proofs.

import ./cell { Cell }

// A cell's face and digits, with the marker and the zeros cut off.
spec fn path(cell: Cell, level: Int) -> u64 { cell.number >> (61 - 2 * level.clamp(0, 30)) }

// Ancestry by its definition: the descendant's path starts with the ancestor's.
spec fn descends_from(cell: Cell, ancestor: Cell) -> Bool {
  level = ancestor.level()
  cell.level() >= level and path(cell, level) == path(ancestor, level)
}

pub proof fn a_range_holds_just_the_descendants(cell: Cell, other: Cell) {
  claim (cell.range_first() <= other.number <= cell.range_last()) == descends_from(other, cell)
  claim cell.contains(other) == descends_from(other, cell)
}

pub proof fn children_divide_their_parent(cell: Cell) {
  claim if cell.children() is some([a, b, c, d]) {
    a.range_first() == cell.range_first()
      and a.range_last() + 2 == b.range_first()
      and b.range_last() + 2 == c.range_first()
      and c.range_last() + 2 == d.range_first()
      and d.range_last() == cell.range_last()
  }
  claim if cell.children() is some([a, b, c, d]) {
    a.parent() == cell and b.parent() == cell and c.parent() == cell and d.parent() == cell
  }
}
