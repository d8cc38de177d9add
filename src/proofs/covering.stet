// Why looking at a covering's cells tells what its leaves would.

part of covering

// A cell that was held in several pieces would have four siblings among them, and they'd be merged.
internal proof fn a_whole_cell_is_in_one_piece(cells: [Cell], cell: Cell) {
  require is_in_order(cells) and has_no_four_siblings(cells)
  decreases 30 - cell.level()
  claim holds_all_of(cells, cell) == holds(cells, cell)

  if holds(cells, cell) {
    prove every ours in cells {
      if ours.contains(cell) {
        ours.range_first() <= cell.range_first() and cell.range_last() <= ours.range_last()
      }
    }
  } else if holds_all_of(cells, cell) and cell.children() is some([a, b, c, d]) {
    laws.children_divide_their_parent(cell)
    laws.a_child_knows_its_parent(cell, 0)
    laws.a_child_knows_its_parent(cell, 1)
    laws.a_child_knows_its_parent(cell, 2)
    laws.a_child_knows_its_parent(cell, 3)
    a_whole_cell_is_in_one_piece(cells, a)
    a_whole_cell_is_in_one_piece(cells, b)
    a_whole_cell_is_in_one_piece(cells, c)
    a_whole_cell_is_in_one_piece(cells, d)
    some_child_is_missing(cells, cell)
  }
}

proof fn some_child_is_missing(cells: [Cell], parent: Cell) {
  require is_in_order(cells) and has_no_four_siblings(cells) and not holds(cells, parent)
  claim if parent.children() is some([a, b, c, d]) {
    not (holds(cells, a) and holds(cells, b) and holds(cells, c) and holds(cells, d))
  }

  if parent.children() is some([a, b, c, d])
      and cells.find_where(ours => ours.contains(a)) is some(i)
      and cells.find_where(ours => ours.contains(b)) is some(j)
      and cells.find_where(ours => ours.contains(c)) is some(k)
      and cells.find_where(ours => ours.contains(d)) is some(l) {
    laws.what_holds_a_child_and_more_holds_its_parent(parent, 0, cells[i])
    laws.what_holds_a_child_and_more_holds_its_parent(parent, 1, cells[j])
    laws.what_holds_a_child_and_more_holds_its_parent(parent, 2, cells[k])
    laws.what_holds_a_child_and_more_holds_its_parent(parent, 3, cells[l])
    prove cells[i] == a and cells[j] == b and cells[k] == c and cells[l] == d
    laws.children_divide_their_parent(parent)
    laws.a_child_knows_its_parent(parent, 3)
    nothing_fits_between(cells, i, j)
    nothing_fits_between(cells, j, k)
    nothing_fits_between(cells, k, l)
  }
}

proof fn nothing_fits_between(cells: [Cell], i: Int, j: Int) {
  require is_in_order(cells) and 0 <= i < cells.size and 0 <= j < cells.size
  require cells[i].range_last() + 2 == cells[j].range_first()
  claim j == i + 1
}

proof fn intersecting_is_sharing_a_leaf(cells: [Cell], cell: Cell) {
  claim holds_some_of(cells, cell) == any ours in cells { ours.intersects(cell) }

  if cells.first_where(ours => ours.intersects(cell)) is some(ours) {
    (outer, inner) = if ours.contains(cell) { (ours, cell) } else { (cell, ours) }
    laws.ranges_are_nested(outer, inner)
    leaf = laws.first_leaf(inner)
    prove leaf.is_leaf() and cell.contains(leaf) and holds(cells, leaf)
  }
}

// Tidying never splits a cell.
internal proof fn tidying_makes_nothing_finer(numbers: [u64], tidy: Covering, finest: Int) {
  require every leaf: Cell {
    if leaf.is_leaf() { holds(tidy.cells, leaf) == reaches(numbers, leaf) }
  }

  require every number in numbers {
    Cell.from_number(number) is some(cell) and cell.level() <= finest
  }

  claim every cell in tidy.cells { cell.level() <= finest } by {
    leaf = laws.first_leaf(cell)
    prove holds(tidy.cells, leaf)
    if numbers.first_where(n => Cell.from_number(n) is some(it) and it.contains(leaf))
          is some(number)
        and Cell.from_number(number) is some(given) {
      prove holds_all_of(tidy.cells, given)
      a_whole_cell_is_in_one_piece(tidy.cells, given)
      if tidy.cells.first_where(ours => ours.contains(given)) is some(ours) {
        laws.ranges_are_nested(ours, given)
        prove ours == cell
        laws.a_descendant_is_finer(given, cell)
      }
    }
  }
}

// A region has just one Covering.
pub proof fn coverings_with_the_same_leaves_are_equal(a: Covering, b: Covering) {
  require every leaf: Cell {
    if leaf.is_leaf() { holds(a.cells, leaf) == holds(b.cells, leaf) }
  }

  claim a == b

  prove every cell in a.cells { b.cells.has(cell) } by { is_in_both(a, b, cell) }
  prove every cell in b.cells { a.cells.has(cell) } by { is_in_both(b, a, cell) }

  order_settles_the_rest(a.cells, b.cells, max(a.cells.size, b.cells.size))
}

proof fn is_in_both(a: Covering, b: Covering, cell: Cell) {
  require every leaf: Cell {
    if leaf.is_leaf() { holds(a.cells, leaf) == holds(b.cells, leaf) }
  }

  require a.cells.has(cell)
  claim b.cells.has(cell)

  a_whole_cell_is_in_one_piece(b.cells, cell)
  if b.cells.first_where(theirs => theirs.contains(cell)) is some(theirs) {
    a_whole_cell_is_in_one_piece(a.cells, theirs)
    prove holds(a.cells, theirs)
    if a.cells.first_where(ours => ours.contains(theirs)) is some(ours) {
      laws.ranges_are_nested(ours, theirs)
      laws.ranges_are_nested(theirs, cell)
      prove ours == cell
      prove theirs == cell
    }
  }
}

proof fn order_settles_the_rest(a: [Cell], b: [Cell], count: Int) {
  require is_in_order(a) and is_in_order(b) and count >= 0
  require (every cell in a { b.has(cell) }) and every cell in b { a.has(cell) }
  decreases count
  claim min(count, a.size) == min(count, b.size)
  claim every i in 0..min(count, a.size) { a[i] == b[i] }

  if count > 0 {
    at = count - 1
    order_settles_the_rest(a, b, at)
  }
}
