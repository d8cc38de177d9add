import ./helpers { Path }

test "a cell's area is the length of its range" (path: Path) {
  each = path.cell()
  expect area_at(each.level()) == F64(each.range_last() - each.range_first())
}

test "the table ranks splits in the order of their gains, ties included" {
  var splits = List<(F64, Rank)>()
  for level in 0..max_level {
    for touched in 2..=4 {
      for partly in 0..=touched {
        splits.push((gain(level, touched, partly), ranks[level][touched][partly]))
      }
    }
  }

  for a in splits { expect splits.all(b => (a.0 < b.0) == (a.1 < b.1)) }
}
