import ./helpers { Path, all_cells, named }

// People store these numbers, so they can never change.
test "a number is the face, two bits for each level, and a marker" {
  expect Cell.from_face(0).number == 0x1000_0000_0000_0000
  expect Cell.from_face(7).number == 0xf000_0000_0000_0000
  expect named("5/0132").number == 0b101_00_01_11_10_1 << 52
  expect named("0/" + "0".repeat(30)).number == 1
  expect named("7/" + "3".repeat(30)).number == u64.max_value()
}

test "a number whose marker is missing or misplaced is refused" {
  number: u64 = each(0, 2, 8, 1 << 59, 1 << 61, 1 << 62, 1 << 63, 0xffff_ffff_ffff_fffe)
  expect Cell.from_number(number) is none
}

test "a cell knows its face, level and name" (path: Path) {
  cell = path.cell()
  expect cell.face() == path.face and cell.level() == path.level
  expect "{cell}" == path.name()
}

test "an ancestor has the first digits" (path: Path, level: Level) {
  expected: Cell? = if level <= path.level { Path { ..path, level }.cell() } else { none }
  expect path.cell().ancestor(level) == expected
}

test "a child has one more digit" (path: Path) {
  cell = path.cell()
  children = cell.children() else {
    expect path.level == max_level
    return
  }

  for digit, child in children {
    expect child == named("{path.name()}{digit}") and child.parent() == cell
  }
}

expect Cell.from_face(3).parent() is none

test "a cell contains those whose names start with its own" {
  cells = all_cells(0) + all_cells(1) + all_cells(2)
  names = cells.map(cell => "{cell}")
  for i, a in cells {
    for j, b in cells {
      expect a.contains(b) == names[j].starts_with(names[i])
      expect a.intersects(b) == (names[j].starts_with(names[i]) or names[i].starts_with(names[j]))
    }
  }
}

test "a range runs from the first leaf to the last" (path: Path) {
  rest = max_level - path.level
  expect path.cell().range_first() == named(path.name() + "0".repeat(rest)).number
  expect path.cell().range_last() == named(path.name() + "3".repeat(rest)).number
}

test "a neighbor is a sibling, a cousin, or the same cell of the next face" {
  expect named("0/0").neighbors() == [named("0/1"), named("0/2"), named("0/3")]
  expect named("0/012").neighbor(:z) == named("0/321")
  expect named("0/121").neighbor(:z) == named("4/121")
  expect named("5/").neighbors() == [named("4/"), named("7/"), named("1/")]
}

test "a step from a leaf can change every digit" {
  expect named("2/0" + "2".repeat(29)).neighbor(:x) == named("2/1" + "3".repeat(29))
  expect named("2/" + "3".repeat(30)).neighbor(:x) == named("3/" + "3".repeat(30))
}

// Crossing x and y sides in turn follows a row of triangles. The row on the equator has 2^level
// that point up and one fewer that point down, on each of four faces.
test "a walk along the equator goes once around the globe" {
  level = each(0..7)
  start = named("0/" + "1".repeat(level))
  var cell = start, seen = Set<Cell>()
  while not seen.has(cell) {
    seen.add(cell)
    cell = cell.neighbor(if seen.size % 2 == 0 { :x } else { :y })
  }

  expect cell == start and seen.size == 4 * (2 * (1 << level) - 1)
}
