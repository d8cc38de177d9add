import random
import ./circle { Circle }
import /globecells { cover }
import ./helpers { Disk, Path, all_cells, any_circle, any_point, named }

fn leaf(number: u64) -> Cell {
  Cell.from_number(number) else panic("an odd number is a leaf")
}

// Tries the leaves at both ends of each cell and just past them, and some of their ancestors.
fn expect_the_coverings_answers(covering: Covering, edit rng: random.Rng) {
  indexed = IndexedCovering(covering)
  expect indexed.covering == covering
  for cell in covering.cells {
    expect indexed.contains(cell)
    (first, last) = (cell.range_first(), cell.range_last())
    for number in [first -% 2, first, last, last +% 2, rng.next() | 1] {
      level = (cell.level() + rng.between(-4, 2)).clamp(0, max_level)
      for each in [leaf(number), leaf(number).ancestor(level) else cell] {
        expect indexed.contains(each) == covering.contains(each)
      }
    }
  }
}

test "an index of a circle's covering gives its answers" (disk: Disk, budget: u8, seed: u32) {
  var rng = random.new(seed)
  expect_the_coverings_answers(cover(disk.circle(), 8 + budget % 32), edit rng)
  expect_the_coverings_answers(cover(any_circle(edit rng), 8 + Int(budget)), edit rng)
}

test "an index of any cells, large and small, gives their covering's answers" (
  paths: List<Path>,
  seed: u32,
) {
  var rng = random.new(seed)
  expect_the_coverings_answers(Covering(paths.map(path => path.cell())), edit rng)
}

test "an index of many circles gives their covering's answers" {
  var rng = random.new(1), cells = List<Cell>()
  for _ in 0..30 {
    cells.extend(cover(Circle(any_point(edit rng), 2000.0), 100).cells)
  }

  expect_the_coverings_answers(Covering(cells), edit rng)
}

test "an index of nothing has nothing in it, and one of the globe has everything" (path: Path) {
  expect not IndexedCovering(Covering([])).contains(path.cell())
  globe = IndexedCovering(Covering(all_cells(0)))
  expect globe.contains(path.cell()) and globe.contains_point(path.cell().center())
}

test "a cell that spans many blocks is in each of them" {
  covering = Covering([named("0/0"), named("0/1000"), named("7/" + "3".repeat(30))])
  indexed = IndexedCovering(covering)
  expect block_level(covering.cells) == 2
  expect all_cells(4).all(cell => indexed.contains(cell) == covering.contains(cell))
}

test "an index stays small, however its cells differ in size" (paths: List<Path>) {
  covering = Covering(paths.map(path => path.cell()))
  indexed = IndexedCovering(covering)
  blocks = indexed.entries.count(entry => (entry.whole | entry.partly) != 0)
  expect blocks <= 16 + covering.cells.size / cells_per_block
  expect indexed.entries.size <= 2 * blocks + 1
  expect indexed.starts.size <= covering.cells.size + 1
}
