import random
import ./helpers { Path, all_cells, any_point, named }

fn covering_of(names: Str) -> Covering { Covering(names.words().map(name => named(name))) }

fn names_in(covering: Covering) -> Text { covering.cells.map(cell => "{cell}").join(" ") }

test "cells are sorted, and those inside others are dropped" {
  expect names_in(covering_of("7/3 0/13 0/1 0/10 7/3 4/")) == "0/1 4/ 7/3"
}

test "four siblings become their parent, as far up as that goes" {
  expect names_in(covering_of("2/0 2/1 2/2 2/30 2/31 2/32 2/33")) == "2/"
  expect names_in(covering_of("2/00 2/01 2/02 2/03 2/1 2/2 2/3 2/33")) == "2/"
}

test "four cells in a row that aren't siblings are kept" {
  names = each("0/01 0/02 0/03 0/10", "0/0 0/1 0/2 0/30", "0/ 1/ 2/ 3/")
  expect names_in(covering_of(names)) == names
}

test "an empty covering has nothing in it" (path: Path) {
  expect not Covering([]).contains(path.cell()) and not Covering([]).intersects(path.cell())
}

test "the eight faces have everything in them" (path: Path) {
  globe = Covering(all_cells(1))
  expect globe.cells == all_cells(0)
  expect globe.contains(path.cell()) and globe.contains_point(path.cell().center())
}

test "a covering's area counts each place once" {
  expect Covering([]).area() == 0.0
  expect (covering_of("0/ 0/12 5/ 5/").area() / (510_065_881e6 / 4.0)).is_near(1.0, 1e-9)
}

// The model of a region is the set of its smallest cells' names, three levels below some root.
fn smallest_in(name: Str, depth: Int) -> List<Text> {
  var names: List<Text> = [name]
  for _ in name.size..depth {
    names = names.flat_map(each => List.filled_by(4, n => "{each}{n}"))
  }

  names
}

test "a covering agrees with a plain set of small cells" (seed: u32, count: u8) {
  root = each("0/", "6/" + "0".repeat(27), "7/" + "3".repeat(27))
  depth = root.size + 3
  names = List.filled_by(4, level => smallest_in(root, root.size + level)).flat_map(row => row)

  var rng = random.new(seed)
  given = List.filled_by(Int(count) % 100, _ => names[rng.between(1, names.size - 1)])
  model = Set.of(given.flat_map(name => smallest_in(name, depth)))
  covering = Covering(given.map(name => named(name)))

  whole = names.filter(name => smallest_in(name, depth).all(small => model.has(small)))
  largest = whole.filter(name => not whole.has(name[..name.size - 1]))
  expect covering.cells == largest.map(name => named(name)).sorted()

  for name in names {
    is_touched = smallest_in(name, depth).any(small => model.has(small))
    expect covering.contains(named(name)) == whole.has(name)
    expect covering.intersects(named(name)) == is_touched
  }
}

test "sorting in bands gives the same covering" (paths: List<Path>) {
  cells = (paths + paths).map(path => path.cell())
  if cells.is_empty() { return }

  whole = Covering.from_numbers(cells.map(cell => cell.number))
  expect Covering(cells) == whole and from_bands(cells, band_ends(cells)) == whole
}

test "siblings merge, and descendants are dropped, across the ends of bands" {
  cells = all_cells(2) + [named("7/" + "3".repeat(30)), named("0/" + "0".repeat(30))]
  ends = [named("0/01").number, named("0/01").number, named("3/").number, u64.max_value()]
  expect from_bands(cells, ends).cells == all_cells(0)
}

test "a search of a long covering agrees with a look at every cell" (seed: u32, count: u8) {
  var rng = random.new(seed)
  given = List.filled_by(count, _ => Cell.at(any_point(edit rng), rng.between(3, 6)))
  covering = Covering(given)
  for _ in 0..20 {
    cell = Cell.at((rng.choice(given) else Cell.from_face(0)).corners()[0], rng.between(0, 8))
    expect covering.contains(cell) == covering.cells.any(ours => ours.contains(cell))
    expect covering.intersects(cell) == covering.cells.any(ours => ours.intersects(cell))
  }
}
