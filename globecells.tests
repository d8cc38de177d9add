// These use the package as a caller does, through the names that it exports.

import ./src/helpers { Disk, all_cells, named }

test "`cover` passes on its circle, budget and finest level" (
  disk: Disk,
  extra: u8,
  finest: Level,
) {
  budget = 8 + Int(extra) % 50
  covering = cover(disk.circle(), budget, finest)
  expect covering == cover.cover_region(region.of_circle(disk.circle()), budget, finest)
  expect covering.cells.all(each => each.level() <= finest)
}

test "a point's covering is its cell at the finest level, which is a leaf unless it's given" {
  tower = Point(48.8584, 2.2945)
  finest = each(0..=max_level)
  expect cover(Circle(tower, 0.0), 100, finest).cells == [Cell.at(tower, finest)]
  expect cover(Circle(tower, 0.0), 100).cells == [Cell.at(tower, 30)]
}

test "a refusal says what budget is needed" {
  expect cover(Circle(Point(-90.0, 0.0), 1.0), 3) fails BudgetTooSmall { needed: 4 }
}

test "a covering of one cell has its points, and none of its siblings' or neighbors'" {
  level = each(0..=max_level)
  only = Cell.at(Point(48.8584, 2.2945), level)
  covering = Covering([only])
  indexed = IndexedCovering(covering)
  siblings = only.parent()?.children() else [only; 4]
  for other in siblings[..] + only.neighbors()[..] {
    expect covering.contains_point(other.center()) == (other == only)
    expect indexed.contains_point(other.center()) == (other == only)
  }
}

test "a covering of all but one leaf has every point but that leaf's" {
  hole = named("5/" + "0123".repeat(7) + "21")
  var rest = all_cells(0).filter(face => not face.contains(hole)), next = hole
  while next.parent() is some(parent) {
    rest.extend((parent.children() else panic("a parent has children")).filter(it => it != next))
    next = parent
  }

  covering = Covering(rest)
  indexed = IndexedCovering(covering)
  expect not covering.contains_point(hole.center()) and not indexed.contains_point(hole.center())
  for piece in rest {
    expect covering.contains_point(piece.center()) and indexed.contains_point(piece.center())
  }
}

test "the README's zone with a hole" {
  park = Zone([
    [Point(48.0, 2.0), Point(48.0, 3.0), Point(49.0, 3.0), Point(49.0, 2.0)],
    [Point(48.2, 2.2), Point(48.2, 2.8), Point(48.8, 2.8), Point(48.8, 2.2)],
  ])

  covering = cover_zone(park, 100)
  expect park.contains(Point(48.1, 2.5)) and covering.contains_point(Point(48.1, 2.5))
  expect not park.contains(Point(48.5, 2.5)) and not covering.contains_point(Point(48.5, 2.5))
}

test "a zone's refusal names its ring" {
  expect "{InvalidZone.too_few_places(1)}" == "ring 1 has fewer than three different places"
  expect "{InvalidZone.corner_too_far(0)}"
    == "ring 0 has a corner that's over 9,000 km from its first"
}

test "a zone's refusal says when the tolerance is at fault" {
  corners = [Point(48.0, 2.0), Point(48.0, 3.0), Point(49.0, 3.0)]
  expect Zone([corners], tolerance: -1.0) fails :tolerance(_)
  expect "{InvalidZone.tolerance(-1.0)}"
    == "a tolerance has to be from 0 to 1,000 meters, and -1 isn't"
}

test "the README's zone with a tolerance" {
  corners = [Point(48.0, 2.0), Point(48.0, 3.0), Point(49.0, 3.0), Point(49.0, 2.0)]
  parking = Zone([corners], tolerance: 25.0)
  expect parking.contains(Point(48.5, 1.9997)) and not parking.contains(Point(48.5, 1.9996))
}

// What a call's failure says. Returns none if the call succeeds.
fn refusal<T, E: Shown>(call: fn() -> T fails E) -> Text? {
  _ = call() catch e { return "{e}" }
  none
}

test "a point's refusal names its latitude first, and then its longitude" {
  expect refusal(() => Point(91.0, each(0.0, F64.infinity())))
    == "the latitude 91 isn't between -90 and 90"
  expect refusal(() => Point(0.0, F64.infinity())) == "the longitude Infinity isn't a finite number"
}

test "the refusal of a radius, a budget or a zone of no rings says what's needed" {
  pole = Point(90.0, 0.0)
  circle = Circle(pole, 1.0)
  expect refusal(() => Circle(pole, -1.0)) == "a radius has to be 0 meters or more, and -1 isn't"
  expect refusal(() => cover(circle, 3))
    == "the region needs a budget of 4, a cell for each face it touches"
  expect refusal(() => Zone([])) == "a zone needs at least one ring"
}

test "two names for one place aren't equal, but are no distance apart" {
  (first, second) =
    each((Point(0.0, 180.0), Point(0.0, -180.0)), (Point(90.0, 0.0), Point(90.0, 77.0)))
  expect first != second and first.distance_to(second) == 0.0
  expect Circle(first, 0.0).contains(second)
}

test "a caller can check a level that comes from outside" {
  expect Level.of(0) == 0 and Level.of(30) == 30
  expect Level.of(each(-1, 31)) is none
}
