# globecells

globecells is a package for Stet programs that have to find the places in an area, such as the shops
near a customer or the scooters in a parking zone. It gives each place a 64-bit number, so that any
sorted list or database index can do the search.

The globe has eight triangular *faces*, which meet at *seams*: the equator, and longitudes 0, 90,
180 and -90. Each triangle divides into four, from level 0 down to level 30, where a side is about a
centimeter. Every one of those triangles is a *cell*, and one of level 30 is a *leaf*. Each cell has
a number, and the cells inside it take up one unbroken range of numbers.

## Storing places and finding them

1. Store each place under the number of its leaf, and keep them sorted by that.
2. Ask for a *covering* of a circle or a zone. That's a few cells which together hold all of it.
   Your *budget* is the most cells that it may have.
3. Scan the range of each of those cells, and keep the places that the circle or zone contains.

To try it, make a program with `stet new places tool empty`. In that folder, add this package with
`stet add path/to/globecells geo/globecells`, and put this in src/main.stet:

```stet
import geo/globecells { Cell, Circle, Covering, Point, Zone, cover, cover_zone }

data Landmark { name: Text, point: Point, number: u64 }

fn landmark(name: Str, latitude: F64, longitude: F64) -> Landmark {
  point = Point(latitude, longitude)  // These are in degrees.
  Landmark { name, point, number: Cell.at(point).number }
}

// Makes one range scan for each cell. `landmarks` is sorted by number, like a database's index.
fn scan(landmarks: [Landmark], covering: Covering) -> List<Landmark> {
  var found = List<Landmark>()
  for cell in covering.cells {
    start = landmarks.partition_point(each => each.number < cell.range_first())
    end = landmarks.partition_point(each => each.number <= cell.range_last())
    found.extend(landmarks[start..end])
  }

  found
}

fn main() {
  landmarks = [
    landmark("Big Ben", 51.5007, -0.1246),
    landmark("Cutty Sark", 51.4829, -0.0096),
    landmark("Eiffel Tower", 48.8584, 2.2945),
    landmark("Sydney Opera House", -33.8568, 151.2153),
    landmark("Thames Barrier", 51.4977, 0.0367),
    landmark("Tower Bridge", 51.5055, -0.0754),
  ].sorted_by(each => each.number)

  observatory = Point(51.4769, -0.0005)
  cell = Cell.at(observatory, 10)
  Console.print("The Royal Observatory is in cell {cell}, whose number is {cell.number}.")
  Console.print("Its neighbors are {cell.neighbors()}.")

  // A covering is larger than its circle or zone, so what a scan finds still has to be tested.
  Console.print("Within 7 km of it:")
  circle = Circle(observatory, 7000.0)
  for near in scan(landmarks, cover(circle, 8)) {
    if circle.contains(near.point) {
      Console.print("  {near.name}, {observatory.distance_to(near.point).to_fixed(0)} m")
    }
  }

  Console.print("In central London:")
  corners = [Point(51.49, -0.15), Point(51.49, -0.06), Point(51.53, -0.06), Point(51.53, -0.15)]
  zone = Zone([corners])
  for near in scan(landmarks, cover_zone(zone, 8)) {
    if zone.contains(near.point) { Console.print("  {near.name}") }
  }
}
```

Then `stet run` prints:

```text
The Royal Observatory is in cell 2/3111333131, whose number is 6539150792639643648.
Its neighbors are [2/3111333130, 0/3111333131, 2/3111333102].
Within 7 km of it:
  Thames Barrier, 3462 m
  Cutty Sark, 918 m
  Tower Bridge, 6083 m
In central London:
  Big Ben
  Tower Bridge
```

The same program is in this package's own folder, where `stet run demo/main.stet` runs it.

The rules for cell numbers, and for how a covering is put together, are proved. The floating point
geometry, which decides where a point or an edge lies, is only tested.
[What's proved](#whats-proved) and [What's only tested](#whats-only-tested) have the details.

## The calls

| To | Call |
|-|-|
| Get a cell | `Cell.at(point, level = 30)`, `Cell.from_number(n)`, `Cell.from_face(face)` |
| Read it | `number`, `face()`, `level()`, `is_leaf()`, `center()`, `corners()`, `area()` |
| Go up or down | `parent()`, `ancestor(level)`, `children()` |
| Go sideways | `neighbors()`, or `neighbor(side)` with `:x`, `:y` or `:z` |
| Test ancestry | `contains(other)`, `intersects(other)`, `range_first()`, `range_last()` |
| Get a covering | `cover(Circle(center, meters), budget, finest_level = 30)`, `Covering(cells)` |
| Get one for a zone | `cover_zone(Zone(rings, tolerance = 0.0), budget, finest_level = 30)` |
| Use it | `cells`, `contains(cell)`, `intersects(cell)`, `contains_point(point)`, `area()` |
| Index one that you keep | `IndexedCovering(covering)`, with `contains(cell)`, `contains_point(point)` and `covering` |
| Measure | `point.distance_to(other)`, `circle.contains(point)`, `zone.contains(point)` |

- A covering holds more than its circle: on average, 2.1 times the area with 8 cells, 1.4 with 20
  and 1.1 with 100. Test what you find with `circle.contains`.
- **Index the coverings that you keep and look up often.** Then a lookup seldom reads the cells,
  which matters once they don't all fit in the cache. It doesn't help for points on the region's
  very edge. An index adds about 2 bytes for each cell, or up to 10 if the cells are far apart,
  and takes about 15 ns a cell to build.
- **A budget of 8 or more always works.** With less, `cover` and `cover_zone` fail with
  `BudgetTooSmall { needed }` if the circle or zone touches more faces than that.
- `Point` refuses a latitude past a pole, and `Circle` a negative radius. Both refuse NaN.
- Check a level that comes from outside with `Level.of(n)`, since one that isn't 0 to 30 panics. Put
  a limit on such a budget too: `cover` can take over 30 bytes for each cell of it.
- The globe is a sphere of the Earth's mean radius. Real distances differ by up to about 0.6%, so
  add that to a radius if it matters.

## Zones

A zone is drawn by the corners of one or more rings. A point is in it if an odd number of rings
enclose it, so a ring within a ring is a hole. Every edge is in the zone, a hole's too, and even
one that two holes share.

```stet
import geo/globecells { Point, Zone, cover_zone }

fn main() {
  park = Zone([
    [Point(48.0, 2.0), Point(48.0, 3.0), Point(49.0, 3.0), Point(49.0, 2.0)],
    [Point(48.2, 2.2), Point(48.2, 2.8), Point(48.8, 2.8), Point(48.8, 2.2)],  // A lake
  ])

  Console.print("{park.contains(Point(48.1, 2.5))}")  // On land: true
  Console.print("{park.contains(Point(48.5, 2.5))}")  // In the lake: false

  // At most 100 cells that hold all of the park. Test what you find in them with `park.contains`.
  for piece in cover_zone(park, 100).cells { Console.print("{piece}") }
}
```

- **An edge doesn't follow a line of latitude.** It takes the shortest way over the globe, which
  bows toward the pole. The edge from (60, -10) to (60, 10) passes (60.38, 0), 42 km to the north.
  To follow a line of latitude, put more corners along it.
- **Where two rings overlap, the overlap is outside.** For the union of two areas, make a zone of
  each. Rings that lie apart, or only share edges, can go in one, in any order.
- **Give neighboring rings the same corners.** Rings share an edge when each has an edge between the
  same two corners, in either direction. With the zone on both sides, that edge costs a covering
  none of its budget, so parcels get their outline's cells, or very nearly with a tolerance. Where
  rings run along one line with different corners, or a lone ring doubles back on itself, the edge
  isn't shared, and a large budget's covering can be looser.
- A ring encloses its smaller side, whichever way it runs. It may cross itself or longitude 180, go
  around a pole, and end by repeating its first corner.
- `Zone` fails with an `InvalidZone`. That's `:no_rings`, `:too_few_places(ring)` for fewer than
  three different places, or `:corner_too_far(ring)` for a corner over 9,000 km from its ring's
  first. `ring` is the first faulty one, counted from 0. If the rings are sound, it's
  `:tolerance(meters)` for a tolerance that isn't a number from 0 to 1,000.
- A point that's less than a micrometer beyond the zone and its tolerance may get either answer, but
  always the same one.
- A covering is usually about as tight as its budget allows, but a small budget can do much worse
  for scattered rings. With seven small islands and a budget of 8, 99 zones in 100 were within 1.4
  times the least area possible. But one had three times, and a similar zone had nearly four.

### A tolerance for GPS error

A phone's position is often off by 10 or 20 meters. Give a zone a tolerance of up to 1,000 meters,
and it also has every point that's no farther than that from one of its edges.

```stet
import geo/globecells { Point, Zone }

fn main() {
  corners = [Point(48.0, 2.0), Point(48.0, 3.0), Point(49.0, 3.0), Point(49.0, 2.0)]
  parking = Zone([corners], tolerance: 25.0)

  Console.print("{parking.contains(Point(48.5, 1.9997))}")  // 22 m outside: true
  Console.print("{parking.contains(Point(48.5, 1.9996))}")  // 29 m outside: false
}
```

- It goes around a corner in an arc, and reaches into a hole, so a narrow hole may close up.
- It only ever adds, so a point that's within the tolerance of two rings is in the zone.
- **`cover_zone` covers the tolerance too.** If you've stored a zone's cells, cover it again when
  you change its tolerance. One that reaches across a seam can raise `needed`.

## The numbers

From the highest bit down: three bits for the face, two for each level, a 1, and then zeros. A cell
prints as its face and its digits, such as `5/0132`. Digit 0 is the middle child.

| Level | 0 | 5 | 10 | 15 | 20 | 25 | 30 |
|-|-|-|-|-|-|-|-|
| A side is about | 10,000 km | 380 km | 12 km | 370 m | 12 m | 36 cm | 1 cm |

Cells of one level differ in area by up to 5.2 times, and are largest in the middle of a face.

## Speed

Times are on one core of a shared Xeon, and vary by a quarter from run to run. From bench/main.stet:

| Call | Time |
|-|-|
| `Cell.contains`, `parent` | 2 ns |
| `neighbors` | 7 ns |
| `Cell.at` | 20 ns |
| `Circle.contains` | 12 ns |
| `Covering.contains` on the rim, with a budget of 20, 1,000 or 1,000,000 | 9, 16 or 150 ns |
| `IndexedCovering.contains` on the rim, which is its worst case | 13, 24 or 150 ns |
| `cover`, with a budget of 8, 20 or 1,000 | 0.9, 2 or 100 µs |

`cover` takes about three times as long for a circle of over 1,270 km, or a budget near a million.

bench/load.stet is a location service's busy spell. It takes 2.7 s, or 1.3 s with `indexed`, in 19
MB:

| Part | Time |
|-|-|
| Covering 200 cities, and merging 5,000 circles into 856,000 cells | 0.12 s |
| 10 million positions, each found and then looked up in three coverings | 2.1 s, or 0.75 s if indexed |
| Covering 200,000 circles | 0.3 s |
| Testing 10 million points against them | 0.12 s |

test/large.stet times two zones of 100,000 corners:

| Zone | `Zone` | `cover_zone`, with a budget of 10,000 | A million calls of `contains` |
|-|-|-|-|
| One wavy border | 0.03 s | 0.14 s | 0.19 s |
| With a tolerance of 25 m | 0.03 s | 0.23 s | 0.25 s |
| With 1,000 m | 0.03 s | 1 s | 0.28 s |
| 25,000 islands | 0.1 s | 0.11 s | 0.7 s |
| With 1,000 m | 0.1 s | 0.7 s | 1.9 s |

test/many_rings.stet times 22,500 parcels that share their edges. They're made in 0.1 s, and get
their outline's 266,117 cells in 0.5 s. It also times 25,000 sectors around one mast. In any order,
those take 0.6 s to cover with a budget of 10,000, and 0.7 s for a million points.

### What makes a zone slow

- **Many stretches of border around one place.** With 100,000 corners, `contains` takes 8 µs in a
  star of 25,000 spikes, 0.5 ms in rings that are nested 25,000 deep, and 2 ms in a random scribble.
  Covering those slows down in step. For nested boxes, ten times the corners or the budget takes up
  to twenty times as long. Covering 250 of them takes 0.1 s with a budget of 1,000, and 2 s with
  10,000. With that budget, 2,500 take over half a minute.
- **An edge that isn't shared, but has the zone on both sides.** A shared edge costs little time.
  But where neighbors have different corners, or a lone ring doubles back, a large budget's covering
  can take minutes.
- **A tolerance.** It can make covering tens of times as slow. There's no fixed factor, and it's
  worst where many edges are within the tolerance of one place. For a round ring of radius 300
  meters, with 100,000 corners that each have 3 meters of noise, a tolerance of 1,000 takes a budget
  of 10,000 from about half a second to 13 s. Shared edges near the outline count for that, so small
  parcels with a tolerance can take six times as long as their outline.

### Zones that strangers draw

**A budget alone doesn't bound the time,** and no shape is refused for being slow. So a service
should limit:

- **The corners, over all of a zone's rings, as well as the budget.** The corners also bound the
  time for `Zone` and `contains`.
- **The tolerance.**
- **The processor time,** if it needs a firm limit. Call `cover_zone` inside `tasks.isolated`, with
  `limits: tasks.Limits { cpu: :total(1s) }`. A JavaScript build doesn't enforce that.

## What's proved

`stet prove --thorough` proves these, for every call that returns. None of them says that any
floating point is accurate, or that a call is quick.

**Cells**
- A cell's range holds the cell and its descendants, and no other cell. `contains` says just that.
  The four children's ranges divide their parent's leaves, with no gap or overlap.
- Every cell has three different neighbors of its own level, and is a neighbor of each of them.
- Neighbors share both ends of their side, across seams too. That's for exact corners, found by
  halving a face's sides. That `corners()` gives those is only tested.
- The cells that a point gets at different levels are nested.

**Coverings**
- A covering is sorted, has no overlaps, and never has four siblings in a row. `Covering(cells)`
  has exactly the leaves that `cells` has, and two coverings with the same leaves are equal.
- `contains` is true exactly when the covering holds all of a cell's leaves, `intersects` when it
  holds some, and `contains_point` when it holds the point's leaf.
- An `IndexedCovering` keeps the covering that it was given, and its `contains` and
  `contains_point` give that covering's answers.
- Building an index never panics. Its hash table has at most 2n + 1 slots for n entries, whoever
  chose the cells. That it has few entries, and that building it ends, is only tested.
- `Covering(cells)`, `intersects` and both kinds of `contains` always end, and never panic.

**Zones**
- A zone is refused exactly when it has no rings, a faulty one, or a tolerance that isn't from 0 to
  1,000. The failure names the first faulty ring and its fault, and only blames the tolerance if the
  rings are sound. Which points are the same place, and how far apart two are, is only tested.
- A zone with a tolerance contains every point that it would without one.
- `contains` always ends, and never panics. **Which points it's true for is otherwise only tested.**

**`cover` and `cover_zone`**
- A covering never has more cells than its budget, or a cell that's finer than `finest_level`.
- A budget of 8 or more is never refused. A refusal's `needed` is the smallest budget that the call
  accepts, and it accepts every larger one. That this is the number of faces touched is only tested.
- However tight the budget, a cell is only left out if a floating point calculation put it outside
  the circle or zone. **That it really is outside is only tested.**
- For one circle or zone and one `finest_level`, a smaller budget's covering contains a larger
  one's. That a covering is tight, or makes good use of its budget, is only tested.
- Both calls always end. They can only panic where `Cell.at` could, in finding the cell for a
  circle's center.

## What's only tested

`stet test --thorough --scripts` runs the tests. They compare the floating point geometry with a
plain model that halves triangles, for points that are on or near seams and poles, and circles from
a single point to the whole globe.

- A point is inside its cell, to within 13 nanometers. A cell's corners, center and area are right.
- **A covering leaves out no part of its circle.** The test measures the distance to every cell
  that was left out.
- A circle's covering is usually about as tight as its budget allows, and a budget below 8 is only
  refused if the circle comes within 0.7 micrometers of more faces than that.
- `Cell.at`, `Circle.contains` and `cover` first try a quick estimate, and fall back on the full
  calculation when that's too close to call. Tests compare their answers with the plain versions in
  src/plain.tests, and those of `Cell.at` and `cover` with checksums from the first version.
- For `Cell.at` and `cover`, tests also find the very spot where the full calculation's answer
  changes, and see that the estimate gives up well before it.
- **A zone contains every point that's inside it or within its tolerance of an edge, and none that's
  over a micrometer beyond that.** The model, in src/rings.tests, counts how often each ring winds
  around the point, and measures the distance to every edge. The rings cross themselves and each
  other, share edges, and are from a micrometer to most of a hemisphere across. Tolerances are 0,
  and from a nanometer to 1,000 meters. The rings' order and direction don't change an answer, even
  at the spot where it turns.
- **A zone's covering has every point that the zone contains,** even one that it or its tolerance
  only just does. The test measures the distance to every cell that was left out. With budget to
  spare, the covering has just the cells that the zone touches, to within a micrometer, and so does
  the count in `needed`.
- Tiny holes and a tolerance waste little of a zone's budget, for the shapes that are tried. No test
  compares a covering with the best one possible.
- A zone that's cut into rings which share edges gets its outline's covering, whatever the budget.
  With a tolerance, the cuts never add a cell that has to be split.
- Rings are about as quick in any order, and from any corner. Tests count the work for fans and
  combs of thin rings, and time a fan.
- An index has at most 16 entries, and one more for every 32 cells. Building it ends, even for cells
  that were chosen to slow it down. It tries multipliers until one fits.
- No other call panics. Arithmetic that isn't proved safe is checked at run time, and so is the
  range of the floats that `Cell.at` turns into a leaf.
