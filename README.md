# globecells

One 64-bit number for a triangle of the globe, at any scale. A package for Stet programs.

The globe has eight faces, and each triangle divides into four, down to level 30. A cell's
descendants take up one range of numbers, so "what's near here?" becomes a few range scans of any
sorted index.

## Using it

Add it to your program with `stet add path/to/globecells geo/globecells`.

```stet
import geo/globecells { Cell, Circle, Point, cover }

fn main() {
  tower = Point(48.8584, 2.2945)  // latitude and longitude, in degrees
  cell = Cell.at(tower, 10)
  Console.print("{cell} is {cell.number}, and is next to {cell.neighbors()}")

  // At most 20 cells that hold everything within 5 km.
  nearby = cover(Circle(tower, 5000.0), 20)
  Console.print("{nearby.contains_point(Point(48.8606, 2.3376))}")  // The Louvre: true
  for piece in nearby.cells { Console.print("{piece.range_first()} to {piece.range_last()}") }
}
```

demo/main.stet searches a sorted list of landmarks that way.

| To | Call |
|-|-|
| Get a cell | `Cell.at(point, level = 30)`, `Cell.from_number(n)`, `Cell.from_face(face)` |
| Read it | `number`, `face()`, `level()`, `is_leaf()`, `center()`, `corners()`, `area()` |
| Go up or down | `parent()`, `ancestor(level)`, `children()` |
| Go sideways | `neighbors()`, or `neighbor(side)` with `:x`, `:y` or `:z` |
| Test ancestry | `contains(other)`, `intersects(other)`, `range_first()`, `range_last()` |
| Get a covering | `cover(Circle(center, meters), budget, finest_level = 30)`, `Covering(cells)` |
| Use it | `cells`, `contains(cell)`, `intersects(cell)`, `contains_point(point)`, `area()` |
| Measure | `point.distance_to(other)`, `circle.contains(point)` |

- A covering holds more than its circle: on average, 2.1 times the area with 8 cells, 1.4 with 20
  and 1.1 with 100. Test what you find with `circle.contains`.
- **A budget of 8 or more always works.** With less, `cover` fails with `BudgetTooSmall { needed }`
  if the circle touches more faces than that. Faces meet at the equator and at longitudes 0, 90,
  180 and -90.
- `Point` refuses a latitude past a pole, and `Circle` a negative radius. Both refuse NaN.
- The globe is a sphere of the Earth's mean radius. Real distances differ by up to about 0.6%, so
  add that to a radius if it matters.

## The numbers

From the highest bit down: three bits for the face, two for each level, a 1, and then zeros. A cell
prints as its face and its digits, such as `5/0132`. Digit 0 is the middle child.

| Level | 0 | 5 | 10 | 15 | 20 | 25 | 30 |
|-|-|-|-|-|-|-|-|
| A side is about | 10,000 km | 380 km | 12 km | 370 m | 12 m | 36 cm | 1 cm |

Cells of one level differ in area by up to 5.2 times, and are largest in the middle of a face.

## Speed

From bench/main.stet, on one core of a shared Xeon:

| Call | Time |
|-|-|
| `Cell.contains`, `parent` | 2 to 3 ns |
| `neighbors` | 10 ns |
| `Cell.at` | 50 ns |
| `Covering.contains`, with a budget of 20, 1,000 or 1,000,000 | 13, 26 or 300 ns |
| `cover`, with a budget of 8, 20 or 1,000 | 5, 9 or 300 µs |

## What's proved

These hold for every call that returns.

- A cell's range holds the cell and its descendants, and no other cell. `contains` says just that.
  The four children's ranges divide their parent's leaves, with no gap or overlap.
- Every cell has three different neighbors of its own level, and is a neighbor of each of them.
- The cells that a point gets at different levels are nested.
- A covering is sorted, has no overlaps, and never has four siblings in a row. `Covering(cells)`
  has exactly the leaves that `cells` has.
- A covering's `contains` is true exactly when one of its cells contains the given one, and
  `intersects` when one intersects it.
- `cover` never goes over its budget, and doesn't refuse a budget of 8 or more.

## What's only tested

All the geometry is only tested, against a plain model that halves triangles, with points that are
on or near seams and poles, and circles from a single point to the whole globe.

- A point is inside its cell, to within 13 nanometers. Neighbors really share a side.
- **A covering leaves out no part of its circle.** The test measures the distance to every cell
  that was left out.
- A smaller budget's covering contains a larger one's, and no cell is finer than `finest_level`.
- A cell whose leaves are all in a covering is inside one of that covering's cells.
- `cover` ends, and no call panics. Arithmetic that isn't proved safe is checked at run time.
