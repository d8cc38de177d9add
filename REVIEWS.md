# Reviews

## 2027-01-07, of 6f5d962
One bug, in how a zone's covering spends its budget and its time. I found no wrong answer from
`contains`, and no covering that leaves out a point.

### Bug: a zone with many shared edges wastes its budget, and can take minutes to cover
**Input.** Let `at(i, j)` be `Point(47.0 + F64(i) / 150.0, 10.0 + F64(j) / 150.0)`. `parcels` is the
zone of the 22,500 rings `[at(i, j), at(i, j + 1), at(i + 1, j + 1), at(i + 1, j)]`, for i and j from
0 to 149. `outline` is the same area as one ring, of the 600 corners around the outside. Neither has
a tolerance.

**The right answer.** Each call should give `parcels` about the covering that it gives `outline`,
in seconds. NOTES.md says that a covering is exact with budget to spare, and otherwise about as
tight as the budget allows. README.md says that rings which share edges can go in one zone, and that
the covering is that tight "even if the zone has many shared edges".

**What it did.**

| `cover_zone`'s budget | Finest level | `outline` | `parcels` |
|-|-|-|-|
| `Int.max_value()` | 22 | 266,117 cells in 0.3 s and 24 MB | The same cells in **288 s** and 530 MB |
| 1,000,000 | 20 | 66,537 cells in 0.08 s | The same cells in 18 s |
| 200,000 | 20 | Those 66,537 cells | **57,259 coarser ones**, with three times the budget that the exact covering fills |
| 100,000 | 30 | 99,995 cells, 8,354.2 km² | **32,232 cells**, 8,356.4 km², which is looser than `outline` with a budget of 33,000 |
| 10,000 | 30 | 10,000 cells, 8,363.8 km² | 6,293 cells, 8,370.4 km² |

The time hurts more than the extra area, which is under 0.1% here. Fewer parcels show it too: the
same square as 30 by 30 has an exact covering of 16,532 cells at level 18, and doesn't get it with
twice that budget. With budgets up to 1,000, the two coverings are about as tight.

### For the owner to decide
README.md names each of these, so they aren't counted as bugs.
- **Should a zone's shape be limited?** With a budget of 10,000, covering 25,000 nested boxes took
  239 s, and a random scribble of 100,000 corners took 44 s. So a service that lets its users draw
  zones can't bound its work by limiting the budget.
- **A level from outside can panic.** `cover(circle, 8, 31)` does, where a bad point, radius or
  tolerance is refused. Callers have to remember `Level.of`.

### What I tried
All of it went through a program that imports the package. Distances and insides were checked
against a separate model in 80-bit floats.
- **38,000 zones and 3.3 million points.** The rings were from micrometers to 9,000 km across, on
  seams, poles and cells' corners, crossed, repeated, reversed and shuffled. Tolerances were from 0
  to 1,000 m, with points at the limit and 1.01 micrometers past it. I measured to every cell that a
  covering left out and, for a quarter of the zones, to every cell of a covering with budget to spare.
- **136,000 circles,** from a point to more than the globe, with many near a hemisphere: their rims,
  coverings and refusals, and each point's cell.
- **Speed,** for 17 zones of about 100,000 corners with tolerances of 0, 25 and 1,000 m. Single
  borders kept to the limits in NOTES.md. Zones of over 20,000 rings took up to 2.5 s for a million
  points, on a busy machine.
- Indexes of no cells, repeated cells, and a million evenly spaced, clumped or random ones. Cells'
  corners and centers, huge longitudes, the limits of a tolerance, and a budget of 20 million.
- README.md's three samples, and its averages for a covering's area.

## 2027-01-07, second review, of 7878e1f
One new bug, which is in time alone. I found no wrong answer. The code is as it was for the review
above, so that one's bug is still open.

### Bug: rings that start at the same corner can take minutes, depending on their order
**Input.** A fan of `n` sectors around one mast, 11 km across, with no tolerance. They don't overlap
or share an edge. Let `rim(k)` be `Point(47.0 + 0.05 * t.sin(), 10.0 + 0.05 * t.cos())`, where `t` is
`tau * k / n`. Ring i is `[Point(47.0, 10.0), rim(i), rim(i + 0.5)]`, for i from 0 to n - 1. Make one
zone with the rings in that order, and one after shuffling them with `random.new(1)`, as they might
come from a database. Ask each about `Point(46.95 + F64(i) / 10_000.0, 9.95 + F64(j) / 10_000.0)`,
for i and j from 0 to 999.

**The right answer.** They're the same zone, so both should take about a second. NOTES.md allows a
zone of 100,000 corners two seconds for a million points, and one for a budget of 10,000. README.md
lets off shapes where many stretches of border surround a point, but this shape is quick when it's
in order. It never says that order matters, and test/large.stet times rings "that come in no order".

**What it did.** The answers and cells were the same in either order.

| Rings | A million calls of `contains`: in order | Shuffled | `cover_zone(zone, 10_000)`: in order | Shuffled |
|-|-|-|-|-|
| 360 | 0.4 s | 4.6 s | 0.1 s | 0.9 s |
| 3,600 | 0.6 s | **45 s** | 0.4 s | 9 s |
| 3,600, with a tolerance of 25 m | 1 s | **49 s** | 0.9 s | **31 s** |
| 25,000 | 0.8 s | **432 s** | 0.6 s | **39 s** |

If each of the 25,000 shuffled rings starts at its second corner instead, they take 1.3 s and 0.8 s.
Sectors that do share their edges are slow when shuffled too.

### For the owner to decide
- **Is a small budget's covering tight enough?** NOTES.md says "about as tight as the budget allows",
  and it usually is. But for a few scattered islands and a budget of 8, I saw a covering of 6 cells
  with 3.8 times the least area that the budget allows. Some of that may be the price of rule 5.
- **A tolerance can slow covering by more than README.md's "up to ten times".** For a round ring of
  radius 300 m, with 100,000 corners and 3 m of noise in each, 1,000 m takes a budget of 10,000 from
  0.4 s to 10 s. That's nearly a scribble, so it isn't counted as a bug.

### What I tried
All of it went through a program that added the package with `stet add`.
- **Tightness against the best possible covering,** found by a separate exact search, for 4,000
  circles and zones with six budgets from 8 to 100. For each kind of shape, the median had at most 3%
  more area than the best, and 99 in 100 had at most 55% more. The worst circle had 36% more.
- **3,000 zones made from a covering's own cells,** shuffled, a third of them around seams and poles.
  All 10.9 million answers agreed with the covering, and covering them again lost no cell.
- **Optimized, development, JavaScript and Wasm builds.** They gave the same checksums for the cells
  of a million round coordinates, and for 5,000 cells, circles, indexes and zones.
- **Speed** for 24 zones with tolerances from 0 to 1,000 m, most of about 100,000 corners: small
  discs, fractal coasts, walked GPS tracks, holes that only just close, stairs, strips and fans.
- Cells as keys and in order, budgets of 0 and less, and an infinite radius. A caller can name each
  failure, and can't forge a cell or edit a covering.
