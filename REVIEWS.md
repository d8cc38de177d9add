# Reviews

## 2027-01-07, of 6f5d962
One bug, in how a zone's covering spends its budget and its time. I found no wrong answer from
`contains`, and no covering that leaves out a point.

### Bug: a zone with many shared edges wastes its budget, and can take minutes to cover
**Input.** Let `at(i, j)` be `Point(47.0 + F64(i) / 150.0, 10.0 + F64(j) / 150.0)`. `parcels` is the
zone of the 22,500 rings `[at(i, j), at(i, j + 1), at(i + 1, j + 1), at(i + 1, j)]`, for i and j from
0 to 149. `outline` is the same area as one ring, of the 600 corners around the outside. Neither has
a tolerance.

**The right answer.** Each call should give `parcels` about the covering that it gives `outline`,
in seconds. NOTES.md says that a covering is exact with budget to spare, and otherwise about as
tight as the budget allows. README.md says that rings which share edges can go in one zone, and that
the covering is that tight "even if the zone has many shared edges".

**What it did.**

| `cover_zone`'s budget | Finest level | `outline` | `parcels` |
|-|-|-|-|
| `Int.max_value()` | 22 | 266,117 cells in 0.3 s and 24 MB | The same cells in **288 s** and 530 MB |
| 1,000,000 | 20 | 66,537 cells in 0.08 s | The same cells in 18 s |
| 200,000 | 20 | Those 66,537 cells | **57,259 coarser ones**, with three times the budget that the exact covering fills |
| 100,000 | 30 | 99,995 cells, 8,354.2 km² | **32,232 cells**, 8,356.4 km², which is looser than `outline` with a budget of 33,000 |
| 10,000 | 30 | 10,000 cells, 8,363.8 km² | 6,293 cells, 8,370.4 km² |

The time hurts more than the extra area, which is under 0.1% here. Fewer parcels show it too: the
same square as 30 by 30 has an exact covering of 16,532 cells at level 18, and doesn't get it with
twice that budget. With budgets up to 1,000, the two coverings are about as tight.

### For the owner to decide
README.md names each of these, so they aren't counted as bugs.
- **Should a zone's shape be limited?** With a budget of 10,000, covering 25,000 nested boxes took
  239 s, and a random scribble of 100,000 corners took 44 s. So a service that lets its users draw
  zones can't bound its work by limiting the budget.
- **A level from outside can panic.** `cover(circle, 8, 31)` does, where a bad point, radius or
  tolerance is refused. Callers have to remember `Level.of`.

### What I tried
All of it went through a program that imports the package. Distances and insides were checked
against a separate model in 80-bit floats.
- **38,000 zones and 3.3 million points.** The rings were from micrometers to 9,000 km across, on
  seams, poles and cells' corners, crossed, repeated, reversed and shuffled. Tolerances were from 0
  to 1,000 m, with points at the limit and 1.01 micrometers past it. I measured to every cell that a
  covering left out and, for a quarter of the zones, to every cell of a covering with budget to spare.
- **136,000 circles,** from a point to more than the globe, with many near a hemisphere: their rims,
  coverings and refusals, and each point's cell.
- **Speed,** for 17 zones of about 100,000 corners with tolerances of 0, 25 and 1,000 m. Single
  borders kept to the limits in NOTES.md. Zones of over 20,000 rings took up to 2.5 s for a million
  points, on a busy machine.
- Indexes of no cells, repeated cells, and a million evenly spaced, clumped or random ones. Cells'
  corners and centers, huge longitudes, the limits of a tolerance, and a budget of 20 million.
- README.md's three samples, and its averages for a covering's area.
