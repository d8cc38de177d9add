# Notes

## Open questions
- **Should `==` on points compare places?** Today it compares the two numbers, so
  `Point(0.0, 180.0)` isn't equal to `Point(0.0, -180.0)`, though they're 0 meters apart and get the
  same cell. The same goes for a pole at two longitudes. `Point.new` could give each place one
  spelling, but then a caller wouldn't always read back the longitude that they gave.
- **Should a budget have an upper limit?** We say no, since `Int.max_value()` with a `finest_level`
  is a fair request. But without one, it takes 800 MB for a circle of 20 km, and more in step with
  the radius. With a limit, `cover` would give a coarser covering instead.
- **May `Covering` have a private field?** We say no, since a caller's pattern `Covering { cells }`
  would stop compiling. So the index is a type of its own, `IndexedCovering`, which a caller has to
  ask for. With such a field, a large covering could be indexed with no change to any other caller.
- **What if no covering fits the budget?** A cell lies in one face, so a circle that touches three
  faces needs three cells. SPEC.md lets us neither go over the budget nor leave part of the circle
  out, so `cover` fails, and says how many cells it needs. A budget of 8 or more never fails.
- **Are cells that only share a corner neighbors?** We say no. Every cell has three neighbors, one
  across each side. To find all the cells near a place, cover a circle around it.

## Rules that must always hold
1. A cell's descendants take up one unbroken range of numbers, and no other cell is in that range.
2. If you're my neighbor, I'm yours, and we really do share a side, even across a seam.
3. The cell that I get for a place has that place in it, and is inside the place's coarser cells.
4. A covering never leaves out part of my circle, however tight the budget.
5. A covering never has more cells than my budget, and a tighter budget only makes it coarser.
6. A covering is sorted, has no overlaps, and has a parent in place of any four siblings.
7. A covering says that it contains a cell exactly when it holds all of that cell, with an index or
   without one.

## Other rules
- People store cell numbers, so the layout, and the cell that a point gets, must not change.
- A point on a boundary always gets the same cell. The equator goes to the northern faces,
  longitudes 0 and 180 to the eastern hemisphere, and 90 and -90 to the faces that touch longitude 0.
- For cells and distances, a pole is one place at every longitude, and 180 is the same as -180.
- Any finite longitude is accepted, so 350 means -10.
- A circle includes its rim, so one that just touches a cell or a face has to cover some of it. One
  of radius 0 is a point, and one that reaches the far side is the whole globe.
- A cell or a face that's within 0.64 micrometers of a circle counts as touched, so that rounding
  can't lose a point.
- `cover` may use fewer cells than its budget. Time and memory grow with the budget, which has no
  upper limit.
