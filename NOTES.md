# Notes

## Open questions
None.

## Rules that must always hold
1. A cell's descendants take up one unbroken range of numbers, and no other cell is in that range.
2. If you're my neighbor, I'm yours, and we really do share a side, even across a seam.
3. The cell that I get for a place has that place in it, and is inside the place's coarser cells.
4. A covering never leaves out part of my circle or zone, however tight the budget.
5. A covering never has more cells than my budget, and a tighter budget only makes it coarser.
6. A covering is sorted, has no overlaps, and has a parent in place of any four siblings.
7. A covering says that it contains a cell exactly when it holds all of that cell, with an index or
   without one.
8. A zone contains every point that's inside it or within its tolerance of an edge, and no other
   that's over a micrometer beyond the tolerance, whichever way its rings run and in whatever order
   they come.
9. If a zone says that it contains a point, every covering of that zone contains the point. That
   goes for a point on a shared edge too.
10. The order of a zone's rings changes no answer, and hardly changes its speed. Nor does the corner
    that each starts at.
11. Cutting a zone into rings that share edges doesn't make its covering noticeably looser.

## Other rules
- People store cell numbers, so the layout, and the cell that a point gets, must not change.
- A point on a boundary always gets the same cell. The equator goes to the northern faces,
  longitudes 0 and 180 to the eastern hemisphere, and 90 and -90 to the faces that touch longitude 0.
- For cells, distances and a ring's corners, a pole is one place at every longitude, and 180 is the
  same as -180. But two points are only equal when their two numbers are.
- Any finite longitude is accepted, so 350 means -10.
- Cells that only share a corner aren't neighbors.
- A covering only has an index if its caller asks for one, by making an `IndexedCovering`.
- A circle includes its rim, so one that just touches a cell or a face has to cover some of it. One
  of radius 0 is a point, and one that reaches the far side is the whole globe.
- A cell or a face that's within 0.64 micrometers of a circle counts as touched, so that rounding
  can't lose a point.
- A covering may use fewer cells than its budget. Time and memory grow with the budget, which has no
  upper limit. A budget below the number of faces touched is refused.

### Zones
- A ring encloses its smaller side, and the point opposite its first corner is outside. Where it
  crosses itself, inside and outside swap at each edge. One that lies along a line is just that
  line.
- A point is in a zone if an odd number of rings enclose it, or if it's no farther than the
  tolerance from any edge, a hole's too. That's over the globe, to the edge's nearest point.
- A tolerance only ever adds, even where two rings' tolerances overlap. It may close a hole.
- A corner at the same place as the one before it is ignored.
- Two rings share an edge when each has one between the same two places, in either direction. If the
  zone is on both sides, it costs a covering none of its budget and little time.
- An edge that just one ring runs along twice isn't shared, so such a zone keeps its coverings.
- A zone is refused if it has no rings, if a ring has fewer than three different places, or if a
  corner is over 9,000 km from its ring's first. The failure names the first faulty ring, counted
  from 0. If that ring has both faults, it has too few places.
- A tolerance is from 0 to 1,000 meters, and 0 if it isn't given. Any other is refused, and so is
  one that isn't a number. A fault in the rings, or having none, is reported first.
- A point that's beyond the tolerance by less than a micrometer may get either answer, but always
  the same one.
- What a tolerance adds is part of the zone, so a covering holds it too. One that reaches across a
  seam needs a cell for the face there, so it can raise the smallest budget that works.
- A cell or a face that a zone just touches counts, and one that's over a micrometer away doesn't.
- With budget to spare, a zone's covering holds exactly the cells of the finest level that count.
  With less, it's usually about as tight as the budget allows. README.md has the exceptions.
- A zone of 100,000 corners is made in under a second, covered with a budget of 10,000 in under a
  second, and asked about a million points in under two. That's for a real border: README.md has the
  shapes that are slower. The limits for making and asking hold with a tolerance too. Covering can
  then take a second or two.
