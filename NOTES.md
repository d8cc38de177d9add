# Notes

## Open questions
None.

## Rules that must always hold
1. A cell's descendants take up one unbroken range of numbers, and no other cell is in that range.
2. If you're my neighbor, I'm yours, and we really do share a side, even across a seam. Sharing a
   corner isn't enough.
3. The cell that I get for a place has that place in it, and is inside the place's coarser cells.
4. A covering never leaves out part of my circle or zone, however tight the budget. It has every
   point that the zone says it contains, even one on a shared edge.
5. A covering never has more cells than my budget, and a tighter budget only makes it coarser.
6. A covering is sorted, has no overlaps, and has a parent in place of any four siblings.
7. A covering says that it contains a cell exactly when it holds all of that cell, with an index or
   without one.
8. A zone contains every point that's inside it or within its tolerance of an edge, and no other
   that's over a micrometer beyond the tolerance, whichever way its rings run.
9. The order of a zone's rings changes no answer, and hardly changes its speed. Nor does the corner
   that each starts at.
10. Cutting a zone into rings that share edges doesn't make its covering noticeably looser.

## Other rules
- People store cell numbers, so the layout, and the cell that a point gets, must not change.
- A point on a boundary always gets the same cell. The equator goes to the northern faces,
  longitudes 0 and 180 to the eastern hemisphere, and 90 and -90 to the faces that touch longitude 0.
- For cells, distances and a ring's corners, a pole is one place at every longitude, and 180 is the
  same as -180. But two points are only equal when their two numbers are.
- Any finite longitude is accepted, so 350 means -10. If both of a point's numbers are at fault, the
  failure names the latitude.
- A circle includes its rim, so one that just touches a cell or a face has to cover some of it. One
  of radius 0 is a point, and one that reaches the far side is the whole globe.
- A cell or a face that's within 0.64 micrometers of a circle counts as touched, so that rounding
  can't lose a point.
- A covering may use fewer cells than its budget, and a budget has no upper limit.

### Zones
- The point opposite a ring's first corner is outside that ring. Where a ring crosses itself, inside
  and outside swap at each edge. One that lies along a line is just that line.
- A corner at the same place as the one before it is ignored.
- An edge that just one ring runs along twice isn't shared.
- A ring that has both too few places and a corner that's too far is refused for too few places.
- A tolerance is measured over the globe, to an edge's nearest point.
- A zone of 100,000 corners is made in under a second, covered with a budget of 10,000 in under a
  second, and asked about a million points in under two. That's for a real border: README.md has the
  shapes that are slower. The limits for making and asking hold with a tolerance too. Covering can
  then take a second or two.
