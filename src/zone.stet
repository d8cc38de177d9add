// Zones that are drawn by their corners.

import ./border { Border }
import ./cell { Cell, Face }
import ./flat_ring
import ./grid { Triangle }
import ./margins { max_tolerance }
import ./overlap { Overlap, Overlaps }
import ./plane { Spot }
import ./point { Point, earth_radius }
import ./probe { Probe }

// How far a corner may be from its ring's first, in meters. That's less than a quarter of the way
// around the globe, so a ring lies in one hemisphere, and has a smaller side.
const max_corner_distance = 9_000_000.0

// The points that an odd number of rings enclose, and all those within a tolerance of a ring.
// `reach` is the sine of the tolerance's angle, and is none for a tolerance of 0.
pub type Zone { borders: [Border; 8], reach: F64? }

// A whole number is that of the first faulty ring, counted from 0.
pub type InvalidZone = no_rings | too_few_places(Int) | corner_too_far(Int) | tolerance(F64)

pub InvalidZone is Shown {
  fn text(self) -> Text {
    match self {
      :no_rings => "a zone needs at least one ring"
      :too_few_places(ring) => "ring {ring} has fewer than three different places"
      :corner_too_far(ring) => "ring {ring} has a corner that's over 9,000 km from its first"
      :tolerance(meters) => "a tolerance has to be from 0 to 1,000 meters, and {meters} isn't"
    }
  }
}

// Each of a ring's corners is joined to the next, and the last to the first, by the shortest way
// over the globe. A ring encloses its smaller side, whichever way it runs. The zone also has
// every point that's within `tolerance` meters of an edge, which may be from 0 to 1,000.
pub fn Zone.new(rings: [List<Point>], tolerance: F64 = 0.0) -> Zone fails InvalidZone {
  claim succeeds == (are_sound(rings) and 0.0 <= tolerance <= 1000.0)
  claim if fails InvalidZone(why) { is_the_first_fault(why, rings, tolerance) }
  claim if succeeds { identical(result.borders, borders_of(rings)) }
  claim if succeeds { (result.reach is none) == (tolerance == 0.0) }

  if rings.is_empty() { fail :no_rings }
  for at, ring in rings {
    if not has_three_places(ring) { fail :too_few_places(at) }
    if ring.any(corner => ring[0].distance_to(corner) > max_corner_distance) {
      fail :corner_too_far(at)
    }
  }

  if not (0.0 <= tolerance <= max_tolerance) { fail :tolerance(tolerance) }

  reach: F64? = if tolerance > 0.0 { (tolerance / earth_radius).sin() } else { none }
  Zone { borders: borders_of(rings), reach }
}

fn borders_of(rings: [List<Point>]) -> [Border; 8] {
  directions = rings.map(ring => ring.map(corner => corner.direction()))
  var borders = [Border([]); 8]
  for face in 0..8 {
    borders[face] = Border(directions.filter_map(ring => flat_ring.flatten(ring, face)))
  }

  borders
}

spec fn are_sound(rings: [List<Point>]) -> Bool {
  rings.size > 0 and every ring in rings { is_sound(ring) }
}

spec fn is_sound(ring: [Point]) -> Bool {
  has_three_that_differ(ring) and is_near_its_first_corner(ring)
}

spec fn has_three_that_differ(ring: [Point]) -> Bool {
  any a in ring {
    any b in ring {
      any c in ring {
        not (a.is_same_place(b) or b.is_same_place(c) or c.is_same_place(a))
      }
    }
  }
}

spec fn is_near_its_first_corner(ring: [Point]) -> Bool {
  every corner in ring { not (ring[0].distance_to(corner) > 9_000_000.0) }
}

spec fn is_the_first_fault(why: InvalidZone, rings: [List<Point>], tolerance: F64) -> Bool {
  match why {
    :no_rings => rings.is_empty()
    :too_few_places(at) => is_first_unsound(at, rings) and not has_three_that_differ(rings[at])
    :corner_too_far(at) => is_first_unsound(at, rings) and has_three_that_differ(rings[at])
    :tolerance(meters) => are_sound(rings) and identical(meters, tolerance)
  }
}

spec fn is_first_unsound(at: Int, rings: [List<Point>]) -> Bool {
  0 <= at < rings.size and not is_sound(rings[at]) and every ring in rings[..at] { is_sound(ring) }
}

fn has_three_places(ring: [Point]) -> Bool {
  claim result == has_three_that_differ(ring)

  first = ring.first() else return false
  second = ring.first_where(corner => not corner.is_same_place(first)) else return false
  ring.any(corner => not corner.is_same_place(first) and not corner.is_same_place(second))
}

// Says whether a point is inside the zone or within its tolerance of an edge. One that's beyond
// that by less than a micrometer may count too.
pub fn Zone.contains(self, point: Point) -> Bool {
  claim terminates
  claim never panics

  direction = point.direction()
  face = Int(grid.face_toward(direction))
  spot = Spot.toward(grid.mirrored(direction, face))
  border = @borders[face]
  triangle = Triangle { sides: spot.direction(), size: 0.0 }
  probe = Probe { triangle, margin: margins.for_points.edge_on_plane }
  if border.overlap(probe) != :outside { return true }

  reach = (@reach else return false) + margins.for_points.tolerance_in_radians
  border.any_strip(reach, triangle, strip => strip.contains(spot))
}

pub proof fn a_tolerance_only_adds(rings: [List<Point>], tolerance: F64, point: Point) {
  claim if Zone(rings) returns exact and Zone(rings, tolerance) returns tolerant {
    if exact.contains(point) { tolerant.contains(point) }
  }
}

// A cell that an edge touches counts as partly inside, unless that's a shared edge with the zone on
// both sides, or the cell is all within the tolerance of one edge.
internal fn Zone.overlap(self, cell: Cell) -> Overlap { @overlap_on(cell.face(), cell.triangle()) }

inline fn Zone.overlap_on(self, face: Face, triangle: Triangle) -> Overlap {
  border = @borders[face]
  drawn = border.overlap(Probe { triangle, margin: margins.for_cells.edge_on_plane })
  if drawn == :inside { return :inside }

  reach = (@reach else return drawn) + margins.for_cells.tolerance_in_radians
  if drawn == :outside and not border.any_strip(reach, triangle, strip => strip.touches(triangle)) {
    return :outside
  }

  // Neither shortcut changes the answer. A strip is too narrow for a larger triangle, and has to
  // touch a corner of one that it holds.
  if triangle.size.abs() > 3.0 * reach { return :partly }
  corner = Triangle { sides: triangle.corners()[0], size: 0.0 }
  if border.any_strip(reach, corner, strip => strip.holds(triangle)) { :inside } else { :partly }
}

internal fn Zone.child_overlaps(self, parent: Cell) -> Overlaps {
  var touched: u8 = 0, partly: u8 = 0
  for digit, triangle in parent.triangle().children() {
    overlap = @overlap_on(parent.face(), triangle)
    if overlap != :outside { touched |= u8(1) << digit }
    if overlap == :partly { partly |= u8(1) << digit }
  }

  Overlaps { touched, partly }
}
