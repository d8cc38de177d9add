// Rings on a face's plane, and how a ring on the globe is cut down to one.

import ./cell { Face }
import ./grid
import ./margins { apron }
import ./plane { Spot }
import ./vector { Vector }

// Each corner is joined to the next, and the last to the first. A ring that's too small to measure
// has just one corner, and so one edge of no length.
pub data FlatRing { corners: List<Spot> } where corners.size > 0

// A flat ring that has the same inside and edges on `face` as a ring of unit vectors does. Returns
// none if the ring is clear of the face.
pub fn flatten(ring: [Vector], face: Face) -> FlatRing? {
  var rest = ring.map(corner => grid.mirrored(corner, face))
  rest = cut(rest, Vector { x: 1.0 + apron, y: apron, z: apron })
  rest = cut(rest, Vector { x: apron, y: 1.0 + apron, z: apron })
  rest = cut(rest, Vector { x: apron, y: apron, z: 1.0 + apron })
  if rest.is_empty() { return none }

  var corners = rest.map(corner => Spot.toward(corner))
  corners.dedup()
  if corners is [first, .., last] and first == last { _ = corners.pop() }
  FlatRing { corners }
}

// The part of a ring that's in the hemisphere around `pole`, by Sutherland and Hodgman's method.
fn cut(ring: [Vector], pole: Vector) -> List<Vector> {
  var kept = List<Vector>()
  var from = ring.last() else return kept
  for to in ring {
    // This rounds the same whichever way the edge runs.
    (from_height, to_height) = (from.dot(pole), to.dot(pole))
    if (from_height < 0.0) != (to_height < 0.0) {
      crossing = from.times(to_height.abs()).plus(to.times(from_height.abs()))
      kept.push(crossing.times(1.0 / (from_height.abs() + to_height.abs())))
    }

    if to_height >= 0.0 { kept.push(to) }
    from = to
  }

  kept
}
