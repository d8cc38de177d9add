// Cuts a ring down to the part that's on one face.

import ./cell { Face }
import ./grid
import ./plane { Spot }
import ./vector { Vector }

// Rings are cut off this far outside a face, so that the edges along the cut touch nothing in it.
// That's over 6 km, which has to be more than any zone's tolerance.
const apron = 1.0 / 1024.0

// The corners of a flat ring that has the same inside and edges on `face` as a ring of unit vectors
// does. Its first corner is repeated at the end. It has none if the ring is clear of the face.
pub fn flatten(ring: [Vector], face: Face) -> List<Spot> {
  var rest = ring.map(corner => grid.mirrored(corner, face))
  rest = cut(rest, Vector { x: 1.0 + apron, y: apron, z: apron })
  rest = cut(rest, Vector { x: apron, y: 1.0 + apron, z: apron })
  rest = cut(rest, Vector { x: apron, y: apron, z: 1.0 + apron })

  var spots = rest.map(corner => Spot.toward(corner))
  if spots.is_empty() { return spots }

  // A ring that's too small to measure still keeps one edge, of no length.
  spots.push(spots[0])
  spots.dedup()
  if spots.size == 1 { spots.push(spots[0]) }
  spots
}

// The part of a ring that's in the hemisphere around `pole`, by Sutherland and Hodgman's method.
fn cut(ring: [Vector], pole: Vector) -> List<Vector> {
  var kept = List<Vector>()
  var from = ring.last() else return kept
  for to in ring {
    // This rounds the same whichever way the edge runs.
    (from_height, to_height) = (from.dot(pole), to.dot(pole))
    if (from_height < 0.0) != (to_height < 0.0) {
      crossing = from.times(to_height.abs()).plus(to.times(from_height.abs()))
      kept.push(crossing.times(1.0 / (from_height.abs() + to_height.abs())))
    }

    if to_height >= 0.0 { kept.push(to) }
    from = to
  }

  kept
}
