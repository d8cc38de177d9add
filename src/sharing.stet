// Takes the edges that rings share out of those rings.
//
// Crossing an edge swaps inside and outside once for each time that it's given. So if that's an
// even number, both sides are the same, and the edge is only a line. The other edges still meet an
// even number of times at each corner, so they can be joined into loops that enclose what the rings
// did.

import ./flat_ring { FlatRing }
import ./plane { Edge, Spot }

pub data Separated { loops: List<FlatRing>, lines: List<Edge> = [] }

// One time that a ring runs along an edge.
type Use { edge: Edge, ring: Int }

// A ring that shares no edge with another is kept as it is, even if it repeats an edge of its own.
pub fn separate(take rings: List<FlatRing>) -> Separated {
  if rings.size < 2 { return Separated { loops: rings } }

  all = sorted_uses(rings)
  groups = all.chunks_by(each => each.edge)
  var shares = List.filled(rings.size, false)
  for copies in groups {
    if copies.any(each => each.ring != copies[0].ring) {
      for each in copies { shares[each.ring] = true }
    }
  }

  var loose = List<Edge>(), lines = List<Edge>()
  for copies in groups {
    Use { edge, ring } = copies[0]
    if not shares[ring] { continue }
    if copies.size % 2 == 0 { lines.push(edge) } else { loose.push(edge) }
  }

  var loops = join(loose)
  for at, ring in take rings {
    if not shares[at] { loops.push(ring) }
  }

  Separated { loops, lines }
}

fn sorted_uses(rings: [FlatRing]) -> List<Use> {
  var all = List<Use>()
  for at, ring in rings {
    var from = ring.corners[ring.corners.size - 1]
    for to in ring.corners {
      all.push(Use { edge: Edge(from, to), ring: at })
      from = to
    }
  }

  all.sort_by(each => each.edge)
  all
}

// An even number of the edges have to end at each corner.
fn join(edges: [Edge]) -> List<FlatRing> {
  // An edge's ends are next to each other, so `end ^ 1` is the other one.
  ends = edges.flat_map(edge => [edge.low, edge.high])

  // Any pairs would do at a corner, but pairing the ends in turn around it keeps a loop's boxes
  // thin.
  var in_turn = List.filled_by(ends.size, end => end), partners = List.filled(ends.size, 0)
  in_turn.sort_by(end => (ends[end], ends[end].bearing_to(ends[end ^ 1])))
  for i, end in in_turn { partners[end] = in_turn[i ^ 1] }

  var loops = List<FlatRing>(), is_used = List.filled(edges.size, false)
  for first in 0..edges.size {
    if is_used[first] { continue }

    var end = 2 * first, corners = List<Spot>()
    while not is_used[end / 2] {
      is_used[end / 2] = true
      corners.push(ends[end])
      end = partners[end ^ 1]
    }

    loops.push(FlatRing { corners })
  }

  loops
}
