// Takes the edges that rings share out of those rings.
//
// Crossing an edge swaps inside and outside once for each time that it's given. So if that's an
// even number, both sides are the same, and the edge is only a line. The other edges still meet an
// even number of times at each corner, so they can be joined into loops that enclose what the rings
// did.

import ./plane { Spot }

// Each ring ends by repeating its first corner. A line is a ring that goes there and back.
pub data Separated { loops: List<List<Spot>>, lines: List<List<Spot>> = [] }

// Its ends are in order, whichever way its ring runs.
type Edge { low: Spot, high: Spot, ring: Int }

// A ring that shares no edge with another is kept as it is, even if it repeats an edge of its own.
pub fn separate(take rings: List<List<Spot>>) -> Separated {
  if rings.size < 2 { return Separated { loops: rings } }

  edges = sorted_edges(rings)
  groups = edges.chunks_by(edge => (edge.low, edge.high))
  var shares = List.filled(rings.size, false)
  for copies in groups {
    if copies.any(edge => edge.ring != copies[0].ring) {
      for edge in copies { shares[edge.ring] = true }
    }
  }

  var loose = List<Edge>(), lines = List<List<Spot>>()
  for copies in groups {
    edge = copies[0]
    if not shares[edge.ring] { continue }
    if copies.size % 2 == 0 {
      lines.push([edge.low, edge.high, edge.low])
    } else {
      loose.push(edge)
    }
  }

  var loops = join(loose)
  for ring, corners in take rings {
    if not shares[ring] { loops.push(corners) }
  }

  Separated { loops, lines }
}

fn sorted_edges(rings: [List<Spot>]) -> List<Edge> {
  var edges = List<Edge>()
  for ring, corners in rings {
    for i in 1..corners.size {
      (from, to) = (corners[i - 1], corners[i])
      edges.push(Edge { low: min(from, to), high: max(from, to), ring })
    }
  }

  edges.sort_by(edge => (edge.low, edge.high))
  edges
}

// An even number of the edges have to end at each corner.
fn join(edges: [Edge]) -> List<List<Spot>> {
  // An edge's ends are next to each other, so `end ^ 1` is the other one.
  ends = edges.flat_map(edge => [edge.low, edge.high])

  // Any pairs would do at a corner, but pairing the ends in turn around it keeps a loop's boxes
  // thin.
  var in_turn = List.filled_by(ends.size, end => end), partners = List.filled(ends.size, 0)
  in_turn.sort_by(end => (ends[end], ends[end].bearing_to(ends[end ^ 1])))
  for i, end in in_turn { partners[end] = in_turn[i ^ 1] }

  var loops = List<List<Spot>>(), is_used = List.filled(edges.size, false)
  for first in 0..edges.size {
    if is_used[first] { continue }

    var end = 2 * first, corners: List<Spot> = [ends[end]]
    while not is_used[end / 2] {
      is_used[end / 2] = true
      corners.push(ends[end ^ 1])
      end = partners[end ^ 1]
    }

    loops.push(corners)
  }

  loops
}
