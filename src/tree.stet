// A tree of boxes around stretches of a border. It's built from chains, which are lists of corners
// that are each joined to the next: once around a ring, or along a lone edge.
//
// A probe that touches no edge is all inside or all outside, and it's inside if a ray from it
// crosses an odd number of edges. But that needn't follow the ray. A stretch and the straight line
// between its ends make a loop in its box, which a ray from outside crosses an even number of
// times. So the line can stand in for the stretch, and only the boxes at the probe have to be
// opened.

import ./bounds { Bounds }
import ./flat_ring { FlatRing }
import ./grid { Triangle }
import ./halving
import ./margins
import ./overlap { Overlap }
import ./plane { Edge, Spot }
import ./probe { Probe }
import ./strip { Strip }

// Each stretch is followed by those that it's divided into.
pub type Tree { stretches: List<Stretch> = [] }

// Part of a chain, or some whole chains. `from` and `to` are the ends of the line that stands in
// for it, which has no length for whole rings. `parts` counts the stretches in it at every depth.
// Only one that has none lists its corners.
type Stretch { bounds: Bounds, from: Spot, to: Spot, parts: Size = 0, corners: List<Spot> = [] }

// A stretch with more edges than this is divided.
const most_edges = 8

pub fn Tree.of_rings(take rings: List<FlatRing>) -> Tree {
  var chains = List<List<Spot>>()
  for ring in take rings { chains.push(chain_around(ring)) }
  Tree.of_chains(chains)
}

// These enclose nothing, so ask the tree whether a probe `touches` them, and not for its `overlap`.
pub fn Tree.of_edges(edges: [Edge]) -> Tree {
  Tree.of_chains(edges.map(edge => [edge.low, edge.high]))
}

// It starts at the least corner, and runs toward the lesser of that corner's neighbors. That keeps
// the way that the ring was written from shaping the tree.
fn chain_around(ring: FlatRing) -> List<Spot> {
  first = ring.corners.find_min_by(corner => corner) else panic("a ring has corners")
  var chain = ring.corners[first..] + ring.corners[..=first]
  if chain[chain.size - 2] < chain[1] { chain.reverse() }
  chain
}

fn Tree.of_chains(take chains: List<List<Spot>>) -> Tree {
  // This keeps the order that they came in from shaping the tree.
  chains.sort()

  var tree = Tree {}
  if not chains.is_empty() { tree.add_chains(edit chains) }
  tree
}

fn Tree.add_chains(edit self, edit chains: [List<Spot>]) {
  require chains.size > 0
  claim terminates
  decreases chains.size

  if chains is [only] { return @add_stretch(only) }

  (at, half, bounds) = (@stretches.size, chains.size / 2, Bounds(chains.join([])))
  @stretches.push(Stretch { bounds, from: chains[0][0], to: chains[0][0] })
  halving.sort_into_halves(edit chains, bounds)
  @add_chains(edit chains[..half])
  @add_chains(edit chains[half..])
  @stretches[at].parts = @stretches.size - at - 1
}

// allow(deep-input): Each call has half as many edges.
fn Tree.add_stretch(edit self, corners: [Spot]) {
  claim terminates
  decreases corners.size

  (at, edges) = (@stretches.size, corners.size - 1)
  @stretches.push(Stretch { bounds: Bounds(corners), from: corners[0], to: corners[edges] })
  if edges <= most_edges {
    @stretches[at].corners = corners
    return
  }

  @add_stretch(corners[..=edges / 2])
  @add_stretch(corners[edges / 2..])
  @stretches[at].parts = @stretches.size - at - 1
}

// Says how much of a probe is in what a tree's rings enclose.
pub fn Tree.overlap(self, probe: Probe) -> Overlap {
  var is_inside = false, at = 0
  while at < @stretches.size {
    stretch = @stretches[at]
    at += 1
    if not probe.may_touch(stretch.bounds) {
      if probe.ray_crosses(stretch.from, stretch.to) { is_inside = not is_inside }
      at += stretch.parts
      continue
    }

    for i in 1..stretch.corners.size {
      (from, to) = (stretch.corners[i - 1], stretch.corners[i])
      if probe.touches(from, to) { return :partly }
      if probe.ray_crosses(from, to) { is_inside = not is_inside }
    }
  }

  if is_inside { :inside } else { :outside }
}

pub fn Tree.touches(self, probe: Probe) -> Bool { @any_edge(probe, _ => true, (_, _) => true) }

pub fn Tree.any_strip(
  self,
  reach: F64,
  triangle: Triangle,
  passes: readonly fn(Strip) -> Bool,
) -> Bool {
  // This touches every edge whose strip touches the triangle, and is much quicker than a strip.
  probe = Probe { triangle, margin: margins.reach_on_plane(reach) }
  @any_edge(
    probe,
    bounds => passes(Strip.around(bounds, reach)),
    (from, to) => passes(Strip { from, to, reach }),
  )
}

// Says whether some edge that the probe touches passes a test. It skips the boxes that fail
// `opens`.
inline fn Tree.any_edge(
  self,
  probe: Probe,
  opens: fn(Bounds) -> Bool,
  passes: fn(Spot, Spot) -> Bool,
) -> Bool {
  var at = 0
  while at < @stretches.size {
    stretch = @stretches[at]
    at += 1
    if not (probe.may_touch(stretch.bounds) and opens(stretch.bounds)) {
      at += stretch.parts
      continue
    }

    for i in 1..stretch.corners.size {
      (from, to) = (stretch.corners[i - 1], stretch.corners[i])
      if probe.touches(from, to) and passes(from, to) { return true }
    }
  }

  false
}
