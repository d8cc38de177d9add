// A tree of boxes around stretches of a border.
//
// A probe that touches no edge is all inside or all outside, and it's inside if a ray from it
// crosses an odd number of edges. But that needn't follow the ray. A stretch and the straight line
// between its ends make a loop in its box, which a ray from outside crosses an even number of
// times. So the line can stand in for the stretch, and only the boxes at the probe have to be
// opened.

import ./bounds { Bounds }
import ./grid { Triangle }
import ./halving
import ./overlap { Overlap }
import ./plane { Spot }
import ./probe { Probe }
import ./strip { Strip }

// Each stretch is followed by those that it's divided into.
pub type Tree { stretches: List<Stretch> = [] }

// Part of a ring, or some whole rings, which end where they start. `parts` counts the stretches in
// it at every depth. Only one that has none lists its corners.
type Stretch { bounds: Bounds, from: Spot, to: Spot, parts: Size = 0, corners: List<Spot> = [] }

// A stretch with more edges than this is divided.
const most_edges = 8

pub fn Tree.new(take rings: List<List<Spot>>) -> Tree {
  // This keeps the way that the rings were written from shaping the tree.
  for edit ring in rings { start_at_least_corner(edit ring) }
  rings.sort()

  var tree = Tree {}
  if not rings.is_empty() { tree.add_rings(edit rings) }
  tree
}

// The ring then runs toward the lesser of that corner's neighbors.
fn start_at_least_corner(edit ring: List<Spot>) {
  last = ring.size - 1
  first = ring.find_min_by(corner => corner) else panic("a ring has corners")
  ring[..last].rotate_left(first)
  ring[last] = ring[0]
  if ring[last - 1] < ring[1] { ring.reverse() }
}

fn Tree.add_rings(edit self, edit rings: [List<Spot>]) {
  require rings.size > 0
  claim terminates
  decreases rings.size

  if rings is [only] { return @add_stretch(only) }

  (at, half, bounds) = (@stretches.size, rings.size / 2, Bounds(rings.join([])))
  @stretches.push(Stretch { bounds, from: rings[0][0], to: rings[0][0] })
  halving.sort_into_halves(edit rings, bounds)
  @add_rings(edit rings[..half])
  @add_rings(edit rings[half..])
  @stretches[at].parts = @stretches.size - at - 1
}

// allow(deep-input): Each call has half as many edges.
fn Tree.add_stretch(edit self, corners: [Spot]) {
  claim terminates
  decreases corners.size

  (at, edges) = (@stretches.size, corners.size - 1)
  @stretches.push(Stretch { bounds: Bounds(corners), from: corners[0], to: corners[edges] })
  if edges <= most_edges {
    @stretches[at].corners = corners
    return
  }

  @add_stretch(corners[..=edges / 2])
  @add_stretch(corners[edges / 2..])
  @stretches[at].parts = @stretches.size - at - 1
}

pub fn Tree.overlap(self, probe: Probe) -> Overlap {
  var is_inside = false, at = 0
  while at < @stretches.size {
    stretch = @stretches[at]
    at += 1
    if not probe.may_touch(stretch.bounds) {
      if probe.ray_crosses(stretch.from, stretch.to) { is_inside = not is_inside }
      at += stretch.parts
      continue
    }

    for i in 1..stretch.corners.size {
      (from, to) = (stretch.corners[i - 1], stretch.corners[i])
      if probe.touches(from, to) { return :partly }
      if probe.ray_crosses(from, to) { is_inside = not is_inside }
    }
  }

  if is_inside { :inside } else { :outside }
}

pub fn Tree.any_strip(self, reach: F64, triangle: Triangle, passes: fn(Strip) -> Bool) -> Bool {
  // This is much quicker than a strip, but can reach nearly four times as far.
  probe = Probe { triangle, margin: 1.5 * reach }
  var at = 0
  while at < @stretches.size {
    stretch = @stretches[at]
    at += 1
    if not (probe.may_touch(stretch.bounds) and passes(Strip.around(stretch.bounds, reach))) {
      at += stretch.parts
      continue
    }

    for i in 1..stretch.corners.size {
      (from, to) = (stretch.corners[i - 1], stretch.corners[i])
      if probe.touches(from, to) and passes(Strip { from, to, reach }) { return true }
    }
  }

  false
}
