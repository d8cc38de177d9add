import math { tau }
import random
import ./helpers { turning_point }
import ./plane { Spot }
import ./tree { boxes_opened }
import ./vector { Vector }

fn edges_of(rings: [FlatRing]) -> List<(Spot, Spot)> {
  rings.flat_map(ring => {
    corners = ring.corners
    List.filled_by(corners.size, i => (corners[i], corners[(i + 1) % corners.size]))
  })
}

fn plain_overlap(edges: [(Spot, Spot)], probe: Probe) -> Overlap {
  if edges.any(((from, to)) => probe.touches(from, to)) { return :partly }
  if edges.count(((from, to)) => probe.ray_crosses(from, to)) % 2 == 1 { :inside } else { :outside }
}

// A random walk on a grid, so that corners and probes are often in line with each other.
fn any_ring(edit rng: random.Rng) -> FlatRing {
  var x = rng.below(64), y = rng.below(64)
  corners = List.filled_by(1 + rng.below(1 << rng.below(8)), _ => {
    (x, y) = (x + rng.between(-3, 3), y + rng.between(-3, 3))
    Spot { x: F64(x) / 128.0, y: F64(y) / 128.0 }
  })

  FlatRing { corners }
}

test "opening only the boxes at a probe gives the same answer as trying every edge" (seed: u32) {
  var rng = random.new(seed)
  rings = List.filled_by(rng.below(12), _ => any_ring(edit rng))
  (tree, edges) = (Tree.of_rings(rings), edges_of(rings))
  for _ in 0..40 {
    probe = any_probe(edit rng)
    expect tree.overlap(probe) == plain_overlap(edges, probe)
  }
}

fn any_probe(edit rng: random.Rng) -> Probe {
  (x, y) = (F64(rng.below(128)) / 256.0, F64(rng.below(128)) / 256.0)
  size = F64(rng.between(-1, 1)) / F64(8 << rng.below(7))
  Probe {
    triangle: Triangle { sides: Vector { x, y, z: 1.0 - size - x - y }, size },
    margin: 3e-14,
  }
}

// With only nine places for corners, rings share edges any number of times, and many meet at each.
test "a probe on shared edges is inside just when the zone is on both sides of them" (seed: u32) {
  var rng = random.new(seed)
  var places = List.filled_by(9, i => Spot { x: F64(i % 3) / 4.0, y: F64(i / 3) / 4.0 })
  rings = List.filled_by(rng.below(12), _ => {
    rng.shuffle(edit places)
    FlatRing { corners: places[..rng.between(3, 6)] }
  })

  (border, edges) = (Border(rings), edges_of(rings))
  dividing =
    edges.filter(((a, b)) => edges.count(edge => edge == (a, b) or edge == (b, a)) % 2 == 1)
  for _ in 0..40 {
    probe = any_probe(edit rng)
    is_enclosed = plain_overlap(dividing, probe) == :inside
    expect border.overlap(probe) == if is_enclosed { :inside } else { plain_overlap(edges, probe) }
  }
}

test "a ring that only repeats an edge of its own is left as it was drawn" {
  (a, b, c) = (Spot { x: 0.0, y: 0.0 }, Spot { x: 0.5, y: 0.0 }, Spot { x: 0.0, y: 0.5 })
  (middle, apart) = (Spot { x: 0.1, y: 0.1 }, Spot { x: 0.6, y: 0.0 })
  rings: List<FlatRing> = [
    FlatRing { corners: [a, middle, a, b, c] },
    FlatRing { corners: [b, apart, Spot { x: 0.6, y: 0.1 }] },
  ]

  expect sharing.separate(rings) == Separated { loops: rings }
}

// The rings shrink to a few kilometers, anywhere on the face, since its plane stretches unevenly.
test "the search for a strip finds one at the very reach where trying every edge does" (seed: u32) {
  var rng = random.new(seed)
  left = [0.0, 1.0 / 3.0, 0.5, 1.0, rng.float()][rng.below(5)]
  bottom = (1.0 - left) * [0.0, 0.5, 1.0, rng.float()][rng.below(4)]
  rings = List.filled_by(1 + rng.below(4), _ => {
    large = any_ring(edit rng).corners
    corners = large.map(spot => Spot { x: left + spot.x / 1024.0, y: bottom + spot.y / 1024.0 })
    FlatRing { corners }
  })

  (border, edges) = (Border(rings), edges_of(rings))
  for _ in 0..10 {
    (x, y) = (left + rng.float() / 2048.0, bottom + rng.float() / 2048.0)
    size = F64(rng.between(-1, 1)) / F64(8192 << rng.below(7))
    triangle = Triangle { sides: Vector { x, y, z: 1.0 - size - x - y }, size }
    (enough, short) = turning_point(0.01, 1e-13, reach => {
      border.any_strip(reach, triangle, strip => strip.touches(triangle))
    })

    expect edges.any(((from, to)) => Strip { from, to, reach: enough }.touches(triangle))
    if short > 1e-13 {
      expect not edges.any(((from, to)) => Strip { from, to, reach: short }.touches(triangle))
    }
  }
}

// Thin rings that don't overlap: around a hub, off a hub's rim, or side by side.
type Layout = fan | pinwheel | comb

// They're in order, and start at their sharp ends. Their lengths are often ragged.
fn Layout.rings(self, count: Int, edit rng: random.Rng) -> List<FlatRing> {
  (start, sweep, raggedness) = (tau * rng.float(), tau / F64(1 << rng.below(4)), F64(rng.below(2)))
  (hub, step) = (Spot { x: 0.3, y: 0.3 }, sweep / F64(count))
  List.filled_by(count, i => {
    angle = start + step * F64(i)
    (root, heading) = match self {
      :fan => (hub, angle)
      :pinwheel => (moved(hub, 0.002, angle), angle + 1.0)
      :comb => (moved(hub, 0.01 * step * F64(i), start), start + 1.5)
    }

    length = 0.01 * (1.0 - 0.9 * raggedness * rng.float())
    FlatRing {
      corners: [root, moved(root, length, heading), moved(root, length, heading + step / 2.0)],
    }
  })
}

fn moved(spot: Spot, length: F64, heading: F64) -> Spot {
  Spot { x: spot.x + length * heading.cos(), y: spot.y + length * heading.sin() }
}

// The same rings in another order. They may also start at other corners, and run the other way.
fn rewritten(rings: [FlatRing], edit rng: random.Rng) -> List<FlatRing> {
  keeps_starts = rng.below(2) == 0
  var all = rings.map(ring => {
    first = if keeps_starts { 0 } else { rng.below(ring.corners.size) }
    var corners = ring.corners[first..] + ring.corners[..first]
    if rng.below(2) == 1 { corners[1..].reverse() }
    FlatRing { corners }
  })

  rng.shuffle(edit all)
  all
}

fn Border.boxes_at(self, spot: Spot) -> Int {
  probe = Probe { triangle: Triangle { sides: spot.direction(), size: 0.0 }, margin: 3e-14 }
  boxes_opened(@loops, probe) + boxes_opened(@lines, probe)
}

// The tree has 11 levels. A point is usually in one or two boxes of each, and this allows four.
fn expect_few_boxes(layout: Layout, seed: u32) {
  var rng = random.new(seed)
  rings = layout.rings(1024, edit rng)
  spots = List.filled_by(40, _ => rings[rng.below(rings.size)].corners[1])
  for border in [Border(rings), Border(rewritten(rings, edit rng))] {
    expect spots.sum(spot => border.boxes_at(spot)) <= 4 * 11 * spots.size
  }
}

test "a point is in few boxes, however the rings are written" (layout: Layout, seed: u32) {
  expect_few_boxes(layout, seed)
}

test "a point is in few boxes of a fan whose two sides take turns when its rings are sorted" {
  expect_few_boxes(:fan, 3_103_924_962)
}
