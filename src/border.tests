import random
import ./helpers { turning_point }
import ./vector { Vector }

fn edges_of(rings: [List<Spot>]) -> List<(Spot, Spot)> {
  rings.flat_map(ring => List.filled_by(ring.size - 1, i => (ring[i], ring[i + 1])))
}

fn plain_overlap(rings: [List<Spot>], probe: Probe) -> Overlap {
  edges = edges_of(rings)
  if edges.any(((from, to)) => probe.touches(from, to)) { return :partly }
  if edges.count(((from, to)) => probe.ray_crosses(from, to)) % 2 == 1 { :inside } else { :outside }
}

// A random walk on a grid, so that corners and probes are often in line with each other.
fn any_ring(edit rng: random.Rng) -> List<Spot> {
  var x = rng.below(64), y = rng.below(64)
  corners = List.filled_by(1 + rng.below(1 << rng.below(8)), _ => {
    (x, y) = (x + rng.between(-3, 3), y + rng.between(-3, 3))
    Spot { x: F64(x) / 128.0, y: F64(y) / 128.0 }
  })

  corners + [corners[0]]
}

test "opening only the boxes at a probe gives the same answer as trying every edge" (seed: u32) {
  var rng = random.new(seed)
  rings = List.filled_by(rng.below(12), _ => any_ring(edit rng))
  border = Border(rings)
  for _ in 0..40 {
    (x, y) = (F64(rng.below(128)) / 256.0, F64(rng.below(128)) / 256.0)
    size = F64(rng.between(-1, 1)) / F64(8 << rng.below(7))
    triangle = Triangle { sides: Vector { x, y, z: 1.0 - size - x - y }, size }
    probe = Probe { triangle, margin: 3e-14 }
    expect border.overlap(probe) == plain_overlap(rings, probe)
  }
}

// The rings shrink to a few kilometers, anywhere on the face, since its plane stretches unevenly.
test "the search for a strip finds one at the very reach where trying every edge does" (seed: u32) {
  var rng = random.new(seed)
  left = [0.0, 1.0 / 3.0, 0.5, 1.0, rng.float()][rng.below(5)]
  bottom = (1.0 - left) * [0.0, 0.5, 1.0, rng.float()][rng.below(4)]
  rings = List.filled_by(1 + rng.below(4), _ => {
    any_ring(edit rng).map(spot => Spot { x: left + spot.x / 1024.0, y: bottom + spot.y / 1024.0 })
  })

  (border, edges) = (Border(rings), edges_of(rings))
  for _ in 0..10 {
    (x, y) = (left + rng.float() / 2048.0, bottom + rng.float() / 2048.0)
    size = F64(rng.between(-1, 1)) / F64(8192 << rng.below(7))
    triangle = Triangle { sides: Vector { x, y, z: 1.0 - size - x - y }, size }
    (enough, short) = turning_point(0.01, 1e-13, reach => {
      border.any_strip(reach, triangle, strip => strip.touches(triangle))
    })

    expect edges.any(((from, to)) => Strip { from, to, reach: enough }.touches(triangle))
    if short > 1e-13 {
      expect not edges.any(((from, to)) => Strip { from, to, reach: short }.touches(triangle))
    }
  }
}
