import random
import ./grid { Triangle }
import ./vector { Vector }

fn plain_overlap(rings: [List<Spot>], probe: Probe) -> Overlap {
  edges = rings.flat_map(ring => List.filled_by(ring.size - 1, i => (ring[i], ring[i + 1])))
  if edges.any(((from, to)) => probe.touches(from, to)) { return :partly }
  if edges.count(((from, to)) => probe.ray_crosses(from, to)) % 2 == 1 { :inside } else { :outside }
}

// A random walk on a grid, so that corners and probes are often in line with each other.
fn any_ring(edit rng: random.Rng) -> List<Spot> {
  var x = rng.below(64), y = rng.below(64)
  corners = List.filled_by(1 + rng.below(1 << rng.below(8)), _ => {
    (x, y) = (x + rng.between(-3, 3), y + rng.between(-3, 3))
    Spot { x: F64(x) / 128.0, y: F64(y) / 128.0 }
  })

  corners + [corners[0]]
}

test "opening only the boxes at a probe gives the same answer as trying every edge" (seed: u32) {
  var rng = random.new(seed)
  rings = List.filled_by(rng.below(12), _ => any_ring(edit rng))
  border = Border(rings)
  for _ in 0..40 {
    (x, y) = (F64(rng.below(128)) / 256.0, F64(rng.below(128)) / 256.0)
    size = F64(rng.between(-1, 1)) / F64(8 << rng.below(7))
    triangle = Triangle { sides: Vector { x, y, z: 1.0 - size - x - y }, size }
    probe = Probe { triangle, margin: 3e-14 }
    expect border.overlap(probe) == plain_overlap(rings, probe)
  }
}
