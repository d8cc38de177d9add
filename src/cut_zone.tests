// A zone that's cut into rings which share edges, against the same zone in one piece.

import math { tau }
import random
import /globecells { cover_zone }
import ./cell { Cell, Level }
import ./helpers { Place, point_from }
import ./point { Point, earth_radius }
import ./rings { point_by_an_edge }
import ./zone { Zone }

type Budget = Int where 8 <= it <= 300

// An area that's cut like a cobweb, in a form that tests can generate. It's from centimeters to
// thousands of kilometers across, is often on a seam or a pole, and may have a hole in its middle.
data Web { center: Place, seed: u32 }

// The area's outline, and then the pieces that it's cut into.
fn Web.rings(self) -> (List<List<Point>>, List<List<Point>>) {
  var rng = random.new(@seed)
  (center, reach) = (@center.point(), 0.6 * (1e-8).pow(rng.float()))
  (count, layers) = (rng.between(4, 9), rng.between(1, 4))
  spokes = List.filled_by(count, i => {
    (reach * (0.3 + 0.7 * rng.float()), tau * (F64(i) + 0.8 * rng.float()) / F64(count))
  })

  threads = List.filled_by(layers + 1, layer => {
    spokes.map(((length, bearing)) => {
      if layer == 0 {
        center
      } else {
        point_from(center, length * F64(layer) / F64(layers), bearing)
      }
    })
  })

  hole = rng.below(layers)
  var pieces = List<List<Point>>()
  for layer in hole..layers {
    (inner, outer) = (threads[layer], threads[layer + 1])
    for i in 0..count {
      var piece: List<Point> = [inner[i], outer[i], outer[(i + 1) % count], inner[(i + 1) % count]]

      // Giving a piece twice more changes nothing.
      for _ in 0..if rng.below(8) == 0 { 3 } else { 1 } {
        piece.rotate_left(rng.below(4))
        pieces.push(if rng.below(2) == 0 { piece } else { piece.reversed() })
      }
    }
  }

  rng.shuffle(edit pieces)
  (if hole == 0 { [threads[layers]] } else { [threads[layers], threads[hole]] }, pieces)
}

test "cutting a zone into pieces doesn't change its covering" (
  web: Web,
  budget: Budget,
  finest: Level,
) {
  (outline, pieces) = web.rings()
  for level in [finest, 30] {
    expect cover_zone(Zone(pieces), budget, level) == cover_zone(Zone(outline), budget, level)
  }
}

// The search only knows a zone by these answers. Near the outline, a cut's own tolerance may take
// in a whole cell where no other edge's does.
test "with a tolerance, a cut never gives the search another cell to split" (web: Web) {
  var rng = random.new(web.seed)
  (outline, pieces) = web.rings()
  meters = [1000.0, 25.0, 1000.0 * (1e-9).pow(rng.float())][rng.below(3)]
  (whole, cut) = (Zone(outline, meters), Zone(pieces, meters))
  for _ in 0..10 {
    point = point_by_an_edge(edit rng, pieces, F64(rng.below(3)) * meters / earth_radius / 2.0)
    for level in 0..=30 {
      cell = Cell.at(point, level)
      expect cut.overlap(cell) == whole.overlap(cell)
        or whole.overlap(cell) == :partly and cut.overlap(cell) == :inside
    }
  }
}
