// The part of a zone's border that's on one face.

import ./flat_ring { FlatRing }
import ./grid { Triangle }
import ./overlap { Overlap }
import ./probe { Probe }
import ./sharing { Separated }
import ./strip { Strip }
import ./tree { Tree }

// The loops say what's inside. The lines are shared edges that have the same on both sides, so they
// only add to the zone where the loops leave it out.
pub type Border { loops: Tree, lines: Tree }

pub fn Border.new(take rings: List<FlatRing>) -> Border {
  Separated { loops, lines } = sharing.separate(rings)
  Border { loops: Tree.of_rings(loops), lines: Tree.of_edges(lines) }
}

pub fn Border.overlap(self, probe: Probe) -> Overlap {
  enclosed = @loops.overlap(probe)
  if enclosed == :outside and @lines.touches(probe) { :partly } else { enclosed }
}

// Says whether the strip along some edge passes a test. Only a strip that touches `triangle` may
// pass, and if one does, so must any that has it inside. Then a stretch can be skipped if the strip
// around its box fails.
pub fn Border.any_strip(
  self,
  reach: F64,
  triangle: Triangle,
  passes: readonly fn(Strip) -> Bool,
) -> Bool {
  @loops.any_strip(reach, triangle, passes) or @lines.any_strip(reach, triangle, passes)
}
