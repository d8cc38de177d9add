// The part of a zone's border that's on one face.

import ./circle { Overlap }
import ./plane { Probe, Spot }

pub type Border { rings: List<List<Spot>> }

// Each ring ends by repeating its first corner.
pub fn Border.new(rings: [List<Spot>]) -> Border { Border { rings } }

// A probe that touches no edge is all inside or all outside, and it's inside if a ray from it
// crosses an odd number of them.
pub fn Border.overlap(self, probe: Probe) -> Overlap {
  var is_inside = false
  for corners in @rings {
    for i in 1..corners.size {
      if probe.touches(corners[i - 1], corners[i]) { return :partly }
      if probe.ray_crosses(corners[i - 1], corners[i]) { is_inside = not is_inside }
    }
  }

  if is_inside { :inside } else { :outside }
}
