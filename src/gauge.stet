// Measures cells against one circle, for one search. It asks the circle's ellipses where it can,
// since they're quick, and its Cap otherwise.

import ./cell { Cell, Level, max_level }
import ./circle { Cap, Circle }
import ./ellipse { Depths, Ellipse, Grandchildren }
import ./grid
import ./overlap { Overlap, Overlaps }

// Unless it's large, the circle gets an ellipse for a face when that's visited. Most searches never
// need the Cap, so it's made on first use.
pub type Gauge {
  pub readonly circle: Circle,
  has_ellipses: Bool,
  ellipses: [Ellipse; 8] = [ellipse.unused; 8],
  cap: Cap? = none,
}
  claim if @cap is some(made) { identical(made, @circle.cap()) }

pub inline fn Gauge.new(circle: Circle) -> Gauge {
  Gauge { circle, has_ellipses: circle.angle() <= ellipse.max_angle }
}

// Returns none if the circle is large, or reaches a seam.
pub inline fn Gauge.visit_enclosing_cell(edit self, finest_level: Level) -> Cell? {
  if not @has_ellipses { return none }

  toward = @circle.center.direction()
  face = Int(grid.face_toward(toward))
  @ellipses[face] = Ellipse(grid.mirrored(toward, face), @circle.angle())
  level = try @ellipses[face].enclosing_level()
  Cell.at(@circle.center, min(level, finest_level))
}

pub simd fn Gauge.visit_faces(edit self) -> [Overlap; 8] {
  var overlaps = [Overlap.outside; 8]
  cap = @made_cap()
  for face in 0..8 {
    overlaps[face] = cap.mirrored(face).overlap(Cell.from_face(face).triangle())
    if overlaps[face] == :partly and @has_ellipses {
      @ellipses[face] = Ellipse(grid.mirrored(@circle.center.direction(), face), @circle.angle())
    }
  }

  overlaps
}

pub inline fn Gauge.depths_in(self, cell: Cell) -> Depths {
  @ellipses[cell.face()].depths_in(cell.triangle())
}

// Measures the grandchildren of a triangle on the cell's face, which are `width` wide.
pub inline fn Gauge.grandchildren(self, cell: Cell, depths: Depths, width: F64) -> Grandchildren {
  if not @has_ellipses { return ellipse.unmeasured }
  @ellipses[cell.face()].grandchildren(depths, F32(width))
}

// The Cap's answer, for when an ellipse can't tell.
pub simd fn Gauge.child_overlaps(edit self, parent: Cell) -> Overlaps {
  @made_cap().mirrored(parent.face()).child_overlaps(parent.triangle())
}

inline fn Gauge.made_cap(edit self) -> Cap {
  cap = @cap else @circle.cap()
  @cap = cap
  cap
}

pub spec fn Gauge.without_cap(self) -> Gauge { Gauge { ..self, cap: none } }
