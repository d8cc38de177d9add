// Follows a circle's edge down through the cells. It measures by the circle's ellipses where it
// can, and by its Cap otherwise.

import ./cell { Cell, Level, max_level }
import ./circle { Cap, Circle, Overlap, Overlaps }
import ./ellipse { Depths, Ellipse, Grandchildren }
import ./grid

pub type Outline {
  circle: Circle,

  // Unless it's large, a circle has an ellipse for each face that it touches.
  is_large: Bool,
  ellipses: [Ellipse; 8] = [ellipse.unused; 8],

  // Most searches never need this, so it's made on first use.
  cap: Cap? = none,
}

// A cell that's partly in the circle. `children` is none if they were too close to call.
pub data Piece { cell: Cell, level: Level, depths: Depths, children: Overlaps? }

pub inline fn Outline.new(circle: Circle) -> Outline {
  Outline { circle, is_large: circle.angle() > ellipse.max_angle }
}

// The smallest cell that holds the whole circle, and is no finer than `finest_level`. Returns none
// if the circle is large, or reaches a seam, and then the caller has to call `visit_faces`.
pub inline fn Outline.visit_enclosing_cell(edit self, finest_level: Level) -> Cell? {
  if @is_large { return none }

  toward = @circle.center.direction()
  face = Int(grid.face_toward(toward))
  @ellipses[face] = Ellipse(grid.mirrored(toward, face), @circle.angle())
  level = try @ellipses[face].enclosing_level()
  Cell.at(@circle.center, min(level, finest_level))
}

// Says how the circle overlaps each face, and gets ready to measure in those.
pub simd fn Outline.visit_faces(edit self) -> [Overlap; 8] {
  cap = @made_cap()
  var overlaps = [Overlap.outside; 8]
  for face in 0..8 {
    overlaps[face] = cap.mirrored(face).overlap(Cell.from_face(face).triangle())
    if overlaps[face] == :partly and not @is_large {
      @ellipses[face] = Ellipse(grid.mirrored(@circle.center.direction(), face), @circle.angle())
    }
  }

  overlaps
}

// The piece for a cell that's partly in the circle, on a face that has been visited.
pub inline fn Outline.piece(self, cell: Cell) -> Piece {
  level = cell.level()
  depths = @ellipses[cell.face()].depths_in(cell.triangle())

  // A triangle has the same depths as one that's twice as wide and has it at its z corner.
  Piece { cell, level, depths, children: @measure(cell, depths, level + 1).under(3) }
}

pub inline fn Outline.children(edit self, piece: Piece) -> Overlaps {
  piece.children else @exact_children(piece.cell)
}

simd fn Outline.exact_children(edit self, parent: Cell) -> Overlaps {
  @made_cap().mirrored(parent.face()).child_overlaps(parent.triangle())
}

inline fn Outline.made_cap(edit self) -> Cap {
  cap = @cap else @circle.cap()
  @cap = cap
  cap
}

// A split needs the overlaps of each child's children, and they all fit in one vector.
pub inline fn Outline.grandchildren(self, piece: Piece) -> Grandchildren {
  @measure(piece.cell, piece.depths, piece.level + 2)
}

inline fn Outline.measure(self, cell: Cell, depths: Depths, level: Int) -> Grandchildren {
  if @is_large { return ellipse.unmeasured }
  @ellipses[cell.face()].grandchildren(depths, F32(widths[level]))
}

// The piece for a child that's partly in the circle.
pub inline fn Piece.child(self, digit: Int, grandchildren: Grandchildren) -> Piece {
  require 0 <= digit < 4

  Piece {
    cell: @cell.child(digit),
    level: @level + 1,
    depths: @depths.in_child(digit, widths[@level + 1]),
    children: grandchildren.under(digit),
  }
}

// A cell's width on its face's plane, by level. Measuring can look two levels below a leaf.
const widths = List.filled_by(max_level + 3, level => 1.0 / F64(1 << level))
