// Follows a region's edge down through the cells. It measures a circle by its ellipses where it
// can, and by its Cap otherwise. A zone measures for itself.

import ./cell { Cell, Level, max_level }
import ./circle { Cap, Circle }
import ./ellipse { Depths, Ellipse, Grandchildren }
import ./grid
import ./laws
import ./overlap { Overlap, Overlaps }
import ./zone { Zone }

// What a covering is made for.
pub type Region = circle(Circle) | zone(read Zone)

// Most searches never need the Cap, so it's made on first use.
pub type Outline { pub readonly shape: Shape, cap: Cap? = none }
  claim if @cap is some(made) and @shape.region is :circle(circle) { identical(made, circle.cap()) }

// Unless it's large, a circle has an ellipse for each face that it touches.
pub type Shape {
  pub readonly region: Region,
  has_ellipses: Bool,
  ellipses: [Ellipse; 8] = [ellipse.unused; 8],
}

// A cell that's partly in the region. `children` is none unless an ellipse could tell.
pub data Piece { cell: Cell, level: Level, depths: Depths, children: Overlaps? }

pub inline fn Outline.new(region: Region) -> Outline {
  has_ellipses = region is :circle(circle) and circle.angle() <= ellipse.max_angle
  Outline { shape: Shape { region, has_ellipses } }
}

// The smallest cell that holds the whole circle, and is no finer than `finest_level`. Returns none
// for a zone, or a circle that's large or reaches a seam. Then the caller has to call
// `visit_faces`.
pub inline fn Outline.visit_enclosing_cell(edit self, finest_level: Level) -> Cell? {
  :circle(circle) = @shape.region else return none
  if not @shape.has_ellipses { return none }

  toward = circle.center.direction()
  face = Int(grid.face_toward(toward))
  @shape.ellipses[face] = Ellipse(grid.mirrored(toward, face), circle.angle())
  level = try @shape.ellipses[face].enclosing_level()
  Cell.at(circle.center, min(level, finest_level))
}

// Says how the region overlaps each face, and gets ready to measure in those.
pub simd fn Outline.visit_faces(edit self) -> [Overlap; 8] {
  var overlaps = [Overlap.outside; 8]
  match @shape.region {
    :circle(circle) => {
      cap = @made_cap(circle)
      for face in 0..8 {
        overlaps[face] = cap.mirrored(face).overlap(Cell.from_face(face).triangle())
        if overlaps[face] == :partly and @shape.has_ellipses {
          @shape.ellipses[face] =
            Ellipse(grid.mirrored(circle.center.direction(), face), circle.angle())
        }
      }
    }
    :zone(zone) => {
      for face in 0..8 { overlaps[face] = zone.overlap(Cell.from_face(face)) }
    }
  }

  overlaps
}

// The piece for a cell that's partly in the region, on a face that has been visited.
pub inline fn Shape.piece(self, cell: Cell) -> Piece {
  level = cell.level()
  depths = @ellipses[cell.face()].depths_in(cell.triangle())

  // A triangle has the same depths as one that's twice as wide and has it at its z corner.
  Piece { cell, level, depths, children: @measure(cell, depths, level + 1).under(3) }
}

pub inline fn Outline.children(edit self, piece: Piece) -> Overlaps {
  claim @shape.verdict(piece) == result

  piece.children else @exact_children(piece.cell)
}

simd fn Outline.exact_children(edit self, parent: Cell) -> Overlaps {
  match @shape.region {
    :circle(circle) => @made_cap(circle).mirrored(parent.face()).child_overlaps(parent.triangle())
    :zone(zone) => zone.child_overlaps(parent)
  }
}

inline fn Outline.made_cap(edit self, circle: Circle) -> Cap {
  proved require @shape.region is :circle(ours) and identical(ours, circle)

  cap = @cap else circle.cap()
  @cap = cap
  cap
}

// A split needs the overlaps of each child's children, and they all fit in one vector.
pub inline fn Shape.grandchildren(self, piece: Piece) -> Grandchildren {
  claim never panics

  @measure(piece.cell, piece.depths, piece.level + 2)
}

inline fn Shape.measure(self, cell: Cell, depths: Depths, level: Int) -> Grandchildren {
  if not @has_ellipses { return ellipse.unmeasured }
  @ellipses[cell.face()].grandchildren(depths, F32(widths[level]))
}

// The piece for a child that's partly in the region.
pub inline fn Piece.child(self, digit: Int, grandchildren: Grandchildren) -> Piece {
  require 0 <= digit < 4

  Piece {
    cell: @cell.child(digit),
    level: @level + 1,
    depths: @depths.in_child(digit, widths[@level + 1]),
    children: grandchildren.under(digit),
  }
}

// A cell's width on its face's plane, by level. Measuring can look two levels below a leaf.
const widths = List.filled_by(max_level + 3, level => 1.0 / F64(1 << level))

// What follows is only for claims. It says which leaves the geometry rules out, whatever the search
// does with its answers.

// Says whether some cell on the way down to `leaf` is judged to be outside the region.
pub spec fn is_judged_outside(region: Region, finest_level: Level, leaf: Cell) -> Bool {
  (shape, start) = first_look(region, finest_level) else return false
  match start {
    :within(cell) => not cell.contains(leaf) or shape.rules_out_below(cell, leaf)
    :faces(overlaps) => shape.rules_out_on_face(overlaps[leaf.face()], leaf)
  }
}

type Start = within(Cell) | faces([Overlap; 8])

// The results of these three are optional so that a proof needn't show that they return.
fn first_look(region: Region, finest_level: Level) -> (Shape, Start)? {
  var outline = Outline(region)
  if outline.visit_enclosing_cell(finest_level) is some(cell) {
    return (outline.shape, :within(cell))
  }

  overlaps = outline.visit_faces()
  (outline.shape, :faces(overlaps))
}

pub fn Shape.verdict(self, piece: Piece) -> Overlaps? {
  piece.children else match @region {
    :circle(circle) =>
      circle.cap().mirrored(piece.cell.face()).child_overlaps(piece.cell.triangle())
    :zone(zone) => zone.child_overlaps(piece.cell)
  }
}

fn Shape.known_piece(self, cell: Cell) -> Piece? { @piece(cell) }

pub spec fn Shape.rules_out_on_face(self, overlap: Overlap, leaf: Cell) -> Bool {
  overlap == :outside or overlap == :partly and @rules_out_below(Cell.from_face(leaf.face()), leaf)
}

pub spec fn Shape.rules_out_below(self, cell: Cell, leaf: Cell) -> Bool {
  @known_piece(cell) is some(piece) and @rules_out(piece, leaf)
}

// The same, from a piece that has the leaf in it.
pub spec fn Shape.rules_out(self, piece: Piece, leaf: Cell) -> Bool {
  decreases max_level - piece.level

  if not (piece.level == piece.cell.level() < max_level) { return false }
  children = @verdict(piece) else return false
  digit = laws.digit_toward(piece.cell, leaf)
  not has_digit(children.touched, digit)
    or has_digit(children.partly, digit)
      and @rules_out(piece.child(digit, @grandchildren(piece)), leaf)
}

pub spec fn has_digit(digits: u8, digit: Int) -> Bool {
  require 0 <= digit < 4

  ((digits >> digit) & 1) == 1
}
