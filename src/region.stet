// What a covering is made for, and how a search follows its edge down through the cells.

import ./cell { Cell, Level, max_level }
import ./circle { Circle }
import ./ellipse { Depths, Grandchildren }
import ./gauge { Gauge }
import ./laws
import ./overlap { Overlap, Overlaps }
import ./zone { Zone }

pub type Region = circle(Gauge) | zone(read Zone)

pub inline fn of_circle(circle: Circle) -> Region { :circle(Gauge(circle)) }

// A cell that's partly in the region. `depths` is only for an ellipse, and `children` is none
// unless an ellipse could tell.
pub data Piece { cell: Cell, level: Level, depths: Depths, children: Overlaps? }

// The smallest cell that holds the whole region, and is no finer than `finest_level`. Returns none
// if there's no quick way to find one. Then the caller has to call `visit_faces`.
pub inline fn Region.visit_enclosing_cell(edit self, finest_level: Level) -> Cell? {
  match edit self {
    :circle(gauge) => gauge.visit_enclosing_cell(finest_level)
    :zone(_) => none
  }
}

// Says how the region overlaps each face, and gets ready to measure in those.
pub fn Region.visit_faces(edit self) -> [Overlap; 8] {
  match edit self {
    :circle(gauge) => gauge.visit_faces()
    :zone(zone) => {
      var overlaps = [Overlap.outside; 8]
      for face in 0..8 { overlaps[face] = zone.overlap(Cell.from_face(face)) }
      overlaps
    }
  }
}

// The piece for a cell that's partly in the region, on a face that has been visited.
pub inline fn Region.piece(self, cell: Cell) -> Piece {
  level = cell.level()
  depths = match self {
    :circle(gauge) => gauge.depths_in(cell)
    :zone(_) => Depths { x: 0.0, y: 0.0 }
  }

  // A triangle has the same depths as one that's twice as wide and has it at its z corner.
  Piece { cell, level, depths, children: @measure(cell, depths, level + 1).under(3) }
}

pub inline fn Region.children(edit self, piece: Piece) -> Overlaps {
  claim @geometry().verdict(piece) == result
  claim identical(@geometry(), (old self).geometry())

  piece.children else match edit self {
    :circle(gauge) => gauge.child_overlaps(piece.cell)
    :zone(zone) => zone.child_overlaps(piece.cell)
  }
}

// A split needs the overlaps of each child's children, and they all fit in one vector.
pub inline fn Region.grandchildren(self, piece: Piece) -> Grandchildren {
  claim never panics

  @measure(piece.cell, piece.depths, piece.level + 2)
}

inline fn Region.measure(self, cell: Cell, depths: Depths, level: Int) -> Grandchildren {
  match self {
    :circle(gauge) => gauge.grandchildren(cell, depths, widths[level])
    :zone(_) => ellipse.unmeasured
  }
}

// The piece for a child that's partly in the region.
pub inline fn Piece.child(self, digit: Int, grandchildren: Grandchildren) -> Piece {
  require 0 <= digit < 4

  Piece {
    cell: @cell.child(digit),
    level: @level + 1,
    depths: @depths.in_child(digit, widths[@level + 1]),
    children: grandchildren.under(digit),
  }
}

// A cell's width on its face's plane, by level. Measuring can look two levels below a leaf.
const widths = List.filled_by(max_level + 3, level => 1.0 / F64(1 << level))

// What follows is only for claims. It says which leaves the geometry rules out, whatever the search
// does with its answers.

// The region apart from its cached Cap. Once its faces are visited, this never changes.
pub spec fn Region.geometry(self) -> Region {
  match self {
    :circle(gauge) => :circle(gauge.without_cap())
    :zone(_) => self
  }
}

// Says whether some cell on the way down to `leaf` is judged to be outside the region.
pub spec fn is_judged_outside(region: Region, finest_level: Level, leaf: Cell) -> Bool {
  (visited, start) = first_look(region, finest_level) else return false
  match start {
    :within(cell) => not cell.contains(leaf) or visited.geometry().rules_out_below(cell, leaf)
    :faces(overlaps) => visited.geometry().rules_out_on_face(overlaps[leaf.face()], leaf)
  }
}

type Start = within(Cell) | faces([Overlap; 8])

// The results of these three are optional so that a proof needn't show that they return.
fn first_look(region: Region, finest_level: Level) -> (Region, Start)? {
  var visited = region
  if visited.visit_enclosing_cell(finest_level) is some(cell) { return (visited, :within(cell)) }

  overlaps = visited.visit_faces()
  (visited, :faces(overlaps))
}

pub fn Region.verdict(self, piece: Piece) -> Overlaps? {
  piece.children else match self {
    :circle(gauge) =>
      gauge.circle.cap().mirrored(piece.cell.face()).child_overlaps(piece.cell.triangle())
    :zone(zone) => zone.child_overlaps(piece.cell)
  }
}

fn Region.known_piece(self, cell: Cell) -> Piece? { @piece(cell) }

pub spec fn Region.rules_out_on_face(self, overlap: Overlap, leaf: Cell) -> Bool {
  overlap == :outside or overlap == :partly and @rules_out_below(Cell.from_face(leaf.face()), leaf)
}

pub spec fn Region.rules_out_below(self, cell: Cell, leaf: Cell) -> Bool {
  @known_piece(cell) is some(piece) and @rules_out(piece, leaf)
}

// The same, from a piece that has the leaf in it.
pub spec fn Region.rules_out(self, piece: Piece, leaf: Cell) -> Bool {
  decreases max_level - piece.level

  if not (piece.level == piece.cell.level() < max_level) { return false }
  children = @verdict(piece) else return false
  digit = laws.digit_toward(piece.cell, leaf)
  not has_digit(children.touched, digit)
    or has_digit(children.partly, digit)
      and @rules_out(piece.child(digit, @grandchildren(piece)), leaf)
}

pub spec fn has_digit(digits: u8, digit: Int) -> Bool {
  require 0 <= digit < 4

  ((digits >> digit) & 1) == 1
}
