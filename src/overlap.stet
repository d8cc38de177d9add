// What a circle or a zone answers when it's asked about cells.

// How much of a cell is in a region.
pub type Overlap = outside | partly | inside

// The overlaps of a cell's four children, with a bit for each digit. A child that's touched, and
// not just partly, is inside.
pub data Overlaps { touched: Digits, partly: Digits } where (partly & ~touched) == 0
pub type Digits = u8 where it < 16
