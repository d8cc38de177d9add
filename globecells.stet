// One 64-bit number for a triangle of the globe, at any scale.

pub module

import ./src/cell

pub type Cell = cell.Cell
pub type Face = cell.Face
pub type Level = cell.Level
pub type Side = cell.Side

pub const max_level = cell.max_level
