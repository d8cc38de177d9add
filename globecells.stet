// One 64-bit number for a triangle of the globe, at any scale.

pub module

import ./src/cell
import ./src/covering
import ./src/point

pub type Cell = cell.Cell
pub type Face = cell.Face
pub type Level = cell.Level
pub type Side = cell.Side

pub type Point = point.Point
pub type InvalidPoint = point.InvalidPoint

pub type Covering = covering.Covering

pub const max_level = cell.max_level
pub const earth_radius = point.earth_radius
