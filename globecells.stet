// One 64-bit number for a triangle of the globe, at any scale.

pub module

import ./src/cell
import ./src/circle
import ./src/cover
import ./src/covering
import ./src/grid
import ./src/indexed
import ./src/point
import ./src/region
import ./src/zone

pub type Cell = cell.Cell
pub type Face = cell.Face
pub type Level = cell.Level
pub type Side = cell.Side

pub type Point = point.Point
pub type InvalidPoint = point.InvalidPoint

pub type Circle = circle.Circle
pub type InvalidRadius = circle.InvalidRadius
pub type Zone = zone.Zone
pub type InvalidZone = zone.InvalidZone
pub type Covering = covering.Covering
pub type IndexedCovering = indexed.IndexedCovering
pub type BudgetTooSmall = cover.BudgetTooSmall

pub const max_level = cell.max_level
pub const earth_radius = point.earth_radius

// Returns at most `budget` cells that together hold the whole circle. None is finer than
// `finest_level`. A budget of 8 or more never fails.
pub simd fn cover(circle: Circle, budget: Int, finest_level: Level = max_level) -> Covering
    fails BudgetTooSmall {
  claim if succeeds { result.cells.size <= budget }
  claim if budget >= 8 { succeeds }
  claim if succeeds {
    every each in result.cells { each.level() <= finest_level }
  }

  // A refusal names the smallest budget that works.
  claim succeeds == (budget >= cover.least_budget(region.of_circle(circle), finest_level))
  claim if fails BudgetTooSmall { needed } {
    needed == cover.least_budget(region.of_circle(circle), finest_level)
  }

  // Whatever the budget, only the geometry can leave a place out.
  claim if succeeds {
    every leaf: Cell {
      if leaf.is_leaf() {
        result.contains(leaf)
          or region.is_judged_outside(region.of_circle(circle), finest_level, leaf)
      }
    }
  }

  // The budget only says when the splitting stops. The law below follows from this.
  claim if succeeds {
    every leaf: Cell {
      if leaf.is_leaf() {
        result.contains(leaf)
          == cover.is_left_in(region.of_circle(circle), budget, finest_level, leaf)
      }
    }
  }

  // Finding the center's leaf checks its own floats.
  claim never panics except [grid.position, grid.leaf_digits]
  claim terminates

  cover.cover_region(region.of_circle(circle), budget, finest_level)
}

pub proof fn a_tighter_budget_only_makes_a_covering_coarser(
  circle: Circle,
  tighter: Int,
  budget: Int,
  finest_level: Level,
  piece: Cell,
) {
  require tighter <= budget

  claim if cover(circle, tighter, finest_level) returns coarse
      and cover(circle, budget, finest_level) returns fine {
    if fine.contains(piece) { coarse.contains(piece) }
  }

  cover.stopping_sooner_loses_nothing(region.of_circle(circle), tighter, budget, finest_level)
}

// The same as `cover`, for a zone.
pub simd fn cover_zone(zone: Zone, budget: Int, finest_level: Level = max_level) -> Covering
    fails BudgetTooSmall {
  claim if succeeds { result.cells.size <= budget }
  claim if budget >= 8 { succeeds }
  claim if succeeds {
    every each in result.cells { each.level() <= finest_level }
  }

  // A refusal names the smallest budget that works.
  claim succeeds == (budget >= cover.least_budget(:zone(zone), finest_level))
  claim if fails BudgetTooSmall { needed } {
    needed == cover.least_budget(:zone(zone), finest_level)
  }

  // Whatever the budget, only the geometry can leave a place out.
  claim if succeeds {
    every leaf: Cell {
      if leaf.is_leaf() {
        result.contains(leaf) or region.is_judged_outside(:zone(zone), finest_level, leaf)
      }
    }
  }

  // The budget only says when the splitting stops. The law below follows from this.
  claim if succeeds {
    every leaf: Cell {
      if leaf.is_leaf() {
        result.contains(leaf) == cover.is_left_in(:zone(zone), budget, finest_level, leaf)
      }
    }
  }

  // Only a circle's search calls these.
  claim never panics except [grid.position, grid.leaf_digits]
  claim terminates

  cover.cover_region(:zone(zone), budget, finest_level)
}

pub proof fn a_tighter_budget_only_makes_a_zones_covering_coarser(
  zone: Zone,
  tighter: Int,
  budget: Int,
  finest_level: Level,
  piece: Cell,
) {
  require tighter <= budget

  claim if cover_zone(zone, tighter, finest_level) returns coarse
      and cover_zone(zone, budget, finest_level) returns fine {
    if fine.contains(piece) { coarse.contains(piece) }
  }

  cover.stopping_sooner_loses_nothing(:zone(zone), tighter, budget, finest_level)
}
