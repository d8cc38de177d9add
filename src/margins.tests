import math { tau }
import ./plane { Spot }
import ./point { earth_radius }
import ./rings { micrometer }

// The radians in a short distance on the plane, for each unit of it.
const fewest_radians = 0.7
const most_radians = 2.5

// In radians: how far rounding moves an edge, and how far a point can be outside its own cell.
const edge_rounding = 0.03 * micrometer
const cell_rounding = 0.013 * micrometer

test "a distance on the plane is as many radians as the margins suppose, all over a face" {
  for i in 0..=12 {
    for j in 0..=12 - i {
      from = Spot { x: F64(i) / 12.0, y: F64(j) / 12.0 }
      for turn in 0..72 {
        (x, y) = ((tau * F64(turn) / 72.0).cos(), (tau * F64(turn) / 72.0).sin())
        step = apron / max(max(x.abs(), y.abs()), (x + y).abs())
        to = Spot { x: from.x + step * x, y: from.y + step * y }
        expect fewest_radians < from.direction().angle_to(to.direction()) / apron < most_radians
      }
    }
  }
}

test "a point's margins are wider than rounding" {
  expect for_points.edge_on_plane * fewest_radians > edge_rounding
  expect for_points.tolerance_in_radians > edge_rounding
}

test "a cell's margins are wider than a point's, by more than rounding can make up" {
  slack = cell_rounding + edge_rounding
  expect (for_cells.edge_on_plane - for_points.edge_on_plane) * fewest_radians > slack
  expect for_cells.tolerance_in_radians - for_points.tolerance_in_radians > slack
}

test "a cell's margins are under a micrometer" {
  expect for_cells.edge_on_plane * most_radians + edge_rounding < micrometer
  expect for_cells.tolerance_in_radians + edge_rounding < micrometer
}

test "the greatest tolerance doesn't reach across the apron" {
  expect max_tolerance / earth_radius + for_cells.tolerance_in_radians < apron * fewest_radians
}

test "a reach on the plane takes in all of a strip's" {
  angle = each(1e-15, max_tolerance / earth_radius, 0.5)
  expect reach_on_plane(angle.sin()) * fewest_radians > angle
}
