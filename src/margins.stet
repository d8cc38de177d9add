// A zone's margins, and the limits that have to agree with them. margins.tests checks that they do.
//
// A zone's covering has every point that the zone contains because:
// - A point's margins are wider than rounding, so no point of an edge or a tolerance is lost.
// - A cell's are wider than a point's, by much more than a point can be outside its own cell. So
//   when a point counts, its cell does.
// - A face keeps every edge whose tolerance can reach it.
//
// There are two units. A distance *on the plane* is the greatest of the differences in x, y and z
// on a face's plane, and is what a Probe takes. One in *radians* is over the globe, and is what a
// Strip takes. A short distance on the plane is from 0.7 to 2.5 times as many radians, depending on
// where it is and which way it runs.

// How near something has to come to count: on the plane for an edge as it's drawn, and in radians
// for the limit of a tolerance.
pub data Margins { edge_on_plane: F64, tolerance_in_radians: F64 }

// These are from 0.13 to 0.47 micrometers, and 0.32. Rounding moves the longest edge by under 0.03.
pub const for_points = Margins { edge_on_plane: 3e-14, tolerance_in_radians: 5e-14 }

// These are from 0.22 to 0.79 micrometers, and 0.64. Callers are promised less than 1.
pub const for_cells = Margins { edge_on_plane: 5e-14, tolerance_in_radians: 1e-13 }

// In meters.
pub const max_tolerance = 1000.0

// Rings are cut off this far outside a face, on the plane. That's over 6 km, so no tolerance
// reaches the face from what's cut off, or from the new edges along the cut.
pub const apron = 1.0 / 1024.0

// A distance on the plane that takes in all that's within a Strip's `reach`. In radians, it's at
// least 0.7 * 1.5 = 1.05 times `reach`. A reach is a sine, but up to half a radian, an angle is
// less than 1.05 times its sine. At worst, this goes nearly four times as far as it has to.
pub inline fn reach_on_plane(reach: F64) -> F64 { 1.5 * reach }
