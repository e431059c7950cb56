// The limits on a writer's widths and boundaries. Those often come from a program's input, and
// without a limit one call could ask for all the memory. Each allows 512 MiB.

import ./write_error { WriteError }

// The widest gap or big number.
pub const width_limit = 1 << 32

const boundary_limit = 1 << 32

// Refuses a width that no gap or big number may have.
pub inline fn check_width(width: Int) fails WriteError {
  if width < 0 { fail :negative_width(width) }
  if width > width_limit { fail :width_over_limit(width) }
}

pub inline fn check_boundary(boundary: Int) fails WriteError {
  if not 1 <= boundary <= boundary_limit { fail :bad_boundary(boundary) }
}
