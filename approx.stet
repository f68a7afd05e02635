// Approximate equality for floats.

pub module

import ./floats

pub type Tolerance = floats.Tolerance
pub type Margin = floats.Margin

// Returns true if the two numbers meet any one of the tolerances.
pub fn is_close<T: floats.Binary>(left: T, right: T, tolerance: Tolerance) -> Bool {
  floats.is_close(left, right, tolerance)
}
