// Approximate equality for floats.

pub module

import ./discrepancy
import ./floats

pub type Tolerance = floats.Tolerance
pub type Margin = floats.Margin
pub type Gap = floats.Gap
pub type Discrepancy = discrepancy.Discrepancy
pub type Difference = discrepancy.Difference

// Returns the worst discrepancy between the two values, or none if they're close.
pub fn compare<T: floats.Binary>(left: T, right: T, tolerance: Tolerance) -> Discrepancy? {
  discrepancy.between_floats(left, right, tolerance)
}

// Returns just the verdict, as a solver needs to decide when to stop.
pub fn is_close<T: floats.Binary>(left: T, right: T, tolerance: Tolerance) -> Bool {
  compare(left, right, tolerance) is none
}

// Fails with the worst discrepancy unless the two values are close. In a test, that fails the test
// and prints the discrepancy.
pub fn check<T: floats.Binary>(left: T, right: T, tolerance: Tolerance) fails Discrepancy {
  if compare(left, right, tolerance) is some(worst) { fail worst }
}
