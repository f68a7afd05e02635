// Approximate equality for floats, and for structures that contain them.
//
// Two finite floats are close if they meet any one of a Tolerance's limits. Structures are close if
// their shapes match and every pair of floats is close. To cover a type of your own, make it
// Comparable. To give each part its own tolerance, build a Plan. To loosen a Tolerance or a Plan by
// one factor, call its `scaled`.
//
// Closeness isn't transitive: a can be close to b, and b to c, while a is far from c. So don't
// sort, group or deduplicate by it.
//
// Comparison recurses, and panics if it runs out of stack. A linked list of this many simple nodes
// works, where each holds the next in a Box, and where each holds it in a list:
// - 300,000 and 75,000 in a release, or with `stet build` or `stet test --optimized`
// - 100,000 and 25,000 with `stet build --dev`, `stet run` or `stet test`
// - 50,000 and 20,000 with `stet build --debug`
// - 500 and 250 as JavaScript or Wasm, with `stet test --js` or `stet test --wasm`
//
// A Frozen is compared once for each path that leads to it. README.md has more on both limits.

pub module

must only panic explicitly

part pairs, walk, built_in, proofs/items, proofs/judging

import type_parts { Array, Optional, Slice }
import ./discrepancy
import ./floats { Binary }
import ./pattern
import ./plans { winner_at }
import ./steps { Label, StepView, add_labels }

pub type Tolerance = floats.Tolerance
pub type Margin = floats.Margin
pub type FactorError = floats.FactorError
pub type Gap = floats.Gap
pub type Discrepancy = discrepancy.Discrepancy
pub type Difference = discrepancy.Difference
pub type Step = steps.Step
pub type Plan = plans.Plan
pub type Count = plans.Count
pub type PatternError = pattern.PatternError
pub type PatternProblem = pattern.PatternProblem

// Returns the worst discrepancy between the two values, or none if they're close.
pub fn compare<T: Comparable>(left: T, right: T, tolerance: Tolerance) -> Discrepancy? {
  worst_between(left, right, tolerance)
}

// Returns just the verdict, as a solver needs to decide when to stop.
pub fn is_close<T: Comparable>(left: T, right: T, tolerance: Tolerance) -> Bool {
  compare(left, right, tolerance) is none
}

// Fails with the worst discrepancy unless the two values are close. In a test, that fails the test
// and prints the discrepancy's fields, beginning with the steps that lead to it.
pub fn check<T: Comparable>(left: T, right: T, tolerance: Tolerance) fails Discrepancy {
  if compare(left, right, tolerance) is some(worst) { fail worst }
}

// Like `compare`, but judges each pair by the tolerance that the plan has for its place.
pub fn compare_under<T: Comparable>(left: T, right: T, plan: Plan) -> Discrepancy? {
  pair_under(left, right, plan).worst
}

// Like `is_close`, under a plan.
pub fn is_close_under<T: Comparable>(left: T, right: T, plan: Plan) -> Bool {
  compare_under(left, right, plan) is none
}

// Like `check`, under a plan.
pub fn check_under<T: Comparable>(left: T, right: T, plan: Plan) fails Discrepancy {
  if compare_under(left, right, plan) is some(worst) { fail worst }
}

// Returns what `compare_under` does, and a tally from the same pass. That has a Count for the
// default, and then one for each override in the order given.
pub fn tally_under<T: Comparable>(left: T, right: T, plan: Plan) -> (Discrepancy?, List<Count>) {
  pairs = pair_under(left, right, plan)
  tally = pairs.walk().tally()
  (pairs.worst, tally)
}

// A type whose values can be compared approximately. pairs.stet has the calls that `pair_parts` can
// make, and built_in.stet has the types that need none of yours.
pub trait Comparable {
  // Gives `pairs` each part of `self`, together with the corresponding part of `other`. A part
  // that's left out isn't compared. Treat the two sides alike, so that they can be swapped.
  pair_parts(self, other: Self, edit pairs: Pairs) uses nothing
}
