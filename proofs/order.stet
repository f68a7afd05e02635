// The order that README.md gives for discrepancies, stated on what a user can read in a report, and
// a proof that `is_worse` is that order.

part of discrepancy

// Whether `one` is strictly the worse of the two.
pub spec fn outranks(one: Difference, other: Difference, tolerance: Tolerance) -> Bool {
  match (one, other) {
    (_, :sizes(_, _) | :mismatch(_, _)) => false
    (:sizes(_, _) | :mismatch(_, _), _) => true
    (_, :not_finite(_, _)) => false
    (:not_finite(_, _), _) => true
    (:too_far(_, _, gap), :too_far(_, _, other_gap)) => {
      needed = loosening_needed(gap, tolerance)
      other_needed = loosening_needed(other_gap, tolerance)
      needed > other_needed or (needed == other_needed and gap.absolute > other_gap.absolute)
    }
  }
}

// What the tolerance would have to be multiplied by for some limit to reach the gap. No multiple of
// a zero limit does.
spec fn loosening_needed(gap: Gap, tolerance: Tolerance) -> F64 {
  var least = F64.infinity()
  if tolerance.absolute > 0.0 { least = min(least, gap.absolute / tolerance.absolute) }
  if tolerance.relative > 0.0 { least = min(least, gap.relative / tolerance.relative) }
  if F64(tolerance.ulps) != 0.0 { least = min(least, F64(gap.ulps) / F64(tolerance.ulps)) }
  least
}

// Whether the hidden severity is the right one for what's reported.
pub spec fn is_graded(found: Discrepancy, tolerance: Tolerance) -> Bool {
  Severity { tier, excess: needed, absolute } = found.severity()
  match found.difference {
    :too_far(_, _, gap) =>
      tier == 0 and identical((needed, absolute), (loosening_needed(gap, tolerance), gap.absolute))
    :not_finite(_, _) => tier == 1 and needed == 0.0 and absolute == 0.0
    :sizes(_, _) | :mismatch(_, _) => tier == 2 and needed == 0.0 and absolute == 0.0
  }
}

pub proof fn is_worse_is_that_order(one: Discrepancy, other: Discrepancy, tolerance: Tolerance) {
  require is_graded(one, tolerance), is_graded(other, tolerance)

  claim is_worse(one, other) == outranks(one.difference, other.difference, tolerance)
}
