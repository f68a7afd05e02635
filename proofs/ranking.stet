// What a report says of two floats, and that each discrepancy is graded by the order in order.stet.

part of proved

pub proof fn a_report_describes_its_floats(a: F64, b: F64, c: F32, d: F32, tolerance: Tolerance) {
  claim if compare(a, b, tolerance) is some(found) {
    found.path().is_empty()
      and describes(found.difference, a, b)
      and if found.difference is :too_far(_, _, gap) { gap.ulps == gap_between(a, b).ulps }
  }

  claim if compare(c, d, tolerance) is some(found) {
    found.path().is_empty()
      and describes(found.difference, F64(c), F64(d))
      and if found.difference is :too_far(_, _, gap) { gap.ulps == gap_between(c, d).ulps }
  }
}

spec fn describes(difference: Difference, a: F64, b: F64) -> Bool {
  are_finite = a.is_finite() and b.is_finite()
  (low, high) = if a < b { (a, b) } else { (b, a) }
  match difference {
    :not_finite(left, right) => not are_finite and identical((left, right), (a, b))
    :too_far(left, right, gap) => are_finite
      and identical((left, right), (a, b))
      and identical((gap.absolute, gap.relative), (high - low, ratio(low, high)))
    else => false
  }
}

// So `is_worse_is_that_order` applies to every discrepancy that the package can make.
pub proof fn floats_are_graded(a: F64, b: F64, c: F32, d: F32, tolerance: Tolerance) {
  claim if compare(a, b, tolerance) is some(found) { is_graded(found, tolerance) }
  claim if compare(c, d, tolerance) is some(found) { is_graded(found, tolerance) }
}

pub proof fn shapes_are_graded(a: Size, b: Size, c: Str, d: Str, tolerance: Tolerance) {
  claim is_graded(discrepancy.between_sizes(a, b), tolerance)
  claim is_graded(discrepancy.mismatch(c, d), tolerance)
}

pub proof fn a_location_changes_no_grade(step: Step, found: Discrepancy, tolerance: Tolerance) {
  claim is_graded(discrepancy.inside(step, found), tolerance) == is_graded(found, tolerance)
}

// A report never gives a distance that the tolerance allows.
pub proof fn a_reported_gap_misses_every_limit(a: F64, b: F64, tolerance: Tolerance) {
  claim if compare(a, b, tolerance) is some(found) and found.difference is :too_far(_, _, gap) {
    gap.absolute > tolerance.absolute
      and not (gap.relative <= tolerance.relative)
      and gap.ulps > tolerance.ulps
  }
}
