// What a report says, and which discrepancy it's about, by the order in order.stet.

part of proved

pub proof fn a_report_describes_its_floats(a: F64, b: F64, c: F32, d: F32, tolerance: Tolerance) {
  claim if compare(a, b, tolerance) is some(found) {
    found.path().is_empty()
      and describes(found.difference, a, b)
      and if found.difference is :too_far(_, _, gap) { gap.ulps == gap_between(a, b).ulps }
  }

  claim if compare(c, d, tolerance) is some(found) {
    found.path().is_empty()
      and describes(found.difference, F64(c), F64(d))
      and if found.difference is :too_far(_, _, gap) { gap.ulps == gap_between(c, d).ulps }
  }
}

spec fn describes(difference: Difference, a: F64, b: F64) -> Bool {
  are_finite = a.is_finite() and b.is_finite()
  (low, high) = if a < b { (a, b) } else { (b, a) }
  match difference {
    :not_finite(left, right) => not are_finite and identical((left, right), (a, b))
    :too_far(left, right, gap) => are_finite
      and identical((left, right), (a, b))
      and identical((gap.absolute, gap.relative), (high - low, ratio(low, high)))
    else => false
  }
}

// So `is_worse_is_that_order` applies to every discrepancy that the package can make.
pub proof fn floats_are_graded(a: F64, b: F64, c: F32, d: F32, tolerance: Tolerance) {
  claim if compare(a, b, tolerance) is some(found) { is_graded(found, tolerance) }
  claim if compare(c, d, tolerance) is some(found) { is_graded(found, tolerance) }
}

pub proof fn shapes_are_graded(a: Size, b: Size, c: Str, d: Str, tolerance: Tolerance) {
  claim is_graded(discrepancy.between_sizes(a, b), tolerance)
  claim is_graded(discrepancy.mismatch(c, d), tolerance)
}

pub proof fn a_location_changes_no_grade(step: Step, found: Discrepancy, tolerance: Tolerance) {
  claim is_graded(discrepancy.inside(step, found), tolerance) == is_graded(found, tolerance)
}

pub proof fn no_pair_outranks_the_report(
  a: List<F64>,
  b: List<F64>,
  at: Size,
  tolerance: Tolerance,
) {
  require at < a.size, a.size == b.size

  claim if compare(a[at], b[at], tolerance) is some(found) {
    compare(a, b, tolerance) is some(worst)
      and not outranks(found.difference, worst.difference, tolerance)
  }

  if compare(a[at], b[at], tolerance) is some(found) and compare(a, b, tolerance) is some(worst) {
    prove every i in 0..a.size {
      if compare(a[i], b[i], tolerance) is some(each) { is_graded(each, tolerance) }
    }

    // The report is one of those, with a step added.
    prove is_graded(worst, tolerance)
    discrepancy.is_worse_is_that_order(found, worst, tolerance)  // This links the two orders.
  }
}

// Someone who reads of a small gap would never guess that another result had blown up.
pub proof fn a_finite_gap_never_hides_a_nan(
  a: List<F64>,
  b: List<F64>,
  at: Size,
  tolerance: Tolerance,
) {
  require at < a.size, a.size == b.size
  require a[at].is_finite() != b[at].is_finite()

  claim compare(a, b, tolerance) is some(worst) and worst.difference is :not_finite(_, _)

  no_pair_outranks_the_report(a, b, at, tolerance)
}

// A report never gives a distance that the tolerance allows.
pub proof fn a_reported_gap_misses_every_limit(a: F64, b: F64, tolerance: Tolerance) {
  claim if compare(a, b, tolerance) is some(found) and found.difference is :too_far(_, _, gap) {
    gap.absolute > tolerance.absolute
      and not (gap.relative <= tolerance.relative)
      and gap.ulps > tolerance.ulps
  }
}

// Someone who raises an absolute limit to the difference in the report gets a pass.
pub proof fn the_reported_difference_is_enough(
  a: List<F64>,
  b: List<F64>,
  at: Size,
  absolute: Margin,
  raised: Margin,
  nan_matches_nan: Bool,
) {
  require at < a.size, a.size == b.size

  spec tolerance = Tolerance { absolute, nan_matches_nan }

  claim if compare(a, b, tolerance) is some(worst)
      and worst.difference is :too_far(_, _, gap)
      and raised >= gap.absolute {
    is_close(a[at], b[at], Tolerance { absolute: raised, nan_matches_nan })
  }

  no_pair_outranks_the_report(a, b, at, tolerance)  // So this pair ranks no higher than the report.
  if compare(a[at], b[at], tolerance) is some(found) and compare(a, b, tolerance) is some(worst) {
    the_report_leads_to_its_pair(a, b, tolerance)
    if found.difference is :too_far(_, _, gap) and worst.difference is :too_far(_, _, worst_gap) {
      a_reported_gap_misses_every_limit(a[at], b[at], tolerance)
      if worst.path() is [:item(i)] { a_reported_gap_misses_every_limit(a[i], b[i], tolerance) }
      prove gap.absolute > absolute
      prove worst_gap.absolute > absolute
      prove if absolute > 0.0 and gap.absolute > worst_gap.absolute {
        gap.absolute / absolute >= worst_gap.absolute / absolute
      }

      // A wider gap would need at least as much loosening, and would win a tie.
      prove gap.absolute <= worst_gap.absolute
    }
  }
}
