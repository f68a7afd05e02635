// The laws about lists. The first gives the verdict and the report for items of any type, and so
// for lists of lists. The rest need to know that the items are F64s. one_pass.stet counts the pairs
// that a list judges, as it does for each container.

part of proved

pub proof fn lists_report_their_worst_item<T: Comparable>(
  a: List<T>,
  b: List<T>,
  tolerance: Tolerance,
) {
  claim if compare(a, b, tolerance) returns report { is_report_for(report, a, b, tolerance) }
}

// Whether `report` is right for two sequences. If their sizes differ, it gives those. Otherwise
// it's none just if every pair is close, and else leads to a pair that no other is worse than.
spec fn is_report_for<T: Comparable>(
  report: Discrepancy?,
  a: [T],
  b: [T],
  tolerance: Tolerance,
) -> Bool {
  if a.size != b.size {
    return report is some(worst)
      and worst.path().is_empty()
      and worst.difference is :sizes(left, right)
      and left == a.size
      and right == b.size
  }

  worst = report else return every i in 0..a.size { is_close(a[i], b[i], tolerance) }

  (any i in 0..a.size {
    compare(a[i], b[i], tolerance) is some(found)
      and identical(worst, discrepancy.inside(:item(i), found))
  })
    and every i in 0..a.size {
      if compare(a[i], b[i], tolerance) is some(found) { not is_worse(found, worst) }
    }
}

pub proof fn lists_can_be_swapped(a: List<F64>, b: List<F64>, tolerance: Tolerance) {
  claim is_close(a, b, tolerance) == is_close(b, a, tolerance)
}

pub proof fn loosening_keeps_a_list_passing(
  a: List<F64>,
  b: List<F64>,
  tight: Tolerance,
  loose: Tolerance,
) {
  require is_looser(loose, tight)

  claim if is_close(a, b, tight) { is_close(a, b, loose) }
}

pub proof fn the_report_leads_to_its_pair(a: List<F64>, b: List<F64>, tolerance: Tolerance) {
  require a.size == b.size

  claim if compare(a, b, tolerance) is some(worst) {
    worst.path() is [:item(i)]
      and i < a.size
      and compare(a[i], b[i], tolerance) is some(found)
      and identical(found.difference, worst.difference)
      and not is_worse(worst, found)
  }
}

pub proof fn no_pair_outranks_the_report(
  a: List<F64>,
  b: List<F64>,
  at: Size,
  tolerance: Tolerance,
) {
  require at < a.size, a.size == b.size

  claim if compare(a[at], b[at], tolerance) is some(found) {
    compare(a, b, tolerance) is some(worst)
      and not outranks(found.difference, worst.difference, tolerance)
  }

  if compare(a[at], b[at], tolerance) is some(found) and compare(a, b, tolerance) is some(worst) {
    prove every i in 0..a.size {
      if compare(a[i], b[i], tolerance) is some(each) { is_graded(each, tolerance) }
    }

    // The report is one of those, with a step added.
    prove is_graded(worst, tolerance)
    discrepancy.is_worse_is_that_order(found, worst, tolerance)  // This links the two orders.
  }
}

// Someone who reads of a small gap would never guess that another result had blown up.
pub proof fn a_finite_gap_never_hides_a_nan(
  a: List<F64>,
  b: List<F64>,
  at: Size,
  tolerance: Tolerance,
) {
  require at < a.size, a.size == b.size
  require a[at].is_finite() != b[at].is_finite()

  claim compare(a, b, tolerance) is some(worst) and worst.difference is :not_finite(_, _)

  no_pair_outranks_the_report(a, b, at, tolerance)
}

// Someone who raises an absolute limit to the difference in the report gets a pass.
pub proof fn the_reported_difference_is_enough(
  a: List<F64>,
  b: List<F64>,
  at: Size,
  absolute: Margin,
  raised: Margin,
  nan_matches_nan: Bool,
) {
  require at < a.size, a.size == b.size

  spec tolerance = Tolerance { absolute, nan_matches_nan }

  claim if compare(a, b, tolerance) is some(worst)
      and worst.difference is :too_far(_, _, gap)
      and raised >= gap.absolute {
    is_close(a[at], b[at], Tolerance { absolute: raised, nan_matches_nan })
  }

  no_pair_outranks_the_report(a, b, at, tolerance)  // So this pair ranks no higher than the report.
  if compare(a[at], b[at], tolerance) is some(found) and compare(a, b, tolerance) is some(worst) {
    the_report_leads_to_its_pair(a, b, tolerance)
    if found.difference is :too_far(_, _, gap) and worst.difference is :too_far(_, _, worst_gap) {
      a_reported_gap_misses_every_limit(a[at], b[at], tolerance)
      if worst.path() is [:item(i)] { a_reported_gap_misses_every_limit(a[i], b[i], tolerance) }
      prove gap.absolute > absolute
      prove worst_gap.absolute > absolute
      prove if absolute > 0.0 and gap.absolute > worst_gap.absolute {
        gap.absolute / absolute >= worst_gap.absolute / absolute
      }

      // A wider gap would need at least as much loosening, and would win a tie.
      prove gap.absolute <= worst_gap.absolute
    }
  }
}
