// Each container keeps the rules for items of any type, so they hold however containers are nested.

part of proved

// Whether `report` is right for two sequences. If their sizes differ, it gives those. Otherwise
// it's none just if every pair is close, and else leads to a pair that no other is worse than.
spec fn is_report_for<T: Comparable>(
  report: Discrepancy?,
  a: [T],
  b: [T],
  tolerance: Tolerance,
) -> Bool {
  if a.size != b.size {
    return report is some(worst)
      and worst.path().is_empty()
      and worst.difference is :sizes(left, right)
      and left == a.size
      and right == b.size
  }

  worst = report else return every i in 0..a.size { is_close(a[i], b[i], tolerance) }

  (any i in 0..a.size {
    compare(a[i], b[i], tolerance) is some(found)
      and identical(worst, discrepancy.inside(:item(i), found))
  })
    and every i in 0..a.size {
      if compare(a[i], b[i], tolerance) is some(found) { not is_worse(found, worst) }
    }
}

pub proof fn lists_report_their_worst_item<T: Comparable>(
  a: List<T>,
  b: List<T>,
  tolerance: Tolerance,
) {
  claim if compare(a, b, tolerance) returns report { is_report_for(report, a, b, tolerance) }
}

pub proof fn slices_report_their_worst_item<T: Comparable>(a: [T], b: [T], tolerance: Tolerance) {
  claim if compare(a, b, tolerance) returns report { is_report_for(report, a, b, tolerance) }
}

pub proof fn arrays_report_their_worst_item<T: Comparable, n>(
  a: [T; n],
  b: [T; n],
  tolerance: Tolerance,
) {
  claim if compare(a, b, tolerance) returns report { is_report_for(report, a, b, tolerance) }
}

pub proof fn deques_report_their_worst_item<T: Comparable>(
  a: Deque<T>,
  b: Deque<T>,
  tolerance: Tolerance,
) {
  claim if compare(a, b, tolerance) returns report {
    is_report_for(report, a.items(), b.items(), tolerance)
  }
}

pub proof fn an_optional_reports_what_it_holds<T: Comparable>(a: T?, b: T?, tolerance: Tolerance) {
  claim match (a, b) {
    (some(left), some(right)) =>
      identical(compare(a, b, tolerance), compare(left, right, tolerance))
    (none, none) => is_close(a, b, tolerance)
    else => compare(a, b, tolerance) is some(worst)
      and worst.path().is_empty()
      and worst.difference is :mismatch(_, _)
  }
}

pub proof fn a_box_reports_what_it_holds<T: Comparable>(
  a: Box<T>,
  b: Box<T>,
  tolerance: Tolerance,
) {
  claim identical(compare(a, b, tolerance), compare<T>(a.value, b.value, tolerance))
}

pub proof fn a_frozen_reports_what_it_holds<T: Comparable + Owned>(
  a: Frozen<T>,
  b: Frozen<T>,
  tolerance: Tolerance,
) {
  claim identical(compare(a, b, tolerance), compare<T>(a.value, b.value, tolerance))
}

pub proof fn each_step_leads_one_level_in(step: Step, found: Discrepancy) {
  spec outer = discrepancy.inside(step, found)

  claim outer.path() == [step] + found.path() and identical(outer.difference, found.difference)
}

pub proof fn is_close_agrees_with_compare<T: Comparable>(a: T, b: T, tolerance: Tolerance) {
  claim is_close(a, b, tolerance) == (compare(a, b, tolerance) is none)
}

// Returns what `check` fails with.
pub fn check_agrees_with_compare<T: Comparable>(a: T, b: T, tolerance: Tolerance) -> Discrepancy? {
  claim identical(result, compare(a, b, tolerance))

  approx.check(a, b, tolerance) catch worst { return worst }
  none
}
