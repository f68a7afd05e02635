// Each container keeps the rules for items of any type, so they hold however containers are nested.
// lists.stet has the law for lists, and the `is_report_for` that the other sequences share. A
// sample variant stands for a user's own type.

part of proved

pub proof fn slices_report_their_worst_item<T: Comparable>(a: [T], b: [T], tolerance: Tolerance) {
  claim if compare(a, b, tolerance) returns report { is_report_for(report, a, b, tolerance) }
}

pub proof fn arrays_report_their_worst_item<T: Comparable, n>(
  a: [T; n],
  b: [T; n],
  tolerance: Tolerance,
) {
  claim if compare(a, b, tolerance) returns report { is_report_for(report, a, b, tolerance) }
}

pub proof fn deques_report_their_worst_item<T: Comparable>(
  a: Deque<T>,
  b: Deque<T>,
  tolerance: Tolerance,
) {
  claim if compare(a, b, tolerance) returns report {
    is_report_for(report, a.items(), b.items(), tolerance)
  }
}

pub proof fn an_optional_reports_what_it_holds<T: Comparable>(a: T?, b: T?, tolerance: Tolerance) {
  claim match (a, b) {
    (some(left), some(right)) =>
      identical(compare(a, b, tolerance), compare(left, right, tolerance))
    (none, none) => is_close(a, b, tolerance)
    else => compare(a, b, tolerance) is some(worst)
      and worst.path().is_empty()
      and worst.difference is :mismatch(_, _)
  }
}

pub proof fn a_box_reports_what_it_holds<T: Comparable>(
  a: Box<T>,
  b: Box<T>,
  tolerance: Tolerance,
) {
  claim identical(compare(a, b, tolerance), compare<T>(a.value, b.value, tolerance))
}

pub proof fn a_frozen_reports_what_it_holds<T: Comparable + Owned>(
  a: Frozen<T>,
  b: Frozen<T>,
  tolerance: Tolerance,
) {
  claim identical(compare(a, b, tolerance), compare<T>(a.value, b.value, tolerance))
}

pub proof fn each_step_leads_one_level_in(step: Step, found: Discrepancy) {
  spec outer = discrepancy.inside(step, found)

  claim outer.path() == [step] + found.path() and identical(outer.difference, found.difference)
}

pub proof fn is_close_agrees_with_compare<T: Comparable>(a: T, b: T, tolerance: Tolerance) {
  claim is_close(a, b, tolerance) == (compare(a, b, tolerance) is none)
}

// Returns what `check` fails with.
pub fn check_agrees_with_compare<T: Comparable>(a: T, b: T, tolerance: Tolerance) -> Discrepancy? {
  claim identical(result, compare(a, b, tolerance))

  approx.check(a, b, tolerance) catch worst { return worst }
  none
}

// A user's type, which makes each of the calls that Pairs offers.
pub type Signal = silent | sampled(channel: Int, gain: F32, samples: List<F64>)

pub Signal is Comparable {
  fn pair_parts(self, other: Signal, edit pairs: Pairs) {
    match (self, other) {
      (:silent, :silent) => {}
      (:sampled(channel, gain, samples), :sampled(other_channel, other_gain, other_samples)) => {
        pairs.part("gain", gain, other_gain)
        pairs.exact("channel", channel, other_channel)
        pairs.part("samples", samples, other_samples)
      }
      else => pairs.mismatch("one case", "another")
    }
  }
}

pub proof fn a_variant_passes_when_its_case_and_parts_do(
  a: Signal,
  b: Signal,
  tolerance: Tolerance,
) {
  claim is_close(a, b, tolerance) == match (a, b) {
    (:silent, :silent) => true
    (:sampled(channel, gain, samples), :sampled(other_channel, other_gain, other_samples)) =>
      channel == other_channel
        and is_close(gain, other_gain, tolerance)
        and is_close(samples, other_samples, tolerance)
    else => false
  }
}
