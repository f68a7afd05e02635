// Where each limit draws the line. The laws in proved.stet would all hold if closeness were just
// `==`, or accepted any two finite floats.

part of proved

pub proof fn the_limits_mean_what_they_say(low: F64, high: F64, tolerance: Tolerance) {
  require low.is_finite(), high.is_finite(), low < high

  claim is_close(low, high, tolerance)
    == (meets_a_margin(low, high, tolerance) or high <= stepped_up(low, tolerance.ulps))

  ulps_count_steps(low, high, tolerance.ulps)
}

pub proof fn the_limits_mean_the_same_for_f32s(low: F32, high: F32, tolerance: Tolerance) {
  require low.is_finite(), high.is_finite(), low < high

  claim is_close(low, high, tolerance)
    == (meets_a_margin(F64(low), F64(high), tolerance)
      or high <= stepped_up_f32(low, tolerance.ulps))

  ulps_count_f32_steps(low, high, tolerance.ulps)
}

spec fn meets_a_margin(low: F64, high: F64, tolerance: Tolerance) -> Bool {
  high - low <= tolerance.absolute or ratio(low, high) <= tolerance.relative
}

// The difference as a share of the larger magnitude. If the difference isn't an F64, this is what's
// left of 1 after the smaller number's share. tests/arithmetic.tests checks it against the true
// ratio.
spec fn ratio(low: F64, high: F64) -> F64 {
  (smaller, larger) = if low.abs() < high.abs() { (low, high) } else { (high, low) }
  if larger - (larger - smaller) == smaller {
    (larger - smaller) / larger
  } else {
    1.0 - smaller / larger
  }
}

// Where you get to by going from each float to the next, that many times.
spec fn stepped_up(start: F64, steps: Int) -> F64 {
  claim start.is_nan() or result >= start

  if steps <= 0 { start } else { stepped_up(start.nextafter(F64.infinity()), steps - 1) }
}

spec fn stepped_up_f32(start: F32, steps: Int) -> F32 {
  claim start.is_nan() or result >= start

  if steps <= 0 { start } else { stepped_up_f32(start.nextafter(F32.infinity()), steps - 1) }
}

// The count that a gap has, and a report gives, is the number of those steps.
pub proof fn ulps_count_steps(low: F64, high: F64, steps: u64) {
  require low.is_finite(), high.is_finite(), low < high

  claim (gap_between(low, high).ulps <= steps) == (high <= stepped_up(low, steps))
  claim gap_between(high, low).ulps == gap_between(low, high).ulps
  decreases steps

  next = low.nextafter(F64.infinity())
  if steps > 0 and next < high { ulps_count_steps(next, high, steps - 1) }
}

pub proof fn ulps_count_f32_steps(low: F32, high: F32, steps: u64) {
  require low.is_finite(), high.is_finite(), low < high

  claim (gap_between(low, high).ulps <= steps) == (high <= stepped_up_f32(low, steps))
  claim gap_between(high, low).ulps == gap_between(low, high).ulps
  decreases steps

  next = low.nextafter(F32.infinity())
  if steps > 0 and next < high { ulps_count_f32_steps(next, high, steps - 1) }
}

// A relative limit under 100% never lets through a result that has the wrong sign, or has vanished.
pub proof fn a_wrong_sign_is_never_relatively_close(low: F64, high: F64, relative: Margin) {
  require low <= 0.0 <= high, low != high, relative < 1.0

  claim not is_close(low, high, Tolerance { relative })

  if low.is_finite() and high.is_finite() {
    (smaller, larger) = if low.abs() < high.abs() { (low, high) } else { (high, low) }
    prove larger / larger == 1.0
    if larger > 0.0 {
      prove larger - smaller >= larger - 0.0
      prove (larger - smaller) / larger >= larger / larger
    } else {
      prove larger - smaller <= larger - 0.0
      prove (larger - smaller) / larger >= larger / larger
    }

    prove smaller / larger <= 0.0
    prove 1.0 - smaller / larger >= 1.0 - 0.0
    prove ratio(low, high) >= 1.0
  }
}

// The documentation warns of this. floats.tests checks that a limit of 2 accepts any signs.
pub proof fn a_relative_limit_of_one_only_checks_signs(low: F64, high: F64, relative: Margin) {
  require low.is_finite(), high.is_finite(), low < high, relative >= 1.0
  require low >= 0.0 or high <= 0.0

  claim is_close(low, high, Tolerance { relative })

  (smaller, larger) = if low.abs() < high.abs() { (low, high) } else { (high, low) }
  prove larger / larger == 1.0
  if low >= 0.0 {
    prove larger - smaller <= larger - 0.0
    prove (larger - smaller) / larger <= larger / larger
  } else {
    prove larger - smaller >= larger - 0.0
    prove (larger - smaller) / larger <= larger / larger
  }

  prove smaller / larger >= 0.0
  prove 1.0 - smaller / larger <= 1.0 - 0.0
}

// This rests on the ratio of unequal floats being above zero. The prover can't show that, since it
// doesn't know how far apart neighboring floats are. tests/arithmetic.tests tries the smallest
// ratios.
pub proof fn no_tolerance_means_equality(a: F64, b: F64, c: F32, d: F32) {
  tested claim is_close(a, b, Tolerance {}) == (a == b)
  tested claim is_close(c, d, Tolerance {}) == (c == d)
}
