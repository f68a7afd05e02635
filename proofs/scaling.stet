// What scaling does to a tolerance. tests/arithmetic.tests checks how last places are rounded.

part of proved

pub proof fn only_a_bad_factor_is_refused(tolerance: Tolerance, factor: F64) {
  claim if 1.0 <= factor <= F64.max_value() {
    tolerance.scaled(factor) succeeds
  } else {
    tolerance.scaled(factor) fails refusal and identical(refusal.factor, factor)
  }
}

pub proof fn scaling_multiplies_the_margins(tolerance: Tolerance, factor: F64) {
  claim if tolerance.scaled(factor) returns scaled {
    scaled.absolute == tolerance.absolute * factor
      and scaled.relative == tolerance.relative * factor
      and scaled.nan_matches_nan == tolerance.nan_matches_nan
  }
}

// So `loosening_keeps_a_pass` applies, however large the limits and the factor are.
pub proof fn scaling_never_lowers_a_limit(tolerance: Tolerance, factor: F64) {
  claim if tolerance.scaled(factor) returns scaled { is_looser(scaled, tolerance) }
}

pub proof fn scaling_by_one_changes_nothing(tolerance: Tolerance) {
  claim tolerance.scaled(1.0) == tolerance
}

// A limit that isn't in use never begins to accept pairs.
pub proof fn a_zero_limit_stays_zero(tolerance: Tolerance, factor: F64) {
  claim if tolerance.scaled(factor) returns scaled {
    (scaled.absolute == 0.0) == (tolerance.absolute == 0.0)
      and (scaled.relative == 0.0) == (tolerance.relative == 0.0)
      and (scaled.ulps == 0) == (tolerance.ulps == 0)
  }
}

// So nothing is lost when a scaled count of last places stops at the largest u64.
pub proof fn the_most_ulps_accept_any_finite_pair(a: F64, b: F64, c: F32, d: F32) {
  spec tolerance = Tolerance { ulps: u64.max_value() }

  claim if a.is_finite() and b.is_finite() { is_close(a, b, tolerance) }
  claim if c.is_finite() and d.is_finite() { is_close(c, d, tolerance) }
}
