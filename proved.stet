// The laws of closeness, stated about the functions that users call. This file and its parts are
// only here for their proofs, and the package's users can't import them. The laws here are about
// two floats.

part proofs/limits, proofs/ranking, proofs/lists, proofs/containers, proofs/one_pass, proofs/scaling

import ./approx {
  Comparable, Difference, Discrepancy, Margin, Pairs, Step, Tolerance, compare, is_close,
}
import ./discrepancy { is_graded, is_worse, outranks }
import ./floats { gap_between }

// Whether `loose` allows at least as much as `tight` in every way.
spec fn is_looser(loose: Tolerance, tight: Tolerance) -> Bool {
  loose.absolute >= tight.absolute
    and loose.relative >= tight.relative
    and loose.ulps >= tight.ulps
    and (loose.nan_matches_nan or not tight.nan_matches_nan)
}

pub proof fn sides_can_be_swapped(a: F64, b: F64, c: F32, d: F32, tolerance: Tolerance) {
  claim is_close(a, b, tolerance) == is_close(b, a, tolerance)
  claim is_close(c, d, tolerance) == is_close(d, c, tolerance)
}

pub proof fn loosening_keeps_a_pass(
  a: F64,
  b: F64,
  c: F32,
  d: F32,
  tight: Tolerance,
  loose: Tolerance,
) {
  require is_looser(loose, tight)

  claim if is_close(a, b, tight) { is_close(a, b, loose) }
  claim if is_close(c, d, tight) { is_close(c, d, loose) }
}

pub proof fn equal_floats_are_close(a: F64, b: F64, c: F32, d: F32, tolerance: Tolerance) {
  claim if a == b { is_close(a, b, tolerance) }
  claim if c == d { is_close(c, d, tolerance) }
  claim is_close(0.0, -0.0, tolerance) and is_close(F32(0.0), F32(-0.0), tolerance)
}

pub proof fn an_infinity_matches_only_itself(a: F64, b: F64, c: F32, d: F32, tolerance: Tolerance) {
  claim if a.abs() == F64.infinity() { is_close(a, b, tolerance) == (a == b) }
  claim if c.abs() == F32.infinity() { is_close(c, d, tolerance) == (c == d) }
}

pub proof fn nan_matches_only_on_request(a: F64, b: F64, c: F32, d: F32, tolerance: Tolerance) {
  claim if a.is_nan() {
    is_close(a, b, tolerance) == (b.is_nan() and tolerance.nan_matches_nan)
  }

  claim if c.is_nan() {
    is_close(c, d, tolerance) == (d.is_nan() and tolerance.nan_matches_nan)
  }
}

pub proof fn any_one_tolerance_is_enough(a: F64, b: F64, c: F32, d: F32, tolerance: Tolerance) {
  spec absolute = Tolerance { absolute: tolerance.absolute }
  spec relative = Tolerance { relative: tolerance.relative }
  spec ulps = Tolerance { ulps: tolerance.ulps }

  claim if a.is_finite() {
    is_close(a, b, tolerance)
      == (is_close(a, b, absolute) or is_close(a, b, relative) or is_close(a, b, ulps))
  }

  claim if c.is_finite() {
    is_close(c, d, tolerance)
      == (is_close(c, d, absolute) or is_close(c, d, relative) or is_close(c, d, ulps))
  }
}
