// What a failed comparison reports.

import ./floats { Binary, Gap, Tolerance }

// The way in which two corresponding parts fail to match. F32s are reported as F64s, which hold
// them exactly.
pub type Difference =
  // Both floats are finite, and they meet none of the tolerances.
  | too_far(left: F64, right: F64, gap: Gap)
  // One of the floats, or both, is infinite or NaN.
  | not_finite(left: F64, right: F64)

Difference is Shown {
  fn text(self) -> Text {
    match self {
      :too_far(left, right, gap) => "{left} vs {right} ({gap})"
      :not_finite(left, right) => "{left} vs {right}"
    }
  }
}

pub type Discrepancy { pub readonly difference: Difference }

pub Discrepancy is Shown {
  fn text(self) -> Text { "{@difference}" }
}

// Returns none if the two floats are close.
pub fn between_floats<T: Binary>(left: T, right: T, tolerance: Tolerance) -> Discrepancy? {
  if floats.is_close(left, right, tolerance) { return none }

  difference: Difference = if floats.are_finite(left, right) {
    :too_far(F64(left), F64(right), floats.gap_between(left, right))
  } else {
    :not_finite(F64(left), F64(right))
  }

  Discrepancy { difference }
}
