// Measures how far apart two floats are, and decides whether that's close enough.

// An absolute or a relative tolerance. It can be infinite, but not negative or NaN. For a number
// that comes from outside, `Margin.of(x)` returns none if it isn't valid.
pub type Margin = F64 where it >= 0.0

// Two finite floats are close if they meet any one of the three limits. A limit that's left at zero
// accepts only equal numbers, so `Tolerance {}` asks for equality.
pub data Tolerance {
  // The most that |left - right| may be.
  absolute: Margin = 0.0,
  // The most that |left - right| / max(|left|, |right|) may be.
  relative: Margin = 0.0,
  // The most steps that may lead from one to the other, going from each float to the next.
  ulps: u64 = 0,
  // Whether a NaN matches another NaN. It never matches anything else.
  nan_matches_nan: Bool = false,
}

// How far apart two finite floats are, by each of a Tolerance's measures. `absolute` is infinite if
// the difference is too large for an F64.
pub data Gap { absolute: F64, relative: F64, ulps: u64 }

pub fn is_close(left: F64, right: F64, tolerance: Tolerance) -> Bool {
  if left == right { return true }  // This covers the two zeros, and an infinity with itself.
  if left.is_nan() and right.is_nan() { return tolerance.nan_matches_nan }
  left.is_finite() and right.is_finite() and gap_between(left, right).is_within(tolerance)
}

// The gap is measured without the tolerance, which is only ever compared with it. So there's no
// product such as `relative * magnitude` to overflow or underflow.
fn Gap.is_within(self, tolerance: Tolerance) -> Bool {
  @absolute <= tolerance.absolute or @relative <= tolerance.relative or @ulps <= tolerance.ulps
}

// Measures two finite floats that aren't equal. Putting them in order first means that swapping
// them can't change the arithmetic.
pub fn gap_between(left: F64, right: F64) -> Gap {
  (low, high) = if left < right { (left, right) } else { (right, left) }
  Gap {
    absolute: high - low,
    relative: relative_difference(low, high),
    ulps: u64(i128(position(high)) - i128(position(low))),
  }
}

fn relative_difference(low: F64, high: F64) -> F64 {
  magnitude = max(low.abs(), high.abs())
  difference = high - low
  if difference.is_finite() { return difference / magnitude }

  // The difference only overflows if both numbers are huge, and then halving them is exact.
  (high / 2.0 - low / 2.0) / (magnitude / 2.0)
}

// Numbers the floats in order, so that neighbors differ by 1 and both zeros are at 0.
fn position(number: F64) -> Int {
  steps_from_zero = Int(number.bits() & 0x7fff_ffff_ffff_ffff)
  if number < 0.0 { -steps_from_zero } else { steps_from_zero }
}
