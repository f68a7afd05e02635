// Measures how far apart two floats are, and decides whether that's close enough.

// An absolute or a relative tolerance. It can be infinite, but not negative or NaN. For a number
// that comes from outside, `Margin.of(x)` returns none if it isn't valid.
pub type Margin = F64 where it >= 0.0

// Two finite floats are close if they meet any one of the three limits. A limit that's left at zero
// accepts only equal numbers, so `Tolerance {}` asks for equality.
pub data Tolerance {
  // The most that |left - right| may be.
  absolute: Margin = 0.0,
  // The most that |left - right| / max(|left|, |right|) may be. A limit of 1 accepts any two finite
  // floats of one sign, and one of 2 accepts any two finite floats at all.
  relative: Margin = 0.0,
  // The most steps that may lead from one to the other, going from each float to the next of the
  // same type.
  ulps: u64 = 0,
  // Whether a NaN matches another NaN. It never matches anything else.
  nan_matches_nan: Bool = false,
}

// A factor that was refused, because it's under 1 or isn't finite.
pub data FactorError { factor: F64 }

FactorError is Shown {
  fn text(self) -> Text {
    "the factor {@factor} isn't a finite number that's at least 1"
  }
}

// Returns a tolerance with each limit multiplied by `factor`, and the same choice about NaN. `ulps`
// goes to the nearest whole number, and a half goes up. A limit that grows too large for its type
// accepts any two finite floats.
//
// `relative` stops checking long before that. At 1 it accepts any two finite floats of one sign,
// and at 2 any two finite floats at all.
//
// Fails unless the factor is finite and at least 1.
pub fn Tolerance.scaled(self, factor: F64) -> Tolerance fails FactorError {
  if not (factor.is_finite() and factor >= 1.0) { fail FactorError { factor } }

  // So both products are Margins: neither is negative or NaN.
  prove @absolute * factor >= @absolute and @relative * factor >= @relative
  Tolerance {
    ..self,
    absolute: @absolute * factor,
    relative: @relative * factor,
    ulps: scaled_ulps(@ulps, factor),
  }
}

// An F64 that's at least 1 is a whole number once it's multiplied by this.
const factor_unit = 1 << 52

// This multiplies integers, since an F64 would round a count that's over 2^53, and could round a
// product up to a half. No two floats are as many steps apart as the largest u64, so stopping there
// changes no verdict.
fn scaled_ulps(ulps: u64, factor: F64) -> u64 {
  require factor >= 1.0

  claim result >= ulps

  if ulps == 0 { return 0 }
  if factor > 2e19 { return u64.max_value() }  // The factor alone is too large for a u64.

  units = i128(factor * F64(factor_unit))
  prove units >= factor_unit
  product = i128(ulps).mul_div(units, factor_unit, :half_up) else return u64.max_value()
  u64.of(product) else u64.max_value()
}

// How far apart two finite floats are, by each of a Tolerance's measures. `absolute` is infinite if
// the difference is too large for an F64.
pub data Gap { absolute: F64, relative: F64, ulps: u64 }

Gap is Shown {
  fn text(self) -> Text { "absolute {@absolute}, relative {@relative}, ulps {@ulps}" }
}

// What a comparison needs of F32 and F64.
pub trait Binary: Number {
  // The number's bits without its sign, which count the steps to it from zero.
  steps_from_zero(self) -> Int uses nothing
}

pub F64 is Binary {
  fn steps_from_zero(self) -> Int { Int(@bits() & 0x7fff_ffff_ffff_ffff) }
}

pub F32 is Binary {
  fn steps_from_zero(self) -> Int { Int(@bits() & 0x7fff_ffff) }
}

pub fn is_close<T: Binary>(left: T, right: T, tolerance: Tolerance) -> Bool {
  if left == right { return true }  // This covers the two zeros, and an infinity with itself.
  if F64(left).is_nan() and F64(right).is_nan() { return tolerance.nan_matches_nan }
  are_finite(left, right) and gap_between(left, right).is_within(tolerance)
}

pub fn are_finite<T: Binary>(left: T, right: T) -> Bool {
  F64(left).is_finite() and F64(right).is_finite()
}

// The gap is measured without the tolerance, which is only ever compared with it. So there's no
// product such as `relative * magnitude` to overflow or underflow.
fn Gap.is_within(self, tolerance: Tolerance) -> Bool {
  @absolute <= tolerance.absolute or @relative <= tolerance.relative or @ulps <= tolerance.ulps
}

// Putting the two in order first means that swapping them can't change the arithmetic.
pub fn gap_between<T: Binary>(left: T, right: T) -> Gap {
  require are_finite(left, right), left != right

  (low, high) = if left < right { (left, right) } else { (right, left) }
  Gap {
    absolute: F64(high) - F64(low),
    relative: relative_difference(F64(low), F64(high)),
    ulps: u64(i128(position(high)) - i128(position(low))),
  }
}

// Returns the true ratio if that's an F64, and otherwise one of the two F64s around it. So a pair
// that meets a limit is never rounded past it.
fn relative_difference(low: F64, high: F64) -> F64 {
  (smaller, larger) = if low.abs() < high.abs() { (low, high) } else { (high, low) }
  difference = larger - smaller
  is_exact = larger - difference == smaller
  if is_exact { return difference / larger }

  // Dividing a difference that was rounded, or that overflowed, would carry its error along. That
  // only happens to ratios from 1/2 to 2. For any F64 in that range, `1 - limit` is an F64 too, so
  // neither of the roundings here can cross a limit.
  1.0 - smaller / larger
}

// Numbers the floats in order, so that neighbors differ by 1 and both zeros are at 0.
fn position<T: Binary>(number: T) -> Int {
  if number < 0 { -number.steps_from_zero() } else { number.steps_from_zero() }
}
