// Finds each pair's true distances in big integers, which can't overflow or underflow, and checks
// that the verdict changes there.
import approx { Comparable, Tolerance, is_close }
import big { Integer }
import ./support/last_places { Format, floats_between }

const largest = F64.max_value()
const scale = 1126  // Every finite F64 is a whole number once it's multiplied by 2 to this power.

fn scaled(number: F64) -> Integer {
  (fraction, exponent) = number.frexp()
  Integer.from_int(Int(fraction.ldexp(53))).shl(exponent - 53 + scale)
}

// Returns the F64s on each side of a quotient. They're both the quotient itself if it's an F64.
fn floats_around(dividend: Integer, divisor: Integer) -> (F64, F64) {
  nearest = dividend.divide_to_float(divisor) else panic("a ratio is at most 2")
  match scaled(nearest).mul(divisor).compare(dividend.shl(scale)).sign() {
    0 => (nearest, nearest)
    1 => (nearest.nextafter(0.0), nearest)
    else => (nearest, nearest.nextafter(F64.infinity()))
  }
}

fn expect_threshold<T: Comparable>(left: T, right: T, enough: Tolerance, too_little: Tolerance) {
  expect is_close(left, right, enough) and is_close(right, left, enough)
  expect not is_close(left, right, too_little) and not is_close(right, left, too_little)
}

fn expect_true_thresholds<T: Comparable + Number>(left: T, right: T, format: Format) {
  (wide_left, wide_right) = (F64(left), F64(right))
  if left == right or not wide_left.is_finite() or not wide_right.is_finite() {
    expect is_close(left, right, Tolerance { absolute: 1.0, relative: 2.0, ulps: 9 })
      == (left == right)
    return
  }

  difference = scaled(wide_left).sub(scaled(wide_right)).abs()
  absolute = difference.divide_to_float(scaled(1.0)) else F64.infinity()
  just_under = absolute.nextafter(0.0)
  expect_threshold(left, right, Tolerance { absolute }, Tolerance { absolute: just_under })

  // A limit that the pair truly meets has to pass. If the ratio lies between two F64s, it may be
  // rounded down to the lower one, but no further.
  (below, above) = floats_around(difference, scaled(max(wide_left.abs(), wide_right.abs())))
  too_little = Tolerance { relative: below.nextafter(0.0) }
  expect_threshold(left, right, Tolerance { relative: above }, too_little)

  ulps = floats_between(wide_left, wide_right, format)
  expect_threshold(left, right, Tolerance { ulps }, Tolerance { ulps: ulps - 1 })
}

test "any two floats" (left: F64, right: F64) { expect_true_thresholds(left, right, :f64) }

test "any two bit patterns" (left: u64, right: u64) {
  expect_true_thresholds(F64.from_bits(left), F64.from_bits(right), :f64)
}

test "floats of nearly the same magnitude" (bits: u64, steps: u32, is_opposite: Bool) {
  nearby = F64.from_bits(bits +% u64(steps))
  expect_true_thresholds(F64.from_bits(bits), if is_opposite { -nearby } else { nearby }, :f64)
}

// Their difference often has to be rounded, and each of them still has a say in the ratio.
test "floats that are a few powers of two apart" (bits: u64, steps: u32, is_opposite: Bool) {
  number = F64.from_bits(bits)
  nearby = F64.from_bits(bits +% u64(steps))
  for halvings in 1..=8 {
    smaller = nearby.ldexp(-halvings)
    expect_true_thresholds(number, if is_opposite { -smaller } else { smaller }, :f64)
  }
}

test "every pair of tenths from -4 to 4" {
  tenths = List.filled_by(81, index => F64(index - 40) / 10.0)
  for index, left in tenths {
    for right in tenths[..index] { expect_true_thresholds(left, right, :f64) }
  }
}

test "every pair of the floats at the edges of the range" {
  edges = [0.0, 5e-324, F64.smallest_normal(), 1.0, 1.0.ldexp(970), largest / 2.0, largest]
    .flat_map(edge => [edge.nextafter(0.0), edge, edge.nextafter(F64.infinity())].list())
    .flat_map(edge => [edge, -edge].list())

  for left in edges {
    for right in edges { expect_true_thresholds(left, right, :f64) }
  }
}

// A ratio that underflowed would meet a relative limit of zero. These have the smallest ratios.
test "the neighbors of every power of two" {
  for exponent in -1074..=1023 {
    power = 1.0.ldexp(exponent)
    expect_true_thresholds(power.nextafter(0.0), power, :f64)
    expect_true_thresholds(-power, -power.nextafter(F64.infinity()), :f64)
  }
}

test "any two F32s" (left: F32, right: F32) { expect_true_thresholds(left, right, :f32) }

test "any two bit patterns of F32s" (left: u32, right: u32) {
  expect_true_thresholds(F32.from_bits(left), F32.from_bits(right), :f32)
}

test "F32s of nearly the same magnitude" (bits: u32, steps: u16, is_opposite: Bool) {
  nearby = F32.from_bits(bits +% u32(steps))
  expect_true_thresholds(F32.from_bits(bits), if is_opposite { -nearby } else { nearby }, :f32)
}

test "every pair of the F32s at the edges of their range" {
  top = F32.max_value()
  edges = [F32(0.0), F32(1e-45), F32.smallest_normal(), F32(1.0), top / 2.0, top]
    .flat_map(edge => [edge.nextafter(0.0), edge, edge.nextafter(F32.infinity())].list())
    .flat_map(edge => [edge, -edge].list())

  for left in edges {
    for right in edges { expect_true_thresholds(left, right, :f32) }
  }
}

fn expect_true_scaled_ulps(ulps: u64, factor: F64) {
  product = big.Nat.from_u64(ulps).mul(scaled(factor).magnitude)
  nearest = product.add(scaled(0.5).magnitude).shr(scale)
  expect Tolerance { ulps }.scaled(factor).ulps == (nearest.to_u64() else u64.max_value())
}

// The shifts give counts of every width, and factors with few enough bits to land on a half.
test "last places are scaled by any factor" (ulps: u64, fraction: u64, width: u8, places: u8) {
  cut = 12 + Int(places) % 52
  significand = 1.0 + F64(fraction >> cut).ldexp(cut - 64)
  for exponent in 0..=66 {
    expect_true_scaled_ulps(ulps >> (width % 64), significand.ldexp(exponent))
  }
}

test "last places are scaled at the edges of their range and of the factor's" {
  counts = [0, 1, 2, 32, 52, 53, 54, 62, 63]
    .map(exponent => u64(1 << exponent))
    .flat_map(edge => [edge - 1, edge, edge + 1, edge - 1 + edge].list())

  factors = [
    1.0,
    1.5,
    2.0,
    1.0.ldexp(52),
    1.0.ldexp(63),
    1.0.ldexp(64),
    1.0.ldexp(75),
    largest,
  ].flat_map(edge => [edge.nextafter(1.0), edge, edge.nextafter(largest)].list())

  for ulps in counts {
    for factor in factors { expect_true_scaled_ulps(ulps, factor) }
  }
}
