// Finds each pair's true distances in big integers, which can't overflow or underflow, and checks
// that the verdict changes there.
import approx { Tolerance, is_close }
import big { Integer }
import ./counting { floats_between }

const largest = F64.max_value()
const scale = 1126  // Every finite F64 is a whole number once it's multiplied by 2 to this power.

fn scaled(number: F64) -> Integer {
  (fraction, exponent) = number.frexp()
  Integer.from_int(Int(fraction.ldexp(53))).shl(exponent - 53 + scale)
}

fn expect_threshold(left: F64, right: F64, enough: Tolerance, too_little: Tolerance) {
  expect is_close(left, right, enough) and is_close(right, left, enough)
  expect not is_close(left, right, too_little) and not is_close(right, left, too_little)
}

fn expect_true_thresholds(left: F64, right: F64) {
  if left == right or not left.is_finite() or not right.is_finite() {
    expect is_close(left, right, Tolerance { absolute: 1.0, relative: 2.0, ulps: 9 })
      == (left == right)
    return
  }

  difference = scaled(left).sub(scaled(right)).abs()
  absolute = difference.divide_to_float(scaled(1.0)) else F64.infinity()
  just_under = absolute.nextafter(0.0)
  expect_threshold(left, right, Tolerance { absolute }, Tolerance { absolute: just_under })

  // The difference and the ratio are each rounded, so this threshold is known to 2 parts in 2^52.
  magnitude = scaled(max(left.abs(), right.abs()))
  ratio = difference.divide_to_float(magnitude) else panic("the ratio is at most 2")
  slack = ratio * 2.0 * F64.epsilon()
  above = Tolerance { relative: ratio + slack }
  expect_threshold(left, right, above, Tolerance { relative: ratio - slack })

  ulps = floats_between(left, right)
  expect_threshold(left, right, Tolerance { ulps }, Tolerance { ulps: ulps - 1 })
}

test "any two floats" (left: F64, right: F64) { expect_true_thresholds(left, right) }

test "any two bit patterns" (left: u64, right: u64) {
  expect_true_thresholds(F64.from_bits(left), F64.from_bits(right))
}

test "floats of nearly the same magnitude" (bits: u64, steps: u32, is_opposite: Bool) {
  nearby = F64.from_bits(bits +% u64(steps))
  expect_true_thresholds(F64.from_bits(bits), if is_opposite { -nearby } else { nearby })
}

test "every pair of the floats at the edges of the range" {
  edges = [0.0, 5e-324, F64.smallest_normal(), 1.0, 1.0.ldexp(970), largest / 2.0, largest]
    .flat_map(edge => [edge.nextafter(0.0), edge, edge.nextafter(F64.infinity())].list())
    .flat_map(edge => [edge, -edge].list())

  for left in edges {
    for right in edges { expect_true_thresholds(left, right) }
  }
}
