// Counts units in the last place from exponents and fractions, where the package reads bits.

// A format has 2^fraction_bits floats from one power of two to the next, and its smallest normal
// number is 2^min_exponent.
pub table Format | fraction_bits: Int | min_exponent: Int {
  f32            | 23                 | -126
  f64            | 52                 | -1022
}

// Both numbers have to be finite floats of that format.
pub fn floats_between(left: F64, right: F64, format: Format) -> u64 {
  u64((floats_from_zero(left, format) - floats_from_zero(right, format)).abs())
}

// allow(may-not-terminate): only a negative number makes a second call, with a positive one.
fn floats_from_zero(number: F64, format: Format) -> i128 {
  if number < 0.0 { return -floats_from_zero(-number, format) }
  if number < 1.0.ldexp(format.min_exponent) {
    return i128(number.ldexp(format.fraction_bits - format.min_exponent))
  }

  (fraction, exponent) = number.frexp()
  powers_below = i128(exponent - 1 - format.min_exponent)
  powers_below * (1 << format.fraction_bits) + i128(fraction.ldexp(format.fraction_bits + 1))
}
