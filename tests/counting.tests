// Counts units in the last place from exponents and fractions, where the package reads bits.

pub fn floats_between(left: F64, right: F64) -> u64 {
  u64((floats_from_zero(left) - floats_from_zero(right)).abs())
}

// Counts the floats from zero to this one. There are 2^52 between one power of two and the next.
fn floats_from_zero(number: F64) -> i128 {
  if number < 0.0 { return -floats_from_zero(-number) }
  if number < F64.smallest_normal() { return i128(number.ldexp(1074)) }
  (fraction, exponent) = number.frexp()
  i128(exponent + 1021) * (1 << 52) + i128(fraction.ldexp(53))
}
