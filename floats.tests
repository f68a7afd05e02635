const largest = F64.max_value()
const smallest = 5e-324
const infinity = F64.infinity()
const nan = F64.nan()
const loosest = Tolerance { absolute: infinity, relative: infinity, ulps: u64.max_value() }

test "an absolute tolerance includes its limit" {
  expect is_close(1.0, 1.5, Tolerance { absolute: 0.5 })
  expect not is_close(1.0, 1.5.nextafter(2.0), Tolerance { absolute: 0.5 })
  expect is_close(-0.25, 0.25, Tolerance { absolute: 0.5 })
}

test "a relative tolerance goes by the larger magnitude" {
  sign = each(1.0, -1.0)
  expect is_close(sign * 9.0, sign * 10.0, Tolerance { relative: 0.1 })
  expect is_close(sign * 10.0, sign * 7.0, Tolerance { relative: 0.3 })
  expect not is_close(sign * 8.99, sign * 10.0, Tolerance { relative: 0.1 })
  expect not is_close(0.0, sign * 1e-300, Tolerance { relative: 0.999 })
}

// As F64s too, 0.4 is exactly four times 0.1. But their difference has to be rounded up.
test "a relative tolerance includes its limit, even if the difference is rounded" {
  expect 0.1 * 4.0 == 0.4 and 0.4 / 4.0 == 0.1
  expect is_close(0.1, 0.4, Tolerance { relative: 0.75 })
  expect gap_between(0.1, 0.4).relative == 0.75
}

test "a relative limit of 1 accepts finite floats of one sign, and 2 accepts any" (
  a: F64,
  b: F64,
  c: F32,
  d: F32,
) {
  one = Tolerance { relative: 1.0 }
  two = Tolerance { relative: 2.0 }
  if are_finite(a, b) {
    expect is_close(a.abs(), b.abs(), one) and is_close(-a.abs(), -b.abs(), one)
    expect is_close(a, b, two)
  }

  if are_finite(c, d) {
    expect is_close(c.abs(), d.abs(), one) and is_close(-c.abs(), -d.abs(), one)
    expect is_close(c, d, two)
  }
}

// Neither a share such as 0.82 nor the ratio is an F64, so both have to round to the same one.
test "a whole percentage meets the relative tolerance that's written for it" {
  for percent in 1..=200 {
    expect is_close(100.0, F64(100 - percent), Tolerance { relative: F64(percent) / 100.0 })
  }
}

test "units in the last place are counted across powers of two, and across zero" {
  expect is_close(0.1 + 0.2, 0.3, Tolerance { ulps: 1 })
  expect gap_between(1.0.nextafter(0.0), 1.0.nextafter(2.0)).ulps == 2
  expect is_close(-smallest, smallest, Tolerance { ulps: 2 })
  expect not is_close(-smallest, smallest, Tolerance { ulps: 1 })
  expect gap_between(-0.0, smallest).ulps == 1
  expect gap_between(-largest, largest).ulps == 0xffdf_ffff_ffff_fffe
}

test "meeting any one tolerance is enough" {
  tolerance = Tolerance { absolute: 1e-12, relative: 1e-20, ulps: 1 }
  expect is_close(0.0, 1e-13, tolerance)
  expect is_close(1e20, 1e20.nextafter(0.0), tolerance)
  expect is_close(1e20, 1.01e20, Tolerance { ..tolerance, relative: 0.1 })
  expect not is_close(1.0, 1.001, tolerance)
}

test "a difference that overflows is still judged by its true size" {
  expect not is_close(-largest, largest, Tolerance { absolute: largest, relative: 1.99 })
  expect is_close(-largest, largest, Tolerance { relative: 2.0 })
  expect is_close(-largest, largest, Tolerance { absolute: infinity })
  expect is_close(-largest / 2.0, largest, Tolerance { relative: 1.5 })
  expect not is_close(-largest / 2.0, largest, Tolerance { relative: 1.49 })
}

test "a relative tolerance isn't rounded up among the subnormal numbers" {
  expect not is_close(0.0, smallest, Tolerance { relative: 0.9 })
  expect not is_close(2.0 * smallest, 3.0 * smallest, Tolerance { relative: 0.3 })
  expect is_close(2.0 * smallest, 3.0 * smallest, Tolerance { relative: 0.34 })
}

test "the two zeros are equal" { expect is_close(0.0, -0.0, Tolerance {}) }

test "an infinity matches only itself" {
  end = each(infinity, -infinity)
  expect is_close(end, end, Tolerance {})
  expect not is_close(end, each(-end, largest, -largest, 0.0, nan), loosest)
}

test "a NaN matches only a NaN, and only on request" {
  expect not is_close(nan, nan, loosest)
  expect is_close(nan, -nan, Tolerance { nan_matches_nan: true })
  expect not is_close(nan, each(0.0, infinity), Tolerance { ..loosest, nan_matches_nan: true })
}

test "closeness isn't transitive" {
  tolerance = Tolerance { absolute: 1.0 }
  expect is_close(0.0, 1.0, tolerance) and is_close(1.0, 2.0, tolerance)
  expect not is_close(0.0, 2.0, tolerance)
}

test "a margin can't be negative or NaN" {
  expect Margin.of(each(-smallest, -infinity, nan)) is none
}

test "an F32's last place is its own" (bits: u32, steps: u8) {
  start = F32.from_bits(bits)
  var end = start
  for _ in 0..=Int(steps) { end = end.nextafter(F32.infinity()) }

  ulps = u64(steps) + 1
  is_measurable = start.is_finite() and end.is_finite()
  expect is_close(start, end, Tolerance { ulps }) == (is_measurable or start == end)
  if start != end {
    expect not is_close(start, end, Tolerance { ulps: ulps - 1 })
  }
}

test "F32s follow the same rules at zero, near overflow and beyond it" {
  top = F32.max_value()
  expect is_close(F32(0.0), F32(-0.0), Tolerance {})
  expect gap_between(F32(-1e-45), F32(1e-45)).ulps == 2
  expect gap_between(-top, top)
    == Gap { absolute: 2.0 * F64(top), relative: 2.0, ulps: 0xfeff_fffe }
  expect not is_close(top, F32.infinity(), loosest)
  expect not is_close(F32.nan(), F32.nan(), loosest)
  expect is_close(F32.nan(), F32.nan(), Tolerance { nan_matches_nan: true })
}
