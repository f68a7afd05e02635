const nan = F64.nan()
const infinity = F64.infinity()
const hundredth = Tolerance { absolute: 0.01 }

fn report(found: Discrepancy?) -> Text {
  if found is some(worst) { "{worst}" } else { "close" }
}

test "a report gives both floats, and how far apart they are" {
  expect report(compare(1.0, 1.001, hundredth)) == "close"
  expect report(compare(1.0, 2.0, hundredth))
    == "1 vs 2 (absolute 1, relative 0.5, ulps 4503599627370496)"

  expect report(compare(F32(2.0), F32(1.0), hundredth))
    == "2 vs 1 (absolute 1, relative 0.5, ulps 8388608)"

  expect report(compare(nan, -infinity, hundredth)) == "NaN vs -Infinity"
}

test "check fails with the discrepancy" {
  check(1.0, 1.001, hundredth)
  expect check(1.0, infinity, hundredth) fails Discrepancy { difference: :not_finite(_, _), .. }
}
