// Scales tolerances and plans, as a user of the package would. trees/ scales generated plans.
import approx { FactorError, Plan, Tolerance, compare_under, is_close }
import cores
import ./support/helpers { absolute, plan_of, report_under, tally }
import ./support/records { grains }

const nan = F64.nan()
const infinity = F64.infinity()
const largest = F64.max_value()
const most_ulps = u64.max_value()

fn above_one(steps: u64) -> F64 { F64.from_bits(1.0.bits() + steps) }

fn scaled_ulps(ulps: u64, factor: F64) -> u64 { Tolerance { ulps }.scaled(factor).ulps }

test "each limit is multiplied, and the choice about NaN is kept" {
  nan_matches_nan = each(true, false)
  tolerance = Tolerance { absolute: 0.25, relative: 0.125, ulps: 4, nan_matches_nan }

  expect tolerance.scaled(4.0)
    == Tolerance { absolute: 1.0, relative: 0.5, ulps: 16, nan_matches_nan }
  expect is_close(nan, nan, tolerance.scaled(4.0)) == nan_matches_nan
  expect tolerance.scaled(2.0).scaled(2.0) == tolerance.scaled(4.0)
  expect tolerance.scaled(1.0) == tolerance
}

test "last places go to the nearest whole number, and a half goes up" {
  expect [1.125, 1.25, 1.5].map(factor => scaled_ulps(3, factor)) == [3, 4, 5]

  scaled = Tolerance { ulps: 3 }.scaled(1.5)
  expect is_close(1.0, above_one(5), scaled) and not is_close(1.0, above_one(6), scaled)
}

test "a tolerance that asks for equality still does" {
  scaled = Tolerance {}.scaled(each(1000.0, largest))
  expect scaled == Tolerance {}
  expect not is_close(1.0, above_one(1), scaled)
}

test "a count of last places that no F64 holds is scaled exactly" {
  ulps: u64 = (1 << 53) + 1
  expect scaled_ulps(ulps, 1.0) == ulps
  expect scaled_ulps(ulps, 3.0) == 3 * ulps
  expect scaled_ulps(most_ulps - 1, 1.0) == most_ulps - 1
}

test "a product that's just under a half goes down" {
  expect 5.0 * 1.7 == 8.5  // The F64 that's written 1.7 is smaller, and this product is rounded up.
  expect scaled_ulps(5, 1.7) == 8
}

test "a decimal factor can scale to less than it reads" {
  scaled = Tolerance { relative: 0.3 }.scaled(3.0)
  expect scaled.relative == 0.8999999999999999
  expect not is_close(1.0, 10.0, scaled) and is_close(1.0, 10.0, Tolerance { relative: 0.9 })
  expect scaled_ulps(10, 1.15) == 11 and scaled_ulps(5, 1.1) == 6
}

test "each scaling rounds" {
  expect Tolerance { ulps: 1 }.scaled(1.25).scaled(1.25).ulps == 1
  expect scaled_ulps(1, 1.25 * 1.25) == 2
}

test "a limit that grows too large accepts any two finite floats, and nothing more" {
  (tolerance, expected) = each(
    (Tolerance { absolute: largest }, Tolerance { absolute: infinity }),
    (Tolerance { relative: largest }, Tolerance { relative: infinity }),
    (Tolerance { ulps: 1 << 63 }, Tolerance { ulps: most_ulps }),
  )

  scaled = tolerance.scaled(each(2.0, 1e19, largest))
  expect scaled == expected and scaled.scaled(2.0) == expected
  expect is_close(-largest, largest, scaled) and not is_close(largest, infinity, scaled)
}

test "a relative limit that's scaled to 1 only checks signs, and at 2 not even those" {
  fine = Tolerance { relative: 0.001 }
  expect not is_close(1.0, 1e300, fine.scaled(999.0))
  expect is_close(1.0, 1e300, fine.scaled(1000.0)) and not is_close(-1.0, 1.0, fine.scaled(1000.0))
  expect is_close(-largest, largest, fine.scaled(2000.0))
  expect not is_close(largest, infinity, fine.scaled(2000.0))
}

test "a factor that's under 1 or isn't finite is refused, and the error gives it" {
  factor = each(0.5, 0.0, -2.0, nan, infinity, -infinity, -0.0, 1.0.nextafter(0.0))
  tolerance = each(Tolerance {}, Tolerance { absolute: 1.0, ulps: 1 })
  _ = tolerance.scaled(factor) catch FactorError(refusal) {
    expect refusal.factor.bits() == factor.bits()
    expect "{refusal}" == "the factor {factor} isn't a finite number that's at least 1"
    return
  }

  panic("the factor was accepted")
}

test "scaling a plan scales its default and its overrides, and leaves the original" {
  plan = Plan(absolute(1.0), [("[*].mass", absolute(0.0625))])
  left = grains([100.0, 0.0, 0.0], 1.0)
  right = grains([103.0, 0.0, 0.0], 1.25)

  worst = compare_under(left, right, plan.scaled(3.0))
  expect worst?.location() == "[0].mass" and worst?.pattern() == "[*].mass"
  expect tally(left, right, plan.scaled(3.0)) == "3/0 1/1"

  for scaled in [plan.scaled(4.0), plan.scaled(2.0).scaled(2.0)] {
    expect report_under(left, right, scaled) == "close"
    expect tally(left, right, scaled) == "3/0 1/0"
  }

  expect tally(left, right, plan) == "3/1 1/1"
}

test "each of a scaled plan's tolerances keeps its own choice about NaN" {
  plan = Plan(Tolerance { absolute: 1.0, nan_matches_nan: true }, [("[1]", absolute(2.0))])
  left = [nan, nan, 5.0]
  right = [nan, nan, 14.0]

  expect report_under(left, right, plan.scaled(10.0)) == "at [1]: NaN vs NaN under [1]"
  expect tally(left, right, plan.scaled(10.0)) == "2/0 1/1"
}

test "a plan refuses the factors that a tolerance does, with or without overrides" {
  factor = each(0.5, 0.0, -2.0, nan, F64.infinity())
  _ = each(plan_of([]), plan_of(["mass"])).scaled(factor) catch FactorError(refusal) {
    expect refusal.factor.bits() == factor.bits()
    return
  }

  panic("the factor was accepted")
}

test "several threads can scale one plan at once" {
  plan = Plan(Tolerance {}, [("[*].mass", absolute(1.0))])
  factors = List.filled_by(64, index => F64(index + 1))
  tallies = cores.map(
    factors,
    factor => tally(grains([0.0; 3], 32.0), grains([0.0; 3], 0.0), plan.scaled(factor)),
  )

  expect tallies == factors.map(factor => Text(if factor < 32.0 { "3/0 1/1" } else { "3/0 1/0" }))
}
