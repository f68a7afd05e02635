import sim
import tasks
import ./tests/support/helpers { report }

const nan = F64.nan()
const infinity = F64.infinity()
const hundredth = Tolerance { absolute: 0.01 }

test "a report gives both floats, and how far apart they are" {
  expect report(1.0, 1.001, hundredth) == "close"
  expect report(1.0, 2.0, hundredth) == "1 vs 2 (absolute 1, relative 0.5, ulps 4503599627370496)"

  expect report(F32(2.0), F32(1.0), hundredth) == "2 vs 1 (absolute 1, relative 0.5, ulps 8388608)"

  expect report(nan, -infinity, hundredth) == "NaN vs -Infinity"
}

test "an F32 is reported as the F64 of the same value" {
  expect report(F32(0.1), F32.infinity(), hundredth) == "0.10000000149011612 vs Infinity"
}

test "an F32 against an F64 is widened, and their last places are counted in F64s" {
  narrow = F32(1.0)
  wide: F64 = 1.0 + F64(F32.epsilon())
  expect is_close(narrow, wide, Tolerance { ulps: 1 << 29 })
  expect not is_close(narrow, wide, Tolerance { ulps: (1 << 29) - 1 })
  expect not is_close(wide, narrow, Tolerance { ulps: (1 << 29) - 1 })
}

test "a negative or NaN limit panics" {
  limit = each(-5e-324, nan)
  sim.allow_panics(2)
  expect tasks.isolated(() => Tolerance { absolute: limit }) fails tasks.StopReport { .. }
  expect tasks.isolated(() => Tolerance { relative: limit }) fails tasks.StopReport { .. }
}

test "check fails with the discrepancy" {
  check(1.0, 1.001, hundredth)
  expect check(1.0, infinity, hundredth) fails Discrepancy { difference: :not_finite(_, _), .. }
}

fn worst_location<T: Comparable>(left: T, right: T, tolerance: Tolerance) -> Text {
  (compare(left, right, tolerance) else panic("the values were close")).location()
}

test "lists, slices and arrays are compared item by item" {
  list: List<F64> = [1.0, 2.0]
  expect is_close(list, [1.001, 2.001], hundredth)
  expect is_close(list[1..], [2.001], hundredth)
  expect is_close(list[..0], [], hundredth)
  expect not is_close([1.0, 2.0], [2.0, 1.0], hundredth)
  expect is_close([F32(1.0)], [F32(1.0).nextafter(2.0)], Tolerance { ulps: 1 })
}

test "sequences of different sizes never match" {
  list: List<F64> = [1.0]
  expect report(list, [1.0, 1.0], hundredth) == "1 item vs 2"
  expect report(list, [], hundredth) == "1 item vs 0"
}

test "a location leads from the outside in" {
  left = [[0.0, 0.0, 0.0], [0.0, 0.0, 0.0]]
  right = [[0.0, 1.0, 0.0], [0.0, 0.0, nan]]
  expect report(left, right, hundredth) == "at [1][2]: 0 vs NaN"
  expect compare(left, right, hundredth)?.path() == some([Step.item(1), Step.item(2)].list())
}

test "the worst pair is the one that needs the tolerance loosened the most" {
  left = [1000.0, 1.0, 1e-6]
  right = [1010.0, 1.5, 1e-3]
  expect worst_location(left, right, Tolerance { absolute: 1e-4 }) == "[0]"
  expect worst_location(left, right, Tolerance { relative: 1e-4 }) == "[2]"
  expect worst_location(left, right, Tolerance { ulps: 4 }) == "[2]"
  expect worst_location(left, right, Tolerance { absolute: 1e-4, relative: 1e-4 }) == "[1]"
  expect worst_location(left, right, Tolerance { absolute: -0.0, relative: 1e-4 }) == "[2]"
}

test "last places are ranked against the other limits by how many are allowed" {
  // Each pair is nearest to meeting a different limit. The first is 3 times over the absolute one,
  // and the second is 16 last places apart.
  left = [0.0, 1e20]
  right = [0.03, F64.from_bits(1e20.bits() + 16)]
  expect worst_location(left, right, Tolerance { ..hundredth, ulps: 4 }) == "[1]"
  expect worst_location(left, right, Tolerance { ..hundredth, ulps: 8 }) == "[0]"
}

test "a pair that passes is never reported, however large its difference" {
  expect worst_location([1e9, 1.0], [1.001e9, 1.1], Tolerance { relative: 0.01 }) == "[1]"
}

test "a wrong shape is worse than a NaN or an infinity, which is worse than any finite gap" {
  top = F64.max_value()
  expect worst_location([top, 0.0, top], [-top, each(nan, infinity), -top], hundredth) == "[1]"

  rows: List<List<F64>> = [[0.0], [0.0], [0.0]]
  expect worst_location(rows, [[nan], [], [nan]], hundredth) == "[1]"
}

test "ties go to the larger absolute difference, and then to the first" {
  expect worst_location([1.0, 1.0, 1.0], [2.0, 4.0, 3.0], Tolerance {}) == "[1]"
  expect worst_location([1.0, 4.0, 2.0], [2.0, 8.0, 4.0], Tolerance { relative: 0.1 }) == "[1]"
  expect worst_location([0.0, 0.0], [1e10, 1e20], Tolerance { absolute: 1e-300 }) == "[1]"
  expect worst_location([0.0, 1.0, 2.0], [0.0, 2.0, 1.0], hundredth) == "[1]"
  expect worst_location([0.0, 0.0], [infinity, nan], hundredth) == "[0]"
}

test "a difference that overflows ranks as infinite, unless another limit is missed by less" {
  top = F64.max_value()
  left = [top, top * 0.75, top]
  right = [0.0, -top * 0.75, -top]
  expect worst_location(left, right, Tolerance { absolute: 1e300 }) == "[1]"
  expect worst_location([top, 1e301], [-top / 2.0, -1e301], Tolerance {
    absolute: 1.0,
    relative: 0.5,
  }) == "[1]"
}

test "a deque is compared from its front" {
  var deque = Deque.of([2.0, 3.0])
  deque.push_front(1.0)
  expect is_close(deque, Deque.of([1.001, 2.0, 3.0]), hundredth)
  expect worst_location(deque, Deque.of([1.0, 2.0, 4.0]), hundredth) == "[2]"
  expect report(deque, Deque.of([1.0]), hundredth) == "3 items vs 1"
}

test "none matches only none" {
  readings: List<F64?> = [1.0, none]
  expect is_close(readings, [1.001, none], hundredth)
  expect report(readings, [nan, none], hundredth) == "at [0]: 1 vs NaN"
  expect report(readings, [none, none], hundredth) == "at [0]: a value vs none"
  expect report(readings, [1.0, 0.0], hundredth) == "at [1]: none vs a value"
}

test "a Box or a Frozen is compared by what it holds" {
  expect is_close(Box.of(1.0), Box.of(1.001), hundredth)
  expect is_close(Frozen.of(1.0), Frozen.of(1.001), hundredth)
  expect report(Box.of([1.0]), Box.of([nan]), hundredth) == "at [0]: 1 vs NaN"
  expect report(Frozen.of([1.0]), Frozen.of([nan]), hundredth) == "at [0]: 1 vs NaN"
}

data Reading { value: F64, error: F64 }

Reading is Comparable {
  fn pair_parts(self, other: Reading, edit pairs: Pairs) {
    pairs.part("value", @value, other.value)
    pairs.part("error", @error, other.error)
  }
}

// On a Box or a Frozen, `.value` can also mean a field of what it holds.
test "a boxed record with a field called value is compared in full" {
  left = Reading { value: 1.0, error: 0.0 }
  right = Reading { value: 1.0, error: 1.0 }
  expect worst_location(Box.of(left), Box.of(right), hundredth) == "error"
  expect worst_location(Frozen.of(left), Frozen.of(right), hundredth) == "error"
}
