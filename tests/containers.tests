// Gives every container the same items, and expects the report that a list gets. trees/ checks
// that one against a model.
import approx { Tolerance }
import ./support/helpers { report }

const half = Tolerance { absolute: 0.5 }

// Every list of up to three items, from numbers whose pairs pass, fail, tie and outrank each other.
fn short_lists() -> List<List<F64>> {
  var lists: List<List<F64>> = [[]]
  for _ in 0..3 {
    longer = lists.flat_map(list => [0.0, 0.5, 2.0, F64.nan()].map(item => list + [item]))
    lists = [List<F64>()].list() + longer
  }

  lists
}

// Pushing at both ends makes the items wrap around the end of the deque's storage.
fn wrapped(items: [F64]) -> Deque<F64> {
  var deque = Deque<F64>()
  for item in items[items.size / 2..] { deque.push_back(item) }
  for item in reverse items[..items.size / 2] { deque.push_front(item) }
  deque
}

test "every container reports what a list does" {
  lists = short_lists()
  expect lists.size == 1 + 4 + 16 + 64
  for left in lists {
    for right in lists {
      expected = report(left, right, half)
      expect report(left[..], right[..], half) == expected
      expect report(wrapped(left), Deque.of(right), half) == expected
      expect report(some(left), some(right), half) == expected
      expect report(Box.of(left), Box.of(right), half) == expected
      expect report(Frozen.of(left), Frozen.of(right), half) == expected
      if left is [a, b, c] and right is [x, y, z] {
        expect report([a, b, c], [x, y, z], half) == expected
      }
    }
  }
}

test "a deque doesn't match a longer one that begins with it, on either side" {
  expect report(Deque.of([1.0]), Deque.of([1.0, 2.0]), half) == "1 item vs 2"
  expect report(Deque.of([1.0, 2.0]), Deque.of([1.0]), half) == "2 items vs 1"
}

test "one bad item is found anywhere in a long sequence" {
  at = each(0, 1, 50_000, 99_999)
  zeros = List.filled(100_000, 0.0)
  var spoiled = copy zeros
  spoiled[at] = F64.infinity()

  expect report(zeros, spoiled, half) == "at [{at}]: 0 vs Infinity"
  expect report(wrapped(zeros), wrapped(spoiled), half) == "at [{at}]: 0 vs Infinity"
}

// Both sides are then the same memory, which mustn't be taken for a match.
test "a container that holds a NaN doesn't match itself" {
  list: List<F64> = [F64.nan()]
  frozen = Frozen.of(list)
  expect report(list, list, half) == "at [0]: NaN vs NaN"
  expect report(frozen, frozen, half) == "at [0]: NaN vs NaN"
}
