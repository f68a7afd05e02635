// Gives every container the same items, and expects the report that a list gets. trees.tests checks
// that one against a model.
import approx { Comparable, Tolerance, check, compare, is_close }

const tolerance = Tolerance { absolute: 0.5 }

// Makes each of the three calls, which have to agree.
fn report<T: Comparable>(left: T, right: T) -> Text {
  text = if compare(left, right, tolerance) is some(worst) { "{worst}" } else { "close" }
  expect is_close(left, right, tolerance) == (text == "close")
  check(left, right, tolerance) catch worst {
    expect "{worst}" == text
    return text
  }

  expect text == "close"
  text
}

// Every list of up to three items, from numbers whose pairs pass, fail, tie and outrank each other.
fn short_lists() -> List<List<F64>> {
  var lists: List<List<F64>> = [[]]
  for _ in 0..3 {
    longer = lists.flat_map(list => [0.0, 0.5, 2.0, F64.nan()].map(item => list + [item]))
    lists = [List<F64>()].list() + longer
  }

  lists
}

// Pushing at both ends makes the items wrap around the end of the deque's storage.
fn wrapped(items: [F64]) -> Deque<F64> {
  var deque = Deque<F64>()
  for item in items[items.size / 2..] { deque.push_back(item) }
  for item in reverse items[..items.size / 2] { deque.push_front(item) }
  deque
}

test "every container reports what a list does" {
  lists = short_lists()
  expect lists.size == 1 + 4 + 16 + 64
  for left in lists {
    for right in lists {
      expected = report(left, right)
      expect report(left[..], right[..]) == expected
      expect report(wrapped(left), Deque.of(right)) == expected
      expect report(some(left), some(right)) == expected
      expect report(Box.of(left), Box.of(right)) == expected
      expect report(Frozen.of(left), Frozen.of(right)) == expected
      if left is [a, b, c] and right is [x, y, z] {
        expect report([a, b, c], [x, y, z]) == expected
      }
    }
  }
}

test "a deque doesn't match a longer one that begins with it, on either side" {
  expect report(Deque.of([1.0]), Deque.of([1.0, 2.0])) == "1 item vs 2"
  expect report(Deque.of([1.0, 2.0]), Deque.of([1.0])) == "2 items vs 1"
}

test "one bad item is found anywhere in a long sequence" {
  at = each(0, 1, 50_000, 99_999)
  zeros = List.filled(100_000, 0.0)
  var spoiled = copy zeros
  spoiled[at] = F64.infinity()

  expect report(zeros, spoiled) == "at [{at}]: 0 vs Infinity"
  expect report(wrapped(zeros), wrapped(spoiled)) == "at [{at}]: 0 vs Infinity"
}

// Both sides are then the same memory, which mustn't be taken for a match.
test "a container that holds a NaN doesn't match itself" {
  list: List<F64> = [F64.nan()]
  frozen = Frozen.of(list)
  expect report(list, list) == "at [0]: NaN vs NaN"
  expect report(frozen, frozen) == "at [0]: NaN vs NaN"
}
