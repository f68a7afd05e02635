// The types that are Comparable already: floats, sequences, and what holds a single value.

part of approx

pub F64 is Comparable {
  fn pair_parts(self, other: F64, edit pairs: Pairs) { pairs.floats(self, other) }
}

pub F32 is Comparable {
  fn pair_parts(self, other: F32, edit pairs: Pairs) { pairs.floats(self, other) }
}

pub Slice<T: Comparable> is Comparable {
  fn pair_parts(self, other: [T], edit pairs: Pairs) { pairs.items(self, other) }
}

pub List<T: Comparable> is Comparable {
  fn pair_parts(self, other: List<T>, edit pairs: Pairs) { pairs.items(self, other) }
}

pub Array<T: Comparable, n> is Comparable {
  fn pair_parts(self, other: [T; n], edit pairs: Pairs) { pairs.items(self, other) }
}

pub Deque<T: Comparable> is Comparable {
  fn pair_parts(self, other: Deque<T>, edit pairs: Pairs) { pairs.deque_items(self, other) }
}

// An optional, a Box or a Frozen adds no step to a location, since it holds at most one value.

pub Optional<T: Comparable> is Comparable {
  fn pair_parts(self, other: T?, edit pairs: Pairs) {
    match (self, other) {
      (some(left), some(right)) => left.pair_parts(right, edit pairs)
      (some(_), none) => pairs.mismatch("a value", "none")
      (none, some(_)) => pairs.mismatch("none", "a value")
      (none, none) => {}
    }
  }
}

pub Box<T: Comparable> is Comparable {
  fn pair_parts(self, other: Box<T>, edit pairs: Pairs) {
    T.pair_parts(@value, other.value, edit pairs)
  }
}

pub Frozen<T: Comparable + Owned> is Comparable {
  fn pair_parts(self, other: Frozen<T>, edit pairs: Pairs) {
    T.pair_parts(@value, other.value, edit pairs)
  }
}

fn Pairs.items<T: Comparable>(edit self, left: [T], right: [T]) {
  claim @has_compared(left.size, old self, left, right)

  if left.size != right.size {
    return @note(discrepancy.between_sizes(left.size, right.size))
  }

  for index in 0..left.size {
    // What has been kept is always the right report for the items so far.
    invariant @has_compared(index, old self, left, right)

    @item(index, left[index], right[index])
  }
}

// A deque's items may wrap around its storage, so they can't be passed as one slice.
fn Pairs.deque_items<T: Comparable>(edit self, left: Deque<T>, right: Deque<T>) {
  claim @has_compared(left.size, old self, left.items(), right.items())

  if left.size != right.size {
    return @note(discrepancy.between_sizes(left.size, right.size))
  }

  for index in 0..left.size {
    // As in `items`.
    invariant @has_compared(index, old self, left.items(), right.items())

    @item(index, left[index], right[index])
  }
}
