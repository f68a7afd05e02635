// What a Pairs has kept, partway through a sequence's items.

part of approx

// Whether this is what a new Pairs with one tolerance, `start`, should be after `count` items.
spec fn Pairs.has_compared<T: Comparable>(
  self,
  count: Size,
  start: Pairs,
  left: [T],
  right: [T],
) -> Bool {
  require count <= left.size

  if start.judge is :single(tolerance) and start.worst is none {
    identical(@judge, start.judge)
      and if left.size == right.size {
        is_worst_of_first(count, @worst, left, right, tolerance)
      } else {
        @worst is some(worst) and identical(worst, discrepancy.between_sizes(left.size, right.size))
      }
  }
}

// Whether `kept` is the right report for the first `count` items. It's none if they're all close.
// Otherwise it comes from one of them, says which, and is as bad as any.
spec fn is_worst_of_first<T: Comparable>(
  count: Size,
  kept: Discrepancy?,
  left: [T],
  right: [T],
  tolerance: Tolerance,
) -> Bool {
  require count <= left.size, count <= right.size

  worst = kept else return every i in 0..count { is_close(left[i], right[i], tolerance) }
  (any i in 0..count {
    compare(left[i], right[i], tolerance) is some(found)
      and discrepancy.inside(:item(i), found) returns _
      and identical(worst, discrepancy.inside(:item(i), found))
  })
    and every i in 0..count {
      if compare(left[i], right[i], tolerance) is some(found) {
        not discrepancy.is_worse(found, worst)
      }
    }
}
