// A `pair_parts` can't count its calls, since it has no effects. So these tests nest each container
// 200 deep. If one looked at an item twice, a comparison would take 2^200 steps, and the test would
// run out of time.
import approx { Comparable, Pairs, Plan, Tolerance, compare, tally_under }

const depth = 200

type Holder = list | slice | array | deque | optional | box | frozen

type Nest =
  | core(List<F64>)
  | list(List<Nest>)
  | slice(List<Nest>)
  | array([Nest; 1])
  | deque(Deque<Nest>)
  | optional(Nest?)
  | box(Box<Nest>)
  | frozen(Frozen<Nest>)

Nest is Comparable {
  fn pair_parts(self, other: Nest, edit pairs: Pairs) {
    match (self, other) {
      (:core(left), :core(right)) => pairs.part("core", left, right)
      (:list(left), :list(right)) => pairs.part("in", left, right)
      (:slice(left), :slice(right)) => pairs.part("in", left[..], right[..])
      (:array(left), :array(right)) => pairs.part("in", left, right)
      (:deque(left), :deque(right)) => pairs.part("in", left, right)
      (:optional(left), :optional(right)) => pairs.part("in", left, right)
      (:box(left), :box(right)) => pairs.part("in", left, right)
      (:frozen(left), :frozen(right)) => pairs.part("in", left, right)
      else => pairs.mismatch("one case", "another")
    }
  }
}

fn nested(holder: Holder, core: [F64]) -> Nest {
  var nest = Nest.core(core)
  for _ in 0..depth {
    nest = match holder {
      :list => :list([nest])
      :slice => :slice([nest])
      :array => :array([nest])
      :deque => :deque(Deque.of([nest]))
      :optional => :optional(nest)
      :box => :box(Box.of(nest))
      :frozen => :frozen(Frozen.of(nest))
    }
  }

  nest
}

test "every container looks at a passing item once" {
  holder = each(Holder.all)
  expect compare(nested(holder, [1.0]), nested(holder, [1.5]), Tolerance { absolute: 1.0 }) is none
}

test "every container looks at a failing item once, however it fails" {
  holder = each(Holder.all)
  (core, last_step) = each<(List<F64>, Str)>(([2.0], "[0]"), ([F64.nan()], "[0]"), ([], ""))
  level = if holder is :optional | :box | :frozen { "in." } else { "in[0]." }

  worst = compare(nested(holder, [1.0]), nested(holder, core), Tolerance {})
  expect worst?.location() == some(level.repeat(depth) + "core" + last_step)
}

test "under a plan, every container has its item judged once" {
  holder = each(Holder.all)
  plan = Plan(Tolerance {}, [("**.in", Tolerance {}), ("**.core[1]", Tolerance { absolute: 1.0 })])

  (_, tally) = tally_under(nested(holder, [1.0, 1.0]), nested(holder, [2.0, 2.0]), plan)
  expect tally.map(count => (count.judged, count.failed)) == [(0, 0), (1, 1), (1, 0)]
}

test "a shared value is judged once for each path to it, by that path's tolerance" {
  shared = Frozen.of(1.0)
  plan = Plan(Tolerance {}, [("[1]", Tolerance {})])

  (_, tally) = tally_under([shared; 3], [shared; 3], plan)
  expect tally.map(count => count.judged) == [2, 1]
}
