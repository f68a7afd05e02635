// Compares under plans, as a user of the package would.
import approx { Comparable, Count, Pairs, Plan, Tolerance, compare_under, tally_under }
import cores
import ./support/helpers { absolute, plan_of, report_under, tally }
import ./support/records { Grain, grains }

const nan = F64.nan()

test "a position's absolute limit doesn't excuse a mass" {
  plan = Plan(Tolerance { relative: 1e-9 }, [("[*].position", absolute(0.001))])
  heavy = grains([1.5e11, 0.0004, 0.0], 2e-9)
  light = grains([1.5e11, 0.0004, 0.0], 1e-9)
  reference = grains([1.5e11, 0.0, 0.0], 1e-9)

  expect report_under(heavy, reference, plan).starts_with("at [0].mass: ")
  expect compare_under(heavy, reference, plan) is some(worst) and worst.pattern() is none
  expect tally(heavy, reference, plan) == "1/1 3/0"
  expect report_under(light, reference, plan) == "close"
}

test "a misspelt pattern leaves its part to the default" {
  plan = Plan(Tolerance { relative: 1e-9 }, [("[*].positon", absolute(0.001))])
  left = grains([1.5e11, 0.0004, 0.0], 1e-9)
  right = grains([1.5e11, 0.0, 0.0], 1e-9)

  expect report_under(left, right, plan).starts_with("at [0].position[1]: ")
  expect tally_under(left, right, plan).1 == [
    Count { pattern: none, judged: 4, failed: 1 },
    Count { pattern: "[*].positon", judged: 0, failed: 0 },
  ]
}

test "each pair is ranked against its own tolerance" {
  plan = Plan(absolute(1.0), [("[*].mass", absolute(0.01))])
  expect report_under(grains([100.0, 0.0, 0.0], 1.0), grains([103.0, 0.0, 0.0], 1.25), plan)
    == "at [0].mass: 1 vs 1.25 (absolute 0.25, relative 0.2, ulps 1125899906842624) under [*].mass"
}

test "the slightest miss of equality outranks a miss by any finite multiple" {
  plan = Plan(absolute(0.001), [("[0]", Tolerance {})])
  left = [1.0, 1.0]
  right = [1.0000000000000002, 1e9]
  worst = compare_under(left, right, plan)

  expect worst?.location() == "[0]" and worst?.pattern() == "[0]"
  expect tally(left, right, plan) == "1/1 1/1"
}

test "a difference that overflows outranks a miss by any finite multiple" {
  plan = Plan(absolute(1.0), [("[0]", absolute(1e308))])
  left = [1e308, 0.0]
  right = [-1e308, 1e6]
  worst = compare_under(left, right, plan) else panic("the lists were close")

  expect worst.location() == "[0]" and worst.pattern() == "[0]"
  expect worst.difference is :too_far(_, _, gap)
    and gap.absolute == F64.infinity()
    and gap.relative == 2.0
  expect tally(left, right, plan) == "1/1 1/1"
}

test "an override counts an F32's last places in F32s" {
  plan = Plan(Tolerance {}, [("[*]", Tolerance { ulps: 1 })])
  next = F32(1.0).nextafter(2.0)
  left = [F32(1.0), F32(1.0)]
  right = [next, next.nextafter(2.0)]
  worst = compare_under(left, right, plan) else panic("the lists were close")

  expect worst.location() == "[1]" and worst.pattern() == "[*]"
  expect worst.difference is :too_far(_, _, gap) and gap.ulps == 2
  expect tally(left, right, plan) == "0/0 2/1"
}

test "the deepest and then the most particular override wins, in either order" {
  two = grains([1.0, 2.0, 3.0], 4.0) + grains([5.0, 6.0, 7.0], 8.0)
  patterns = "[0] [*].position [*].position[2] [1].position[*] **.mass [1].mass".words().list()

  expect tally(two, two, plan_of(patterns)) == "0/0 0/0 2/0 2/0 2/0 1/0 1/0"
  expect tally(two, two, plan_of(patterns.reversed())) == "0/0 1/0 1/0 2/0 2/0 2/0 0/0"
}

data Node { mass: F64 = 1.0, mass_flow: F64 = 2.0, next: Box<Node>? = none }

Node is Comparable {
  fn pair_parts(self, other: Node, edit pairs: Pairs) {
    pairs.part("mass", @mass, other.mass)
    pairs.part("mass_flow", @mass_flow, other.mass_flow)
    pairs.part("next", @next, other.next)
  }
}

test "anything beats **, and names match whole" {
  chain = Node { next: Box.of(Node { next: Box.of(Node {}) }) }
  plan = plan_of(["**.mass", "mass", "**.next.mass", "next.next"])

  expect tally(chain, chain, plan) == "2/0 0/0 1/0 2/0 1/0"
}

test "a plan can be used again, and by several threads at once" {
  plan = Plan(Tolerance {}, [("[*].mass", absolute(1.0))])
  masses = List.filled_by(64, index => F64(index))
  tallies = cores.map(masses, mass => tally(grains([0.0; 3], mass), grains([0.0; 3], 0.0), plan))

  expect tallies == masses.map(mass => Text(if mass > 1.0 { "3/0 1/1" } else { "3/0 1/0" }))
}

test "an override replaces the whole tolerance, including the choice about NaN" {
  plan = Plan(Tolerance { absolute: 1.0, nan_matches_nan: true }, [("[1]", absolute(2.0))])
  left = [nan, nan, 5.0]
  right = [nan, nan, 5.5]

  expect report_under(left, right, plan) == "at [1]: NaN vs NaN under [1]"
  expect compare_under(left, right, plan)?.pattern() == "[1]"
  expect tally(left, right, plan) == "2/0 1/1"
}

test "no override excuses a difference in shape" {
  plan = Plan(Tolerance {}, [("[0]", absolute(F64.infinity()))])
  left: List<List<F64>> = [[1.0, 2.0], [3.0]]
  right: List<List<F64>> = [[1.0, 2.0, 9.0], [4.0]]

  expect report_under(left, right, plan) == "at [0]: 2 items vs 3"
  expect tally(left, right, plan) == "1/1 0/0"
}

test "the tally goes on past a value against none, in a deque" {
  plan = Plan(Tolerance {}, [("[*]", absolute(1.0))])
  left = Deque<F64?>.of([none, 1.0, 1.0, 1.0])
  right = Deque<F64?>.of([none, none, 1.5, 4.0])

  expect report_under(left, right, plan) == "at [1]: a value vs none"
  expect tally(left, right, plan) == "0/0 2/1"
}

test "a plan reaches through every container, and a wrapper adds no step" {
  plan = Plan(Tolerance {}, [("[1]", absolute(1.0))])
  left: List<F32> = [0.0, 0.0]
  (right, expected) =
    each<(List<F32>, Str)>(([0.0, 1.0], "close"), ([F32.nan(), 1.0], "at [0]: 0 vs NaN"))

  expect report_under(left, right, plan) == expected
  expect report_under(left[..], right[..], plan) == expected
  expect report_under([left[0], left[1]], [right[0], right[1]], plan) == expected
  expect report_under(Deque.of(left), Deque.of(right), plan) == expected
  expect report_under(some(left), some(right), plan) == expected
  expect report_under(Box.of(left), Box.of(right), plan) == expected
  expect report_under(Frozen.of(left), Frozen.of(right), plan) == expected
}

test "a lone float is judged by the default" {
  plan = Plan(absolute(1.0), [("**[*]", Tolerance {})])
  expect report_under(1.0, 2.0, plan) == "close"
}

// It compares its inner list by a separate call, under a plan of its own.
data Gauge { x: F64, inner: List<F64>, y: F64 }

Gauge is Comparable {
  fn pair_parts(self, other: Gauge, edit pairs: Pairs) {
    pairs.part("x", @x, other.x)
    own_plan = Plan(Tolerance {}, [("[*]", absolute(1.0))]) catch _ { panic("[*] was refused") }
    if not approx.is_close_under(@inner, other.inner, own_plan) { pairs.mismatch("near", "far") }
    pairs.part("y", @y, other.y)
  }
}

test "a comparison inside a pair_parts leaves the outer one's place and tally alone" {
  (inner, expected) = each((1.5, "close"), (4.0, "at [0]: near vs far"))
  plan = Plan(Tolerance {}, [("[*].y", absolute(1.0))])
  left: List<Gauge> = [Gauge { x: 1.0, inner: [1.0], y: 1.0 }]
  right: List<Gauge> = [Gauge { x: 1.0, inner: [inner], y: 1.5 }]

  expect report_under(left, right, plan) == expected
  expect tally(left, right, plan) == "1/0 1/0"
}
