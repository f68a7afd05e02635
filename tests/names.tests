// Compares parts whose names spell several steps or none, or can't be written in a pattern.
import approx { Comparable, Pairs, Plan, Step, Tolerance, compare, compare_under }
import ./plans { absolute, plan_of, report, tally }

data Probe { x: F64, y: F64 = 2.0, cell: F64 = 3.0 }

Probe is Comparable {
  fn pair_parts(self, other: Probe, edit pairs: Pairs) {
    pairs.part("position.x", @x, other.x)
    pairs.part("position.y", @y, other.y)
    pairs.part("cell[0]", @cell, other.cell)
  }
}

// A record with one part.
data Named<T> { name: Text, inner: T }

Named<T: Comparable> is Comparable {
  fn pair_parts(self, other: Named<T>, edit pairs: Pairs) { pairs.part(@name, @inner, other.inner) }
}

fn named<T>(name: Str, take inner: T) -> Named<T> { Named { name, inner } }

test "a location that's copied from a report covers a part with a dot in its name" {
  left = [Probe { x: 1.0 }]
  right = [Probe { x: 1.5 }]
  plan = Plan(absolute(1.0), [("[0].position.x", Tolerance {})])

  expect report(left, right, plan)
    == "at [0].position.x: 1 vs 1.5 (absolute 0.5, relative 0.3333333333333333, ulps 2251799813685248) under [0].position.x"
  expect compare_under(left, right, plan)?.path()
    == some([Step.item(0), :part("position.x")].list())
  expect tally(left, right, plan) == "2/0 1/1"
}

test "the steps that a name spells decide among overrides" {
  probes = [Probe { x: 1.0 }, Probe { x: 4.0 }]
  plan = plan_of(["[*].position", "**.y", "[*].cell[*]", "[1].cell[0]", "[1].cell", "**.pos"])

  expect tally(probes, probes, plan) == "0/0 2/0 2/0 1/0 1/0 0/0 0/0"
}

test "a name that begins with an index has no dot before it" {
  left = named("m", named("[1][2]", 1.0))
  right = named("m", named("[1][2]", 1.5))

  expect compare(left, right, Tolerance {})?.location() == "m[1][2]"
  expect report(left, right, Plan(Tolerance {}, [("m[*][2]", absolute(1.0))])) == "close"
}

test "an empty name is no step, though the path has it" {
  left = named("m", named("", [1.0]))
  right = named("m", named("", [1.5]))
  worst = compare(left, right, Tolerance {})

  expect worst?.location() == "m[0]"
  expect worst?.path() == some([Step.part("m"), :part(""), :item(0)].list())
  expect report(left, right, Plan(Tolerance {}, [("m[0]", absolute(1.0))])) == "close"
}

test "any other name is one step that no pattern names" {
  name = each("x[*]", "x[01]", "x..b")
  left = [named(name, 1.0)]
  right = [named(name, 1.5)]
  loose = absolute(1.0)
  plan = Plan(loose, [("**.x", loose), ("**.b", loose), ("[0]", Tolerance {})])
  worst = compare_under(left, right, plan)

  expect worst?.location() == "[0].{name}" and worst?.pattern() == "[0]"
  expect tally(left, right, plan) == "0/0 0/0 0/0 1/1"
}
