// Compares exact parts, which go by `==` and which no tolerance reaches.
import approx { Comparable, Pairs, Plan, Tolerance, compare, compare_under, tally_under }
import ./support/helpers { absolute, report, report_under, tally }
import ./support/records { Grain }

const hundredth = Tolerance { absolute: 0.01 }

// A record whose only float is an exact part.
data Stamp { weight: F64 }

Stamp is Comparable {
  fn pair_parts(self, other: Stamp, edit pairs: Pairs) {
    pairs.exact("weight", @weight, other.weight)
  }
}

test "an exact part goes by ==, and not by the tolerance or by how it prints" {
  expect report(Stamp { weight: 0.001 }, Stamp { weight: 0.0 }, hundredth)
    == "at weight: 0.001 vs 0"
  expect report(Stamp { weight: -0.0 }, Stamp { weight: 0.0 }, hundredth) == "close"
  expect report(Stamp { weight: F64.nan() }, Stamp { weight: F64.nan() }, hundredth)
    == "at weight: NaN vs NaN"
}

test "a float in an exact part is neither excused nor counted" {
  plan = Plan(absolute(9.0), [("weight", absolute(9.0))])
  expect report_under(Stamp { weight: 1.0 }, Stamp { weight: 2.0 }, plan) == "at weight: 1 vs 2"
  expect tally(Stamp { weight: 1.0 }, Stamp { weight: 2.0 }, plan) == "0/0 0/0"
}

test "no override excuses a difference in an exact part" {
  plan = Plan(Tolerance {}, [("name", absolute(F64.infinity()))])
  dust = Grain { position: [0.0; 3], mass: 1.0 }

  expect report_under(dust, Grain { ..dust, name: "ice" }, plan) == "at name: dust vs ice"
  expect tally(dust, Grain { ..dust, name: "ice" }, plan) == "4/0 0/0"
}

data Solid { mesh: List<Int>, x: F64 = 0.0 }

Solid is Comparable {
  fn pair_parts(self, other: Solid, edit pairs: Pairs) {
    pairs.exact("mesh", @mesh, other.mesh)
    pairs.part("x", @x, other.x)
  }
}

test "the first exact part that differs outranks an earlier NaN, and the tally goes on past it" {
  left = List.filled(3, Solid { mesh: [0, 1, 2] })
  right: List<Solid> = [
    Solid { mesh: [0, 1, 2], x: F64.nan() },
    Solid { mesh: [1, 2, 3] },
    Solid { mesh: [1, 2, 3] },
  ]
  expected = "at [1].mesh: [0, 1, 2] vs [1, 2, 3]"
  expect report(left, right, hundredth) == expected

  plan = Plan(hundredth, [("[*].x", hundredth)])
  expect report_under(left, right, plan) == expected
  expect tally(left, right, plan) == "0/0 3/1"
}

// Printing an exact part may take far longer than comparing it, so a comparison should print only
// the one that it reports. Here, printing any other panics.
data Mesh { number: Int, may_be_printed: Bool }

Mesh is Shown {
  fn text(self) -> Text {
    if not @may_be_printed {
      panic("an exact part was printed, and isn't the one to report")
    }

    "mesh {@number}"
  }
}

// Each of these stands for both sides, and says how they differ.
type Twins =
  | far_floats
  | a_nan
  | equal_meshes
  | different_meshes(may_be_printed: Bool)
  | different_cases
  | different_sizes
  | record(List<Twins>)
  | list(List<Twins>)
  | deque(List<Twins>)
  | same_level(List<Twins>)

Twins is Comparable {
  fn pair_parts(self, _other: Twins, edit pairs: Pairs) {
    match self {
      :far_floats => pairs.part("x", 0.0, 1.0)
      :a_nan => pairs.part("x", 0.0, F64.nan())
      :equal_meshes => {
        mesh = Mesh { number: 0, may_be_printed: false }
        pairs.exact("mesh", mesh, mesh)
      }
      :different_meshes(may_be_printed) =>
        pairs.exact("mesh", Mesh { number: 0, may_be_printed }, Mesh { number: 1, may_be_printed })
      :different_cases => pairs.mismatch("one case", "another")
      :different_sizes => pairs.part("row", [0.0].list(), List<F64>())
      :record(parts) => for part in parts { pairs.part("part", part, part) }
      :list(items) => pairs.part("list", items, items)
      :deque(items) => pairs.part("deque", Deque.of(items), Deque.of(items))
      :same_level(parts) => for part in parts { part.pair_parts(part, edit pairs) }
    }
  }
}

// The first difference in shape or in an exact part is the one to report.
data Survey { first: Text? = none, floats: Int = 0 }

fn Survey.mark(edit self, edit twins: Twins) {
  match edit twins {
    :far_floats | :a_nan => @floats += 1
    :equal_meshes => {}
    :different_meshes(may_be_printed) => {
      may_be_printed = @first is none
      @first = @first else "mesh 0 vs mesh 1"
    }
    :different_cases => @first = @first else "one case vs another"
    :different_sizes => @first = @first else "1 item vs 0"
    :record(inner) | :list(inner) | :deque(inner) | :same_level(inner) => for edit one in inner {
      @mark(edit one)
    }
  }
}

test "only the exact part that's reported is ever printed" (drawn: List<Twins>) {
  var twins = Twins.same_level(drawn + [Twins.different_meshes(false)]), survey = Survey {}
  survey.mark(edit twins)

  plan = Plan(Tolerance {}, [("**.x", Tolerance {})])
  (tallied, counts) = tally_under(twins, twins, plan)
  for worst in [compare(twins, twins, Tolerance {}), compare_under(twins, twins, plan), tallied] {
    expect worst.map(found => "{found.difference}") == survey.first
  }

  expect counts.map(count => count.failed) == [0, survey.floats]
}
