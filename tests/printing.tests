// Printing an exact part may take far longer than comparing it, so a comparison should print only
// the one that it reports. Here, printing any other panics.
import approx { Comparable, Pairs, Plan, Tolerance, compare, compare_under, tally_under }

data Mesh { number: Int, may_be_printed: Bool }

Mesh is Shown {
  fn text(self) -> Text {
    if not @may_be_printed {
      panic("an exact part was printed, and isn't the one to report")
    }

    "mesh {@number}"
  }
}

// Each of these stands for both sides, and says how they differ.
type Twins =
  | far_floats
  | a_nan
  | equal_meshes
  | different_meshes(may_be_printed: Bool)
  | different_cases
  | different_sizes
  | record(List<Twins>)
  | list(List<Twins>)
  | deque(List<Twins>)
  | same_level(List<Twins>)

Twins is Comparable {
  fn pair_parts(self, _other: Twins, edit pairs: Pairs) {
    match self {
      :far_floats => pairs.part("x", 0.0, 1.0)
      :a_nan => pairs.part("x", 0.0, F64.nan())
      :equal_meshes => {
        mesh = Mesh { number: 0, may_be_printed: false }
        pairs.exact("mesh", mesh, mesh)
      }
      :different_meshes(may_be_printed) =>
        pairs.exact("mesh", Mesh { number: 0, may_be_printed }, Mesh { number: 1, may_be_printed })
      :different_cases => pairs.mismatch("one case", "another")
      :different_sizes => pairs.part("row", [0.0].list(), List<F64>())
      :record(parts) => for part in parts { pairs.part("part", part, part) }
      :list(items) => pairs.part("list", items, items)
      :deque(items) => pairs.part("deque", Deque.of(items), Deque.of(items))
      :same_level(parts) => for part in parts { part.pair_parts(part, edit pairs) }
    }
  }
}

// The first difference in shape or in an exact part is the one to report.
data Survey { first: Text? = none, floats: Int = 0 }

fn Survey.mark(edit self, edit twins: Twins) {
  match edit twins {
    :far_floats | :a_nan => @floats += 1
    :equal_meshes => {}
    :different_meshes(may_be_printed) => {
      may_be_printed = @first is none
      @first = @first else "mesh 0 vs mesh 1"
    }
    :different_cases => @first = @first else "one case vs another"
    :different_sizes => @first = @first else "1 item vs 0"
    :record(inner) | :list(inner) | :deque(inner) | :same_level(inner) => for edit one in inner {
      @mark(edit one)
    }
  }
}

test "only the exact part that's reported is ever printed" (drawn: List<Twins>) {
  var twins = Twins.same_level(drawn + [Twins.different_meshes(false)]), survey = Survey {}
  survey.mark(edit twins)

  plan = Plan(Tolerance {}, [("**.x", Tolerance {})])
  (tallied, tally) = tally_under(twins, twins, plan)
  for worst in [compare(twins, twins, Tolerance {}), compare_under(twins, twins, plan), tallied] {
    expect worst.map(found => "{found.difference}") == survey.first
  }

  expect tally.map(count => count.failed) == [0, survey.floats]
}
