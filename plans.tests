import ./steps { add_labels }
import ./tests/support/helpers { plan_of }

test "a pattern that's given twice is refused, even with the same tolerance" {
  _ = plan_of(["mass", "**.mass", "mass"]) catch refusal {
    expect refusal == PatternError { pattern: "mass", problem: :repeated }
    expect "{refusal}" == `the pattern "mass" is given twice`
    return
  }

  panic("the plan was built")
}

test "a plan is refused for its first bad pattern" {
  expect plan_of(["a", "b[", "a"]) fails PatternError { pattern: "b[", problem: :malformed }
  expect plan_of(["a", "a", "b["]) fails PatternError { pattern: "a", problem: :repeated }
  expect plan_of(["[*]", "**[0]", "[10][*].x", "total energy"]) succeeds
}

// Tries the patterns in both orders.
fn winner(patterns: [Str], labels: [Label]) -> Text {
  winners = [patterns.list(), patterns.reversed()].map(order => {
    if plan_of(order).patterns.best_match(labels) is some(at) { Text(order[at]) } else { "none" }
  })

  expect winners[0] == winners[1]
  winners[0]
}

test "a pattern matches whole steps, from the start unless it begins with **" {
  labels: List<Label> = [:name("bodies"), :index(12), :name("mass")]
  for text in "bodies[12].mass bodies[*].mass **.mass **[12].mass **.bodies[*].mass".words() {
    expect winner([text], labels) == text
  }

  for text in "mass [12].mass **.mas **.ass **[1].mass **[*] **.12.mass **.a.bodies[*].mass".words() {
    expect winner([text], labels) == "none"
  }
}

fn labels_of(names: [Str]) -> List<Label> {
  var labels = List<Label>()
  for name in names { add_labels(edit labels, name) }
  labels
}

test "a name that prints like other steps is matched as them" {
  expect winner(["a.b", "**.b"], labels_of(["a.b"])) == "a.b"
  expect winner(["[0]", "[*]"], labels_of(["[0]"])) == "[0]"
  expect winner(["a", "**.a"], labels_of(["", "a"])) == "a"
}

test "an index that's too large for an Int matches no item" {
  expect winner(["[18446744073709551616]", "[18446744073709551617]"], [:index(0)]) == "none"
}

test "of the patterns that match a place, the last steps decide first" {
  best_first = [
    "[0][1]", "**[0][1]", "[*][1]", "**[*][1]", "**[1]", "[0][*]", "**[0][*]", "[*][*]", "**[*][*]",
    "**[*]",
  ]
  for at, best in best_first {
    expect winner(best_first[at..], [:index(0), :index(1)]) == best
  }
}
