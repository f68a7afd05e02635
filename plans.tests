fn plan_of(patterns: [Str]) -> Plan {
  Plan(Tolerance {}, patterns.map(text => (Text(text), Tolerance {})))
}

test "a pattern that's given twice is refused, even with the same tolerance" {
  _ = plan_of(["mass", "**.mass", "mass"]) catch refusal {
    expect refusal == PatternError { pattern: "mass", problem: :repeated }
    expect "{refusal}" == `the pattern "mass" is given twice`
    return
  }

  panic("the plan was built")
}

test "a plan is refused for its first bad pattern" {
  expect plan_of(["a", "b[", "a"]) fails PatternError { pattern: "b[", problem: :malformed }
  expect plan_of(["a", "a", "b["]) fails PatternError { pattern: "a", problem: :repeated }
  expect plan_of(["[*]", "**[0]", "[10][*].x", "total energy"]) succeeds
}

// Tries the patterns in both orders.
fn winner(patterns: [Str], path: [Step]) -> Text {
  winners = [patterns.list(), patterns.reversed()].map(order => {
    if best_match(plan_of(order).overrides, path) is some(at) { Text(order[at]) } else { "none" }
  })

  expect winners[0] == winners[1]
  winners[0]
}

test "a pattern matches whole steps, from the start unless it begins with **" {
  path: List<Step> = [:part("bodies"), :item(12), :part("mass")]
  for text in "bodies[12].mass bodies[*].mass **.mass **[12].mass **.bodies[*].mass".words() {
    expect winner([text], path) == text
  }

  for text in "mass [12].mass **.mas **.ass **[1].mass **[*] **.12.mass **.a.bodies[*].mass".words() {
    expect winner([text], path) == "none"
  }
}

test "a name that prints like other steps isn't matched as them" {
  expect winner(["a.b", "**.b"], [:part("a.b")]) == "none"
  expect winner(["[0]", "[*]"], [:part("[0]")]) == "none"
  expect winner(["a", "**.a"], [:part(""), :part("a")]) == "**.a"
}

test "an index that's too large for an Int matches nothing" {
  expect winner(["[18446744073709551616]", "[18446744073709551617]"], [:item(0)]) == "none"
}

test "of the patterns that match a place, the last steps decide first" {
  best_first = [
    "[0][1]", "**[0][1]", "[*][1]", "**[*][1]", "**[1]", "[0][*]", "**[0][*]", "[*][*]", "**[*][*]",
    "**[*]",
  ]
  for at, best in best_first {
    expect winner(best_first[at..], [:item(0), :item(1)]) == best
  }
}
