// Compares parts whose names spell several steps or none, or can't be written in a pattern.
import approx { Comparable, Pairs, Plan, Step, Tolerance, compare, compare_under }
import ./support/helpers { absolute, plan_of, report, report_under, tally }
import ./support/records { named }

data Probe { x: F64, y: F64 = 2.0, cell: F64 = 3.0 }

Probe is Comparable {
  fn pair_parts(self, other: Probe, edit pairs: Pairs) {
    pairs.part("position.x", @x, other.x)
    pairs.part("position.y", @y, other.y)
    pairs.part("cell[0]", @cell, other.cell)
  }
}

test "a location that's copied from a report covers a part with a dot in its name" {
  left = [Probe { x: 1.0 }]
  right = [Probe { x: 1.5 }]
  plan = Plan(absolute(1.0), [("[0].position.x", Tolerance {})])

  expect report_under(left, right, plan)
    == "at [0].position.x: 1 vs 1.5 (absolute 0.5, relative 0.3333333333333333, ulps 2251799813685248) under [0].position.x"
  expect compare_under(left, right, plan)?.path()
    == some([Step.item(0), :part("position.x")].list())
  expect tally(left, right, plan) == "2/0 1/1"
}

test "the steps that a name spells decide among overrides" {
  probes = [Probe { x: 1.0 }, Probe { x: 4.0 }]
  plan = plan_of(["[*].position", "**.y", "[*].cell[*]", "[1].cell[0]", "[1].cell", "**.pos"])

  expect tally(probes, probes, plan) == "0/0 2/0 2/0 1/0 1/0 0/0 0/0"
}

test "a name that begins with an index has no dot before it" {
  left = named("m", named("[1][2]", 1.0))
  right = named("m", named("[1][2]", 1.5))

  expect compare(left, right, Tolerance {})?.location() == "m[1][2]"
  expect report_under(left, right, Plan(Tolerance {}, [("m[*][2]", absolute(1.0))])) == "close"
}

test "an empty name is no step, though the path has it" {
  left = named("m", named("", [1.0]))
  right = named("m", named("", [1.5]))
  worst = compare(left, right, Tolerance {})

  expect worst?.location() == "m[0]"
  expect worst?.path() == some([Step.part("m"), :part(""), :item(0)].list())
  expect report_under(left, right, Plan(Tolerance {}, [("m[0]", absolute(1.0))])) == "close"
}

test "a report has no location if every name on the way is empty" {
  expect report_under(named("", F64.nan()), named("", 1.0), plan_of([])) == "NaN vs 1"
}

test "any other name is one step that no pattern names" {
  name = each("x[*]", "x[01]", "x..b")
  left = [named(name, 1.0)]
  right = [named(name, 1.5)]
  loose = absolute(1.0)
  plan = Plan(loose, [("**.x", loose), ("**.b", loose), ("[0]", Tolerance {})])
  worst = compare_under(left, right, plan)

  expect worst?.location() == "[0].{name}" and worst?.pattern() == "[0]"
  expect tally(left, right, plan) == "0/0 0/0 0/0 1/1"
}

// With few kinds of step, patterns often match.
table Turn | printed: Str | index: Size? {
  a        | ".a"         | none
  b        | ".b"         | none
  first    | "[0]"        | 0
  second   | "[1]"        | 1
}

type Turns = List<Turn> where it.size <= 3
type Groups = List<Turns> where it.size <= 4

fn spelling(turns: [Turn]) -> Text { turns.map(turn => turn.printed).join("").trim_prefix(".") }

// A way down to one pair of floats. The items beside it have nothing to compare.
type Trail = end(F64) | part(Text, Trail) | items(List<Trail?>)

Trail is Comparable {
  fn pair_parts(self, other: Trail, edit pairs: Pairs) {
    match (self, other) {
      (:end(left), :end(right)) => left.pair_parts(right, edit pairs)
      (:part(name, left), :part(_, right)) => pairs.part(name, left, right)
      (:items(left), :items(right)) => left.pair_parts(right, edit pairs)
      else => pairs.mismatch("one case", "another")
    }
  }
}

fn by_names(names: [Text], number: F64) -> Trail {
  var trail = Trail.end(number)
  for name in reverse names { trail = :part(name, trail) }
  trail
}

fn by_nesting(turns: [Turn], number: F64) -> Trail {
  var trail = Trail.end(number)
  for turn in reverse turns {
    trail = match turn.index {
      some(index) => :items(List<Trail?>.filled(index, none) + [some(trail)])
      none => :part(spelling([turn]), trail)
    }
  }

  trail
}

data Rule { starts_anywhere: Bool, turns: Turns, has_stars: Bool, is_loose: Bool }

fn Rule.pattern(self) -> Text {
  steps = @turns.map(turn => if @has_stars and turn is :first { "[*]" } else { turn.printed })
  if @starts_anywhere { "**" + steps.join("") } else { steps.join("").trim_prefix(".") }
}

test "names that spell steps get the report and tally of the parts and items that they spell" (
  groups: Groups,
  rules: List<Rule>,
) {
  overrides = Map.of(
    rules.filter(rule => not rule.turns.is_empty()),
    rule => (rule.pattern(), absolute(if rule.is_loose { 1.0 } else { 0.0 })),
  )

  plan = Plan(Tolerance {}, overrides.into_list())
  names = groups.map(turns => spelling(turns))
  turns = groups.flat_map(group => group)
  (left, right) = (by_names(names, 1.0), by_names(names, 1.5))
  (nested_left, nested_right) = (by_nesting(turns, 1.0), by_nesting(turns, 1.5))

  expect compare(left, right, Tolerance {})?.location() == spelling(turns)
  expect report_under(left, right, plan) == report_under(nested_left, nested_right, plan)
  expect tally(left, right, plan) == tally(nested_left, nested_right, plan)
}

fn can_be_written(name: Str) -> Bool {
  if name.is_empty() { return true }
  _ = plan_of([name]) catch _ { return false }
  not name.has('*')
}

// Each is up to three pieces, which are of every kind that the grammar tells apart.
fn short_names() -> List<Text> {
  pieces = ["", "a", "0", " ", ".", "*", "[", "]", "[0]", "[*]", "[99999999999999999999]"]
  pairs = pieces.flat_map(first => pieces.map(second => "{first}{second}"))
  Set.of(pairs.flat_map(pair => pieces.map(third => "{pair}{third}"))).keys()
}

test "a reported location covers its place, unless a name on the way can't be written" {
  before = each("", "m", "[1]")
  after = each("", "x", "[2]")
  for name in short_names().filter(name => can_be_written(name)) {
    names = [Text(before), name, Text(after)]
    (left, right) = (by_names(names, 1.0), by_names(names, 1.5))
    location = compare(left, right, Tolerance {})?.location() else panic("they were close")

    expect location.is_empty() == names.all(one => one.is_empty())
    if not location.is_empty() {
      plan = Plan(absolute(1.0), [(location, Tolerance {})])
      expect (names, tally(left, right, plan)) == (names, "0/0 1/1")
    }
  }
}

test "an index in a name matches only itself and [*], however many digits it has" {
  indexes = ["[0]", "[72057594037927937]", "[9223372036854775808]", "[9223372036854775809]"]
  plan = plan_of(indexes.list() + ["[*]"])
  for at, name in indexes.list() + ["[9223372036854775810]"] {
    (_, counts) = approx.tally_under(named(name, 1.0), named(name, 1.0), plan)
    expect counts.find_where(count => count.judged == 1) == at + 1
  }
}

// A record whose only part is exact.
data Serial { name: Text, number: Int }

Serial is Comparable {
  fn pair_parts(self, other: Serial, edit pairs: Pairs) {
    pairs.exact(@name, @number, other.number)
  }
}

test "an exact part's name spells steps too" {
  (name, expected) =
    each(("[2]", "at m[2]: 1 vs 2"), ("", "at m: 1 vs 2"), ("id.major", "at m.id.major: 1 vs 2"))

  left = named("m", Serial { name, number: 1 })
  right = named("m", Serial { name, number: 2 })
  plan = Plan(Tolerance {}, [("m", absolute(1.0))])
  path: List<Step> = [:part("m"), :part(name)]

  expect report(left, right, Tolerance {}) == expected
  expect report_under(left, right, plan) == expected
  expect compare(left, right, Tolerance {})?.path() == path
  expect compare_under(left, right, plan)?.path() == path
  expect tally(left, right, plan) == "0/0 0/0"
}

data Overlap { whole: List<F64>, first: F64 }

Overlap is Comparable {
  fn pair_parts(self, other: Overlap, edit pairs: Pairs) {
    pairs.part("v", @whole, other.whole)
    pairs.part("v[0]", @first, other.first)
  }
}

test "two parts that spell one place are both judged by its override" {
  left = Overlap { whole: [1.0], first: 1.0 }
  right = Overlap { whole: [1.5], first: 4.0 }
  plan = Plan(Tolerance {}, [("v[0]", absolute(1.0))])

  expect report_under(left, right, plan)
    == "at v[0]: 1 vs 4 (absolute 3, relative 0.75, ulps 9007199254740992) under v[0]"
  expect compare_under(left, right, plan)?.path() == some([Step.part("v[0]")].list())
  expect tally(left, right, plan) == "0/0 2/1"
}
