// Compares generated trees with a slow model, which lists every discrepancy and then sorts them.
// The model is written from the rules alone, and calls nothing in the package.
import approx {
  Comparable, Count, Pairs, Plan, Tolerance, compare, compare_under, is_close, is_close_under,
  tally_under,
}
import random
import ./support/last_places { floats_between }

type Tree = leaf(F64) | row(List<Tree>) | fork(List<Tree>, F64?) | named(Name, Tree)

// A part's name, and the steps that it counts as, each as it prints. A space stands between two.
table Name    | given: Str               | steps: Str               | can_be_written: Bool {
  plain       | "leaf"                   | ".leaf"                  | true
  empty       | ""                       | ""                       | true
  dotted      | "row.leaf"               | ".row .leaf"             | true
  indexed     | "row[0]"                 | ".row [0]"               | true
  indexes     | "[1][0]"                 | "[1] [0]"                | true
  index_first | "[0].leaf"               | "[0] .leaf"              | true
  huge        | "[18446744073709551616]" | "[18446744073709551616]" | true
  huger       | "[18446744073709551617]" | "[18446744073709551617]" | true
  starred     | "row[*]"                 | ".row[*]"                | false
  anywhere    | "**.leaf"                | ".**.leaf"               | false
  malformed   | "[00].leaf"              | ".[00].leaf"             | false
}

Tree is Comparable {
  fn pair_parts(self, other: Tree, edit pairs: Pairs) {
    match (self, other) {
      (:leaf(left), :leaf(right)) => pairs.part("leaf", left, right)
      (:row(left), :row(right)) => pairs.part("row", left, right)
      (:fork(left, left_weight), :fork(right, right_weight)) => {
        pairs.part("branches", left, right)
        pairs.part("weight", left_weight, right_weight)
      }
      (:named(name, left), :named(_, right)) => pairs.part(name.given, left, right)
      else => pairs.mismatch("one case", "another")
    }
  }
}

// Two trees that are generated together, since two that were generated apart would seldom have the
// same shape.
type Twins =
  | leaves(Sample, Sample)
  | rows(List<Twins>)
  | forks(List<Twins>, Sample?, Sample?)
  | named(Name, Twins)
  | uneven_rows(List<Twins>)
  | different_cases

// With few values, many pairs pass and many failures tie.
table Sample    | number: F64 {
  zero          | 0.0
  negative_zero | -0.0
  one           | 1.0
  just_over_one | 1.0 + 3.0 * F64.epsilon()
  over_one      | 1.25
  negative      | -1.0
  hundred       | 100.0
  over_hundred  | 101.0
  infinite      | F64.infinity()
  undefined     | F64.nan()
}

table Limit | margin: F64 {
  unused    | 0.0
  tight     | 0.01
  loose     | 0.25
  looser    | 1.0
}

// The larger ones are on a par with the Limits, so that any measure may be the one that decides.
table UlpsLimit | count: u64 {
  unused        | 0
  one           | 1
  few           | 3
  tight         | 1 << 45
  loose         | 1 << 50
  looser        | 1 << 62
}

data Limits { absolute: Limit, relative: Limit, ulps: UlpsLimit, nan_matches_nan: Bool = false }

fn Limits.tolerance(self) -> Tolerance {
  Tolerance {
    absolute: @absolute.margin,
    relative: @relative.margin,
    ulps: @ulps.count,
    nan_matches_nan: @nan_matches_nan,
  }
}

fn grow(twins: Twins) -> (Tree, Tree) {
  match twins {
    :leaves(left, right) => (:leaf(left.number), :leaf(right.number))
    :rows(inner) => {
      (left, right) = grow_all(inner)
      (:row(left), :row(right))
    }
    :forks(inner, left_weight, right_weight) => {
      (left, right) = grow_all(inner)
      (:fork(left, left_weight?.number), :fork(right, right_weight?.number))
    }
    :named(name, inner) => {
      (left, right) = grow(inner)
      (:named(name, left), :named(name, right))
    }
    :uneven_rows(inner) => {
      (left, right) = grow_all(inner)
      (:row(left), :row(right + [Tree.leaf(0.0)]))
    }
    :different_cases => (:leaf(0.0), :row([]))
  }
}

fn grow_all(twins: [Twins]) -> (List<Tree>, List<Tree>) {
  grown = twins.map(one => grow(one))
  (grown.map(both => both.0), grown.map(both => both.1))
}

// The lowest rank is the worst.
data Fault { location: Text, rank: (Int, F64, F64) }

fn wrong_shape(location: Str) -> List<Fault> { [Fault { location, rank: (0, 0.0, 0.0) }] }

fn number_faults(left: F64, right: F64, location: Str, tolerance: Tolerance) -> List<Fault> {
  if left == right or (left.is_nan() and right.is_nan() and tolerance.nan_matches_nan) { return [] }
  if not (left + right).is_finite() { return [Fault { location, rank: (1, 0.0, 0.0) }] }

  absolute = (left - right).abs()
  relative = absolute / max(left.abs(), right.abs())
  ulps = floats_between(left, right, :f64)
  if absolute <= tolerance.absolute or relative <= tolerance.relative or ulps <= tolerance.ulps {
    return []
  }

  by_margins = min(absolute / tolerance.absolute, relative / tolerance.relative)
  excess = min(by_margins, F64(ulps) / F64(tolerance.ulps))
  [Fault { location, rank: (2, -excess, -absolute) }]
}

// Where two floats are paired, or else where the shapes differ. Each step is as it prints.
data Place { steps: List<Text>, floats: (F64, F64)? = none }

fn printed(steps: [Text]) -> Text { steps.join("").trim_prefix(".") }

fn list_places(twins: [Twins], at: [Text]) -> List<Place> {
  var all = List<Place>()
  for index, one in twins { all.append(places(one, at.list() + ["[{index}]"])) }
  all
}

fn places(twins: Twins, at: List<Text>) -> List<Place> {
  match twins {
    :leaves(left, right) => [Place { steps: at + [".leaf"], floats: (left.number, right.number) }]
    :rows(inner) => list_places(inner, at + [".row"])
    :forks(inner, left, right) => {
      weights: List<Place> = match (left, right) {
        (some(a), some(b)) => [Place { steps: at + [".weight"], floats: (a.number, b.number) }]
        (none, none) => []
        else => [Place { steps: at + [".weight"] }]
      }

      list_places(inner, at + [".branches"]) + weights
    }
    :named(name, inner) => places(inner, at + name.steps.words().map(step => Text(step)))
    :uneven_rows(_) => [Place { steps: at + [".row"] }]
    :different_cases => [Place { steps: at }]
  }
}

fn Place.faults(self, tolerance: Tolerance) -> List<Fault> {
  (left, right) = @floats else return wrong_shape(printed(@steps))
  number_faults(left, right, printed(@steps), tolerance)
}

fn list_faults(twins: [Twins], tolerance: Tolerance) -> List<Fault> {
  list_places(twins, []).flat_map(place => place.faults(tolerance))
}

test "the report is the model's worst fault, from either side" (
  twins: List<Twins>,
  limits: Limits,
) {
  tolerance = limits.tolerance()
  (left, right) = grow_all(twins)
  ranked = list_faults(twins, tolerance).sorted_by(fault => fault.rank)

  expect is_close(left, right, tolerance) == ranked.is_empty()
  expect compare(left, right, tolerance)?.location() == ranked.first()?.location
  expect compare(right, left, tolerance)?.location() == ranked.first()?.location
}

fn expect_the_models_ranking(samples: [(Sample, Sample)], tolerance: Tolerance) {
  twins = samples
    .filter(((left, right)) => left.number.is_finite() and right.number.is_finite())
    .map(((left, right)) => Twins.leaves(left, right))

  (left, right) = grow_all(twins)
  ranked = list_faults(twins, tolerance).sorted_by(fault => fault.rank)
  expect compare(left, right, tolerance)?.location() == ranked.first()?.location
}

// A long list of twins nearly always has a wrong shape or a NaN, which would hide this ranking.
test "finite pairs are ranked as the model ranks them" (
  samples: List<(Sample, Sample)>,
  limits: Limits,
) {
  expect_the_models_ranking(samples, limits.tolerance())
}

// In a longer list, the widest gap hides the order of all the others.
test "any two finite pairs are ranked as the model ranks them, under every mix of limits" {
  limits = Limits {
    absolute: each(Limit.all),
    relative: each(Limit.all),
    ulps: each(UlpsLimit.all),
  }

  pairs = Sample.all.flat_map(left => Sample.all[..Int(left)].map(right => (left, right)))
  for first in pairs {
    for second in pairs {
      expect_the_models_ranking([first, second], limits.tolerance())
    }
  }
}

// An override, whose first step may be `**`.
data Rule { steps: List<Text>, tolerance: Tolerance }

fn is_match(pattern: [Text], steps: [Text]) -> Bool {
  first = pattern.first() else return steps.is_empty()
  if first == "**" {
    return is_match(pattern[1..], steps) or (steps.size > 0 and is_match(pattern, steps[1..]))
  }

  step = steps.first() else return false
  (first == step or (first == "[*]" and step.starts_with("[")))
    and is_match(pattern[1..], steps[1..])
}

fn wins(one: [Text], other: [Text]) -> Bool {
  if one.last() == other.last() { return wins(one[..one.size - 1], other[..other.size - 1]) }
  other.last() == "**" or (other.last() == "[*]" and one.last() != "**")
}

// Returns the rule that judges the floats at these steps, or none if the default does.
fn rule_for(rules: [Rule], steps: [Text]) -> Rule? {
  for depth in reverse 0..steps.size + 1 {
    matching = rules.filter(rule => is_match(rule.steps, steps[..depth]))
    for rule in matching {
      if matching.all(other => other == rule or wins(rule.steps, other.steps)) { return rule }
    }
  }

  none
}

// A pattern that was generated alone would seldom match. So this says how to make one from a place
// in the trees: how many steps to drop from its end, how many to keep behind a `**`, and which
// indexes to turn into `[*]`.
data Recipe { place: u8, dropped: u8, kept: u8?, stars: u8, limits: Limits }

fn rules_from(recipes: [Recipe], all: [Place]) -> List<Rule> {
  var rules = List<Rule>()
  for recipe in recipes {
    if all.is_empty() { break }
    whole = all[recipe.place % all.size].steps
    var steps = copy whole[..whole.size - recipe.dropped % whole.size]
    for at in 0..steps.size {
      if steps[at].starts_with("[") and (recipe.stars >> (at / 2 % 8)) % 2 == 1 {
        steps[at] = "[*]"
      }
    }

    if recipe.kept is some(kept) { steps = [Text("**")].list() + steps.last_items(1 + kept % 4) }
    if Name.all.any(name => not name.can_be_written and steps.has(name.steps)) { continue }
    if rules.all(rule => rule.steps != steps) {
      rules.push(Rule { steps, tolerance: recipe.limits.tolerance() })
    }
  }

  rules
}

fn plan_of(default: Tolerance, rules: [Rule]) -> Plan {
  Plan(default, rules.map(rule => (printed(rule.steps), rule.tolerance)))
}

fn expect_the_models_answers(twins: [Twins], default: Tolerance, rules: [Rule]) {
  expect_the_models_answers_from(plan_of(default, rules), twins, default, rules)
}

fn expect_the_models_answers_from(plan: Plan, twins: [Twins], default: Tolerance, rules: [Rule]) {
  var tally: List<Count> = [Count { pattern: none, judged: 0, failed: 0 }]
  for rule in rules {
    tally.push(Count { pattern: printed(rule.steps), judged: 0, failed: 0 })
  }

  var faults = List<(Fault, Text?)>()
  for place in list_places(twins, []) {
    rule = if place.floats is none { none } else { rule_for(rules, place.steps) }
    pattern = rule.map(winner => printed(winner.steps))
    found = place.faults(rule?.tolerance else default)
    for fault in found { faults.push((fault, pattern)) }
    for edit count in tally {
      if place.floats is not none and count.pattern == pattern {
        count.judged += 1
        count.failed += found.size
      }
    }
  }

  first =
    faults.min_by(((fault, _)) => fault.rank).map(((fault, pattern)) => (fault.location, pattern))
  (left, right) = grow_all(twins)
  for (worst, counts) in [tally_under(left, right, plan), tally_under(right, left, plan)] {
    expect counts == tally
    expect worst.map(found => (found.location(), found.pattern().map(text => Text(text)))) == first
  }
}

// With the same shapes and finite floats, so that a finite gap is what's reported.
fn tamed(twins: [Twins]) -> List<Twins> {
  twins.map(one => match one {
    :leaves(left, right) if left.number.is_finite() and right.number.is_finite() =>
      Twins.leaves(left, right)
    :rows(inner) | :uneven_rows(inner) => :rows(tamed(inner))
    :forks(inner, _, _) => :forks(tamed(inner), :one, :over_one)
    :named(name, inner) => :named(name, tamed([inner])[0])
    else => :leaves(:hundred, :over_hundred)
  })
}

test "a plan's report and tally are the model's, from either side and in any order" (
  wild: List<Twins>,
  default: Limits,
  recipes: List<Recipe>,
  seed: u64,
) {
  for twins in [wild, tamed(wild)] {
    var rules = rules_from(recipes, list_places(twins, [])), rng = random.new(seed)
    expect_the_models_answers(twins, default.tolerance(), rules)
    rng.shuffle(edit rules)
    expect_the_models_answers(twins, default.tolerance(), rules)
  }
}

// Generated rules seldom meet at one place.
test "any two patterns that match one place are settled as the model settles them" {
  leaves: List<Twins> = [:leaves(:one, :over_one), :leaves(:zero, :zero)]
  twins: List<Twins> = [:rows(leaves), :rows(leaves)]
  limits = Limits { absolute: :tight, relative: :unused, ulps: :unused }

  var recipes = List<Recipe>()
  for dropped in [u8(0), 1, 2] {
    for kept in [some(u8(0)), 1, 2, none] {
      for stars in [u8(0), 1, 2, 3] {
        recipes.push(Recipe { place: 0, dropped, kept, stars, limits })
      }
    }
  }

  rules = rules_from(recipes, list_places(twins, []))
  for first in rules {
    for second in rules {
      if first != second {
        expect_the_models_answers(twins, Tolerance {}, [first, second])
      }
    }
  }
}

// Every pattern of up to three of these steps, with and without a leading `**`.
fn short_patterns() -> List<List<Text>> {
  var all = List<List<Text>>(), latest: List<List<Text>> = [[], ["**"]]
  for _ in 0..3 {
    latest = latest.flat_map(
      steps => ["[0]", "[1]", "[*]", ".row", ".leaf"].map(step => steps + [Text(step)])
    )
    all += latest
  }

  all
}

test "in a plan of any size, the model's override judges each pair, in any order" (
  seed: u64,
  size: u8,
) {
  leaf = Twins.leaves(:one, :over_one)
  row = Twins.rows([leaf, :named(:indexes, leaf), :named(:starred, leaf)])
  twins: List<Twins> = [
    row,
    :named(:indexes, row),
    :named(:huge, leaf),
    :named(:indexed, leaf),
    leaf,
  ]

  var patterns = short_patterns(), rng = random.new(seed)
  rng.shuffle(edit patterns)
  var rules = patterns[..size].map(steps => Rule { steps, tolerance: Tolerance {} })
  expect_the_models_answers(twins, Tolerance {}, rules)
  rng.shuffle(edit rules)
  expect_the_models_answers(twins, Tolerance {}, rules)
}

test "a plan whose tolerances are all the same reports what that tolerance does" (
  wild: List<Twins>,
  limits: Limits,
  recipes: List<Recipe>,
) {
  tolerance = limits.tolerance()
  for twins in [wild, tamed(wild)] {
    (left, right) = grow_all(twins)
    rules = rules_from(recipes, list_places(twins, [])).map(rule => Rule { ..rule, tolerance })
    alone = compare(left, right, tolerance)
    planned = compare_under(left, right, plan_of(tolerance, rules))
    expect planned?.path() == alone?.path()
    expect planned.map(worst => "{worst.difference}") == alone.map(worst => "{worst.difference}")
  }
}

fn loosened(tight: Tolerance, more: Tolerance) -> Tolerance {
  Tolerance {
    absolute: max(tight.absolute, more.absolute),
    relative: max(tight.relative, more.relative),
    ulps: max(tight.ulps, more.ulps),
    nan_matches_nan: tight.nan_matches_nan or more.nan_matches_nan,
  }
}

// Few generated trees pass, so this also asks that no tolerance fails more pairs than it did.
test "loosening any of a plan's tolerances never fails another pair" (
  wild: List<Twins>,
  limits: Limits,
  recipes: List<Recipe>,
  more: Limits,
) {
  for twins in [wild, tamed(wild)] {
    (left, right) = grow_all(twins)
    default = limits.tolerance()
    rules = rules_from(recipes, list_places(twins, []))
    var looser_plans: List<Plan> = [plan_of(loosened(default, more.tolerance()), rules)]
    for at, rule in rules {
      var looser = copy rules
      looser[at].tolerance = loosened(rule.tolerance, more.tolerance())
      looser_plans.push(plan_of(default, looser))
    }

    (worst, before) = tally_under(left, right, plan_of(default, rules))
    for plan in looser_plans {
      expect worst is not none or is_close_under(left, right, plan)
      for at, count in tally_under(left, right, plan).1 {
        expect count.judged == before[at].judged and count.failed <= before[at].failed
      }
    }
  }
}

// Factors are counted in quarters, so that last places often land on a half.
fn times_quarters(tolerance: Tolerance, quarters: Int) -> Tolerance {
  Tolerance {
    absolute: tolerance.absolute * F64(quarters) / 4.0,
    relative: tolerance.relative * F64(quarters) / 4.0,
    ulps: u64(min((i128(tolerance.ulps) * quarters + 2) / 4, i128(u64.max_value()))),
    nan_matches_nan: tolerance.nan_matches_nan,
  }
}

test "a scaled plan's report and tally are the model's, with each tolerance multiplied" (
  wild: List<Twins>,
  limits: Limits,
  recipes: List<Recipe>,
  extra_quarters: u8,
) {
  quarters = 4 + Int(extra_quarters)
  for twins in [wild, tamed(wild)] {
    rules = rules_from(recipes, list_places(twins, []))
    expect_the_models_answers_from(
      plan_of(limits.tolerance(), rules).scaled(F64(quarters) / 4.0),
      twins,
      times_quarters(limits.tolerance(), quarters),
      rules.map(rule => Rule { ..rule, tolerance: times_quarters(rule.tolerance, quarters) }),
    )
  }
}

test "a scaled plan agrees with one built from scaled tolerances, and judges the same pairs" (
  wild: List<Twins>,
  limits: Limits,
  recipes: List<Recipe>,
  extra: F64,
) {
  factor = if extra.is_finite() { 1.0 + extra.abs() } else { F64.max_value() }
  for twins in [wild, tamed(wild)] {
    (left, right) = grow_all(twins)
    rules = rules_from(recipes, list_places(twins, []))
    plan = plan_of(limits.tolerance(), rules)
    rebuilt = plan_of(
      limits.tolerance().scaled(factor),
      rules.map(rule => Rule { ..rule, tolerance: rule.tolerance.scaled(factor) }),
    )

    (worst, tally) = tally_under(left, right, plan.scaled(factor))
    (rebuilt_worst, rebuilt_tally) = tally_under(left, right, rebuilt)
    expect worst.map(found => "{found}") == rebuilt_worst.map(found => "{found}")
    expect tally == rebuilt_tally

    for at, before in tally_under(left, right, plan).1 {
      expect tally[at].judged == before.judged and tally[at].failed <= before.failed
    }
  }
}
