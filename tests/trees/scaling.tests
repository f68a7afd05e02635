// Compares generated trees under generated plans that have been scaled.
import approx { tally_under }
import ./generators { Limits, Recipe, rules_from }
import ./model { Rule, times_quarters }
import ./tree { answers_from_each_side, grow_all, plan_from }
import ./twins { Twins, tamed }

test "a scaled plan's report and tally are the model's, with each tolerance multiplied" (
  wild: List<Twins>,
  limits: Limits,
  recipes: List<Recipe>,
  extra_quarters: u8,
) {
  quarters = 4 + Int(extra_quarters)
  for twins in [wild, tamed(wild)] {
    rules = rules_from(recipes, twins)
    plan = plan_from(limits.tolerance(), rules).scaled(F64(quarters) / 4.0)
    expected = model.answer(
      twins,
      times_quarters(limits.tolerance(), quarters),
      rules.map(rule => Rule { ..rule, tolerance: times_quarters(rule.tolerance, quarters) }),
    )

    expect answers_from_each_side(twins, plan) == [expected, expected]
  }
}

test "a scaled plan agrees with one built from scaled tolerances, and judges the same pairs" (
  wild: List<Twins>,
  limits: Limits,
  recipes: List<Recipe>,
  extra: F64,
) {
  factor = if extra.is_finite() { 1.0 + extra.abs() } else { F64.max_value() }
  for twins in [wild, tamed(wild)] {
    (left, right) = grow_all(twins)
    rules = rules_from(recipes, twins)
    plan = plan_from(limits.tolerance(), rules)
    rebuilt = plan_from(
      limits.tolerance().scaled(factor),
      rules.map(rule => Rule { ..rule, tolerance: rule.tolerance.scaled(factor) }),
    )

    (worst, tally) = tally_under(left, right, plan.scaled(factor))
    (rebuilt_worst, rebuilt_tally) = tally_under(left, right, rebuilt)
    expect worst.map(found => "{found}") == rebuilt_worst.map(found => "{found}")
    expect tally == rebuilt_tally

    for at, before in tally_under(left, right, plan).1 {
      expect tally[at].judged == before.judged and tally[at].failed <= before.failed
    }
  }
}
