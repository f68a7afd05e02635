// Compares generated trees under generated plans.
import approx { Plan, Tolerance, compare, compare_under, is_close_under, tally_under }
import random
import ./generators { Limits, Recipe, rules_from, short_patterns }
import ./model { Rule }
import ./tree { answers_from_each_side, grow_all, plan_from }
import ./twins { Twins, tamed }

fn expect_the_models_answers(twins: [Twins], default: Tolerance, rules: [Rule]) {
  expected = model.answer(twins, default, rules)
  expect answers_from_each_side(twins, plan_from(default, rules)) == [expected, expected]
}

test "a plan's report and tally are the model's, from either side and in any order" (
  wild: List<Twins>,
  default: Limits,
  recipes: List<Recipe>,
  seed: u64,
) {
  for twins in [wild, tamed(wild)] {
    var rules = rules_from(recipes, twins), rng = random.new(seed)
    expect_the_models_answers(twins, default.tolerance(), rules)
    rng.shuffle(edit rules)
    expect_the_models_answers(twins, default.tolerance(), rules)
  }
}

// Generated rules seldom meet at one place.
test "any two patterns that match one place are settled as the model settles them" {
  leaves: List<Twins> = [:leaves(:one, :over_one), :leaves(:zero, :zero)]
  twins: List<Twins> = [:rows(leaves), :rows(leaves)]
  limits = Limits { absolute: :tight, relative: :unused, ulps: :unused }

  var recipes = List<Recipe>()
  for dropped in [u8(0), 1, 2] {
    for kept in [some(u8(0)), 1, 2, none] {
      for stars in [u8(0), 1, 2, 3] {
        recipes.push(Recipe { place: 0, dropped, kept, stars, limits })
      }
    }
  }

  rules = rules_from(recipes, twins)
  for first in rules {
    for second in rules {
      if first != second {
        expect_the_models_answers(twins, Tolerance {}, [first, second])
      }
    }
  }
}

test "in a plan of any size, the model's override judges each pair, in any order" (
  seed: u64,
  size: u8,
) {
  leaf = Twins.leaves(:one, :over_one)
  row = Twins.rows([leaf, :named(:indexes, leaf), :named(:starred, leaf)])
  twins: List<Twins> = [
    row,
    :named(:indexes, row),
    :named(:huge, leaf),
    :named(:indexed, leaf),
    leaf,
  ]

  var patterns = short_patterns(), rng = random.new(seed)
  rng.shuffle(edit patterns)
  var rules = patterns[..size].map(steps => Rule { steps, tolerance: Tolerance {} })
  expect_the_models_answers(twins, Tolerance {}, rules)
  rng.shuffle(edit rules)
  expect_the_models_answers(twins, Tolerance {}, rules)
}

test "a plan whose tolerances are all the same reports what that tolerance does" (
  wild: List<Twins>,
  limits: Limits,
  recipes: List<Recipe>,
) {
  tolerance = limits.tolerance()
  for twins in [wild, tamed(wild)] {
    (left, right) = grow_all(twins)
    rules = rules_from(recipes, twins).map(rule => Rule { ..rule, tolerance })
    alone = compare(left, right, tolerance)
    planned = compare_under(left, right, plan_from(tolerance, rules))
    expect planned?.path() == alone?.path()
    expect planned.map(worst => "{worst.difference}") == alone.map(worst => "{worst.difference}")
  }
}

fn loosened(tight: Tolerance, more: Tolerance) -> Tolerance {
  Tolerance {
    absolute: max(tight.absolute, more.absolute),
    relative: max(tight.relative, more.relative),
    ulps: max(tight.ulps, more.ulps),
    nan_matches_nan: tight.nan_matches_nan or more.nan_matches_nan,
  }
}

// Few generated trees pass, so this also asks that no tolerance fails more pairs than it did.
test "loosening any of a plan's tolerances never fails another pair" (
  wild: List<Twins>,
  limits: Limits,
  recipes: List<Recipe>,
  more: Limits,
) {
  for twins in [wild, tamed(wild)] {
    (left, right) = grow_all(twins)
    default = limits.tolerance()
    rules = rules_from(recipes, twins)
    var looser_plans: List<Plan> = [plan_from(loosened(default, more.tolerance()), rules)]
    for at, rule in rules {
      var looser = copy rules
      looser[at].tolerance = loosened(rule.tolerance, more.tolerance())
      looser_plans.push(plan_from(default, looser))
    }

    (worst, before) = tally_under(left, right, plan_from(default, rules))
    for plan in looser_plans {
      expect worst is not none or is_close_under(left, right, plan)
      for at, count in tally_under(left, right, plan).1 {
        expect count.judged == before[at].judged and count.failed <= before[at].failed
      }
    }
  }
}
