// Makes tolerances and overrides that suit the generated trees.
import approx { Tolerance }
import ./model { Rule, list_places }
import ./twins { Name, Twins }

pub table Limit | margin: F64 {
  unused        | 0.0
  tight         | 0.01
  loose         | 0.25
  looser        | 1.0
}

// The larger ones are on a par with the Limits, so that any measure may be the one that decides.
pub table UlpsLimit | count: u64 {
  unused            | 0
  one               | 1
  few               | 3
  tight             | 1 << 45
  loose             | 1 << 50
  looser            | 1 << 62
}

pub data Limits { absolute: Limit, relative: Limit, ulps: UlpsLimit, nan_matches_nan: Bool = false }

pub fn Limits.tolerance(self) -> Tolerance {
  Tolerance {
    absolute: @absolute.margin,
    relative: @relative.margin,
    ulps: @ulps.count,
    nan_matches_nan: @nan_matches_nan,
  }
}

// A pattern that was generated alone would seldom match. So this says how to make one from a place
// in the trees: how many steps to drop from its end, how many to keep behind a `**`, and which
// indexes to turn into `[*]`.
pub data Recipe { place: u8, dropped: u8, kept: u8?, stars: u8, limits: Limits }

pub fn rules_from(recipes: [Recipe], twins: [Twins]) -> List<Rule> {
  all = list_places(twins, [])
  var rules = List<Rule>()
  for recipe in recipes {
    if all.is_empty() { break }
    whole = all[recipe.place % all.size].steps
    var steps = copy whole[..whole.size - recipe.dropped % whole.size]
    for at in 0..steps.size {
      if steps[at].starts_with("[") and (recipe.stars >> (at / 2 % 8)) % 2 == 1 {
        steps[at] = "[*]"
      }
    }

    if recipe.kept is some(kept) { steps = [Text("**")].list() + steps.last_items(1 + kept % 4) }
    if Name.all.any(name => not name.can_be_written and steps.has(name.steps)) { continue }
    if rules.all(rule => rule.steps != steps) {
      rules.push(Rule { steps, tolerance: recipe.limits.tolerance() })
    }
  }

  rules
}

// Every pattern of up to three of these steps, with and without a leading `**`.
pub fn short_patterns() -> List<List<Text>> {
  var all = List<List<Text>>(), latest: List<List<Text>> = [[], ["**"]]
  for _ in 0..3 {
    latest = latest.flat_map(
      steps => ["[0]", "[1]", "[*]", ".row", ".leaf"].map(step => steps + [Text(step)])
    )
    all += latest
  }

  all
}
