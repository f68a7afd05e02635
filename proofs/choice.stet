// Which tolerance a walk judges a pair by, and what it counts.

part of plans

// Whether `best` is the override that matches this very place and wins over the others that do.
spec fn is_best_match(best: Size?, overrides: [Override], path: [Label]) -> Bool {
  at = best else return every override in overrides { not override.pattern.describes(path) }

  at < overrides.size and overrides[at].pattern.describes(path) and every other in overrides {
    if other.pattern.describes(path) {
      overrides[at].pattern.is_same_as(other.pattern)
        or overrides[at].pattern.precedes(other.pattern)
    }
  }
}

// The best match at the deepest place on the path that has one.
spec fn winner_at(overrides: [Override], path: [Label]) -> Size? {
  claim if result is some(at) { at < overrides.size }

  if path.is_empty() { return none }
  best_match(overrides, path) else winner_at(overrides, path[..path.size - 1])
}

pub proof fn the_order_of_overrides_is_ignored(one: Plan, other: Plan, path: [Label]) {
  require every override in one.overrides {
    any twin in other.overrides { identical(override, twin) }
  }

  require every override in other.overrides {
    any twin in one.overrides { identical(override, twin) }
  }

  claim match (winner_at(one.overrides, path), winner_at(other.overrides, path)) {
    (some(a), some(b)) => one.overrides[a].pattern.is_same_as(other.overrides[b].pattern)
    (none, none) => true
    else => false
  }

  decreases path.size

  if not path.is_empty() {
    the_order_of_overrides_is_ignored(one, other, path[..path.size - 1])
  }
}

// Whether this has one more pair than `before`, and one more failure if that pair failed.
spec fn Score.has_counted(self, before: Score, has_failed: Bool) -> Bool {
  @judged == before.judged + 1 and @failed == before.failed + Int(has_failed)
}

pub fn one_tolerance_judges_and_counts_a_pair(
  edit walk: Walk,
  left: F64,
  right: F64,
) -> Discrepancy? {
  spec before = old walk
  spec winner = winner_at(before.plan.overrides, before.path)

  claim identical(
    result,
    if winner is some(at) {
      Override { pattern, tolerance } = before.plan.overrides[at]
      alone = discrepancy.between_floats(left, right, tolerance)
      if alone is some(found) { some(discrepancy.under(pattern.text, found)) } else { none }
    } else {
      discrepancy.between_floats(left, right, before.plan.default)
    },
  )

  claim if winner is none {
    walk.default_score.has_counted(before.default_score, result is not none)
  } else {
    walk.default_score == before.default_score
  }

  claim every at, score in before.override_scores {
    if winner == some(at) {
      walk.override_scores[at].has_counted(score, result is not none)
    } else {
      walk.override_scores[at] == score
    }
  }

  walk.judge(left, right)
}

// Whether these are the overrides that were given, in their order.
spec fn are_read_from(overrides: [Override], given: [(Text, Tolerance)]) -> Bool {
  overrides.size == given.size and every at, (text, tolerance) in given {
    parse(text) returns pattern and identical(overrides[at], Override { pattern, tolerance })
  }
}

// Whether `scaled` has the patterns of `plan` in their order, and each of its tolerances scaled.
spec fn is_scaled(scaled: Plan, plan: Plan, factor: F64) -> Bool {
  plan.default.scaled(factor) returns default
    and identical(scaled.default, default)
    and scaled.overrides.size == plan.overrides.size
    and every at, override in plan.overrides {
      override.tolerance.scaled(factor) returns tolerance
        and identical(scaled.overrides[at], Override { ..override, tolerance })
    }
}

pub proof fn scaling_keeps_the_winner(plan: Plan, scaled: Plan, factor: F64, path: [Label]) {
  require is_scaled(scaled, plan, factor)

  claim match (winner_at(plan.overrides, path), winner_at(scaled.overrides, path)) {
    (some(a), some(b)) => plan.overrides[a].pattern.is_same_as(scaled.overrides[b].pattern)
    (none, none) => true
    else => false
  }

  decreases path.size

  if not path.is_empty() {
    scaling_keeps_the_winner(plan, scaled, factor, path[..path.size - 1])
  }
}

// The two plans are the same value, so no comparison can tell them apart.
pub proof fn scaling_is_building_from_scaled_tolerances(
  default: Tolerance,
  given: [(Text, Tolerance)],
  by_hand: [(Text, Tolerance)],
  factor: F64,
) {
  require by_hand.size == given.size
  require every at, (text, tolerance) in given {
    tolerance.scaled(factor) returns scaled and identical(by_hand[at], (text, scaled))
  }

  claim if Plan(default, given) returns plan
      and plan.scaled(factor) returns scaled
      and Plan(default.scaled(factor), by_hand) returns rebuilt {
    identical(scaled, rebuilt)
  }
}
