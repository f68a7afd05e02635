// Which override a plan chooses at a place, and what building and scaling a plan keep.

part of plans

// The best match at the deepest place on the way that has one.
pub spec fn winner_at(patterns: PatternSet, labels: [Label]) -> Size? {
  claim if result is some(at) { at < patterns.all.size }

  if labels.is_empty() { return none }
  patterns.best_match(labels) else winner_at(patterns, labels[..labels.size - 1])
}

pub proof fn the_order_of_overrides_is_ignored(one: Plan, other: Plan, labels: [Label]) {
  require every pattern in one.patterns.all {
    any twin in other.patterns.all { identical(pattern, twin) }
  }

  require every pattern in other.patterns.all {
    any twin in one.patterns.all { identical(pattern, twin) }
  }

  claim match (winner_at(one.patterns, labels), winner_at(other.patterns, labels)) {
    (some(a), some(b)) => one.patterns.all[a].is_same_as(other.patterns.all[b])
    (none, none) => true
    else => false
  }

  decreases labels.size

  if not labels.is_empty() {
    the_order_of_overrides_is_ignored(one, other, labels[..labels.size - 1])
  }
}

// Whether the plan has the overrides that were given, in their order.
spec fn is_read_from(plan: Plan, given: [(Text, Tolerance)]) -> Bool {
  plan.tolerances.size == given.size and every at, (text, tolerance) in given {
    parse(text) returns pattern
      and identical(plan.patterns.all[at], pattern)
      and identical(plan.tolerances[at], tolerance)
  }
}

// Whether `scaled` has the patterns of `plan` in their order, and each of its tolerances scaled.
spec fn is_scaled(scaled: Plan, plan: Plan, factor: F64) -> Bool {
  plan.default.scaled(factor) returns default
    and identical(scaled.default, default)
    and identical(scaled.patterns, plan.patterns)
    and every at, original in plan.tolerances {
      original.scaled(factor) returns tolerance and identical(scaled.tolerances[at], tolerance)
    }
}

pub proof fn scaling_keeps_the_winner(plan: Plan, scaled: Plan, factor: F64, labels: [Label]) {
  require is_scaled(scaled, plan, factor)

  claim match (winner_at(plan.patterns, labels), winner_at(scaled.patterns, labels)) {
    (some(a), some(b)) => plan.patterns.all[a].is_same_as(scaled.patterns.all[b])
    (none, none) => true
    else => false
  }
}

// The two plans are the same value, so no comparison can tell them apart.
pub proof fn scaling_is_building_from_scaled_tolerances(
  default: Tolerance,
  given: [(Text, Tolerance)],
  by_hand: [(Text, Tolerance)],
  factor: F64,
) {
  require by_hand.size == given.size
  require every at, (text, tolerance) in given {
    tolerance.scaled(factor) returns scaled and identical(by_hand[at], (text, scaled))
  }

  claim if Plan(default, given) returns plan
      and plan.scaled(factor) returns scaled
      and Plan(default.scaled(factor), by_hand) returns rebuilt {
    identical(scaled, rebuilt)
  }
}
