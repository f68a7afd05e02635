// Plans, which give each part of a structure its own tolerance.

part proofs/choice

import ./discrepancy { Discrepancy }
import ./floats { Binary, FactorError, Tolerance }
import ./pattern { Label, Pattern, PatternError, add_steps, parse }

// A default tolerance, and overrides for the places that their patterns cover.
pub type Plan { default: Tolerance, overrides: Frozen<List<Override>> }

type Override { pattern: Pattern, tolerance: Tolerance }

// Each override is a pattern with its tolerance, as in `("bodies[*].mass", tolerance)`. A pattern
// is written as a location prints. `[*]` stands for any index, and a leading `**` for any number of
// steps. A part whose name is a pattern with no star, such as `cell[0]`, counts as the steps that
// it spells, and an empty name as no step. Any other, such as `x[*]` or `x..b`, can't be written.
//
// Fails at the first pattern that's malformed, has no step, or was given before.
pub fn Plan.new(default: Tolerance, overrides: [(Text, Tolerance)]) -> Plan fails PatternError {
  claim if succeeds {
    identical(result.default, default) and are_read_from(result.overrides, overrides)
  }

  var parsed = List<Override>(), seen = Set<Text>()
  for (text, tolerance) in overrides {
    parsed.push(Override { pattern: parse(text), tolerance })
    if not seen.add(text) { fail PatternError { pattern: text, problem: :repeated } }
  }

  Plan { default, overrides: Frozen.of(parsed) }
}

// Returns a plan with the same patterns in the same order, whose default and overrides are each
// scaled as `Tolerance.scaled` does it.
//
// Fails unless the factor is finite and at least 1.
pub fn Plan.scaled(self, factor: F64) -> Plan fails FactorError {
  claim if @default.scaled(factor) fails refusal {
    fails same and identical(same, refusal)
  } else {
    succeeds and is_scaled(result, self, factor)
  }

  default = @default.scaled(factor)
  overrides = @overrides.map(override => Override {
    ..override,
    tolerance: override.tolerance.scaled(factor),
  })

  Plan { default, overrides: Frozen.of(overrides) }
}

// Of the overrides that match the very place that `path` leads to, returns the winner's position.
fn best_match(overrides: [Override], path: [Label]) -> Size? {
  claim is_best_match(result, overrides, path)

  var best: Size? = none
  for at, override in overrides {
    invariant is_best_match(best, overrides[..at], path)

    if not override.pattern.matches(path) { continue }
    if best is some(rival) and not override.pattern.beats(overrides[rival].pattern) { continue }
    best = at
  }

  best
}

// How many pairs of floats one of a plan's tolerances judged, and how many of those failed. The
// default has no pattern.
pub data Count { pattern: Text?, judged: Int, failed: Int }

type Score { judged: Int = 0, failed: Int = 0 }

// Where a comparison has got to under a plan, and what it has judged.
pub type Walk {
  plan: Plan,
  path: List<Label> = [],
  // For each step of the path, the override that applies there, or none for the default.
  winners: List<Size?> = [],
  // For each part or item that it's in, how long the path was before that, and the worst that had
  // been found beside it.
  set_aside: List<(Size, Discrepancy?)> = [],
  // Whether any of those was final. It stays the worst, wherever the walk goes next.
  pub readonly has_set_aside_report: Bool = false,
  default_score: Score = Score {},
  override_scores: List<Score>,
}
  claim @override_scores.size == @plan.overrides.size
  claim @winners.size == @path.size

  // Which one applies depends only on the place, and not on where the walk has been before.
  claim every at, winner in @winners { winner == winner_at(@plan.overrides, @path[..at + 1]) }

pub fn Walk.new(plan: Plan) -> Walk {
  Walk { plan, override_scores: List.filled(plan.overrides.size, Score {}) }
}

pub fn Walk.enter_part(edit self, name: Str, take earlier: Discrepancy?) {
  @put_aside(earlier)
  add_steps(edit @path, name)
  add_winners(edit @winners, @plan, @path)
}

pub fn Walk.enter_item(edit self, index: Size, take earlier: Discrepancy?) {
  @put_aside(earlier)
  @path.push(:index(index))
  add_winners(edit @winners, @plan, @path)
}

fn Walk.put_aside(edit self, take earlier: Discrepancy?) {
  if discrepancy.is_final(earlier) { @has_set_aside_report = true }
  @set_aside.push((@path.size, earlier))
}

// A match at a new step is deeper than any before it. Without one, the enclosing place's tolerance
// goes on.
fn add_winners(edit winners: List<Size?>, plan: Plan, path: [Label]) {
  for at in winners.size..path.size {
    enclosing = winners.last() else none
    winners.push(best_match(plan.overrides, path[..at + 1]) else enclosing)
  }
}

// Leaves the part or item that was entered last, and returns what was set aside then.
pub fn Walk.leave(edit self) -> Discrepancy? {
  (size, earlier) = @set_aside.pop() else panic("a walk left a place that it hadn't entered")
  @path.truncate(size)
  @winners.truncate(size)
  earlier
}

fn Walk.winner(self) -> Size? { try @winners.last() }

// Compares two floats at the current place, and counts them. Returns none if they're close.
pub fn Walk.judge<T: Binary>(edit self, left: T, right: T) -> Discrepancy? {
  at = @winner() else return @default_score.judge(left, right, @plan.default)
  Override { pattern, tolerance } = @plan.overrides[at]
  discrepancy.under(pattern.text, try @override_scores[at].judge(left, right, tolerance))
}

fn Score.judge<T: Binary>(edit self, left: T, right: T, tolerance: Tolerance) -> Discrepancy? {
  found = discrepancy.between_floats(left, right, tolerance)
  @judged += 1
  if found is not none { @failed += 1 }
  found
}

// Returns the default's count, and then each override's in the order given.
pub fn Walk.tally(self) -> List<Count> {
  var tally: List<Count> = [@default_score.count(none)]
  for at, override in @plan.overrides {
    tally.push(@override_scores[at].count(override.pattern.text.value))
  }

  tally
}

fn Score.count(self, take pattern: Text?) -> Count {
  Count { pattern, judged: @judged, failed: @failed }
}
