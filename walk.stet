// Follows a comparison under a plan: where it is, which tolerance applies there, and the tally.

part of plans

// How many pairs of floats one of a plan's tolerances judged, and how many of those failed. The
// default has no pattern.
pub data Count { pattern: Text?, judged: Int, failed: Int }

type Score { judged: Int = 0, failed: Int = 0 }

// Where a comparison has got to under a plan, and what it has judged.
pub type Walk {
  plan: Plan,
  path: List<Label> = [],
  // For each step of the path, the override that applies there, or none for the default.
  winners: List<Size?> = [],
  // For each part or item that it's in, how long the path was before that, and the worst that had
  // been found beside it.
  set_aside: List<(Size, Discrepancy?)> = [],
  // Whether any of those was final. It stays the worst, wherever the walk goes next.
  pub readonly has_set_aside_report: Bool = false,
  default_score: Score = Score {},
  override_scores: List<Score>,
}
  claim @override_scores.size == @plan.tolerances.size
  claim @winners.size == @path.size

  // Which one applies depends only on the place, and not on where the walk has been before.
  claim every at, winner in @winners { winner == winner_at(@plan.patterns, @path[..at + 1]) }

pub fn Walk.new(plan: Plan) -> Walk {
  Walk { plan, override_scores: List.filled(plan.tolerances.size, Score {}) }
}

// A Step that borrows its name. Only a part that fails needs the name as it was given.
pub type StepView = part(Str) | item(Size)

pub fn Walk.enter(edit self, step: StepView, take earlier: Discrepancy?) {
  size = @path.size
  if discrepancy.is_final(earlier) { @has_set_aside_report = true }
  @set_aside.push((size, earlier))
  match step {
    :part(name) => add_steps(edit @path, name)
    :item(index) => @path.push(:index(index))
  }

  // A new match is deeper than any before it. Without one, the enclosing place's tolerance goes on.
  for at in size..@path.size {
    enclosing = @winners.last() else none
    @winners.push(@plan.patterns.best_match(@path[..at + 1]) else enclosing)
  }
}

// Leaves the part or item that was entered last, and returns what was set aside then.
pub fn Walk.leave(edit self) -> Discrepancy? {
  (size, earlier) = @set_aside.pop() else panic("a walk left a place that it hadn't entered")
  @path.truncate(size)
  @winners.truncate(size)
  earlier
}

fn Walk.winner(self) -> Size? { try @winners.last() }

// Compares two floats at the current place, and counts them. Returns none if they're close.
pub fn Walk.judge<T: Binary>(edit self, left: T, right: T) -> Discrepancy? {
  at = @winner() else return @default_score.judge(left, right, @plan.default)
  found = try @override_scores[at].judge(left, right, @plan.tolerances[at])
  discrepancy.under(@plan.patterns.all[at].text, found)
}

fn Score.judge<T: Binary>(edit self, left: T, right: T, tolerance: Tolerance) -> Discrepancy? {
  found = discrepancy.between_floats(left, right, tolerance)
  @judged += 1
  if found is not none { @failed += 1 }
  found
}

// Returns the default's count, and then each override's in the order given.
pub fn Walk.tally(self) -> List<Count> {
  var tally: List<Count> = [@default_score.count(none)]
  for at, pattern in @plan.patterns.all {
    tally.push(@override_scores[at].count(pattern.text.value))
  }

  tally
}

fn Score.count(self, take pattern: Text?) -> Count {
  Count { pattern, judged: @judged, failed: @failed }
}
