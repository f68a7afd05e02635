// Follows a comparison under a plan: where it is, which tolerance applies there, and the tally.

part of approx

type Score { judged: Int = 0, failed: Int = 0 }

// Where a comparison has got to under a plan, and what it has judged.
type Walk {
  plan: Plan,
  labels: List<Label> = [],
  // For each label, the override that applies there, or none for the default.
  winners: List<Size?> = [],
  // The levels above the current one, from the outermost in.
  levels: List<Level> = [],
  // Whether one of those settled the report. It stays settled, wherever the walk goes next.
  is_settled: Bool = false,
  default_score: Score = Score {},
  override_scores: List<Score>,
}
  claim @override_scores.size == @plan.tolerances.size
  claim @winners.size == @labels.size

  // Which one applies depends only on the place, and not on where the walk has been before.
  claim every at, winner in @winners { winner == winner_at(@plan.patterns, @labels[..at + 1]) }

// What a walk puts back when it returns to a level.
type Level {
  // How many labels led there.
  depth: Size,
  // The worst that had been found there.
  worst: Discrepancy?,
}

fn Walk.new(plan: Plan) -> Walk {
  Walk { plan, override_scores: List.filled(plan.tolerances.size, Score {}) }
}

fn pair_under<T: Comparable>(left: T, right: T, plan: Plan) -> Pairs {
  var pairs = Pairs { judge: :planned(Box.of(Walk(plan))) }
  left.pair_parts(right, edit pairs)
  pairs
}

fn Pairs.walk(self) -> edit Walk {
  :planned(walk) = edit @judge else panic("a comparison lost its plan")
  walk.value
}

// Compares the two values that `step` leads to. The three functions stay apart to save stack.
fn Pairs.walk_into<T: Comparable>(edit self, step: StepView, left: T, right: T) {
  @enter(step)
  left.pair_parts(right, edit self)
  @leave(step)
}

fn Pairs.enter(edit self, step: StepView) {
  earlier = @worst.take()
  @walk().enter(step, earlier)
}

fn Pairs.leave(edit self, step: StepView) {
  earlier = @walk().leave()
  if earlier is none and @worst is none { return }  // This is usual, and saves moving both.
  if replace(edit @worst, earlier) is some(found) { @note_inside(step, found) }
}

// Goes into a part or an item, and keeps what had been found beside it for `leave` to return.
fn Walk.enter(edit self, step: StepView, take earlier: Discrepancy?) {
  depth = @labels.size
  if discrepancy.is_settled(earlier) { @is_settled = true }
  @levels.push(Level { depth, worst: earlier })
  match step {
    :part(name) => add_labels(edit @labels, name)
    :item(index) => @labels.push(:index(index))
  }

  // A new match is deeper than any before it. Without one, the enclosing place's tolerance goes on.
  for at in depth..@labels.size {
    enclosing = @winners.last() else none
    @winners.push(@plan.patterns.best_match(@labels[..at + 1]) else enclosing)
  }
}

fn Walk.leave(edit self) -> Discrepancy? {
  Level { depth, worst } = @levels.pop() else panic("a walk left a place that it hadn't entered")
  @labels.truncate(depth)
  @winners.truncate(depth)
  worst
}

fn Walk.winner(self) -> Size? { try @winners.last() }

// Compares two floats at the current place, and counts them. Returns none if they're close.
fn Walk.judge<T: Binary>(edit self, left: T, right: T) -> Discrepancy? {
  at = @winner() else return @default_score.judge(left, right, @plan.default)
  found = try @override_scores[at].judge(left, right, @plan.tolerances[at])
  discrepancy.under(@plan.patterns.all[at].text, found)
}

fn Score.judge<T: Binary>(edit self, left: T, right: T, tolerance: Tolerance) -> Discrepancy? {
  found = discrepancy.between_floats(left, right, tolerance)
  @judged += 1
  if found is not none { @failed += 1 }
  found
}

// Returns the default's count, and then each override's in the order given.
fn Walk.tally(self) -> List<Count> {
  var tally: List<Count> = [@default_score.count(none)]
  for at, pattern in @plan.patterns.all {
    tally.push(@override_scores[at].count(pattern.text.value))
  }

  tally
}

fn Score.count(self, take pattern: Text?) -> Count {
  Count { pattern, judged: @judged, failed: @failed }
}
