// Patterns, which name places in a structure as a location prints, such as `bodies[*].mass`.

part proofs/precedence

import error
import ./steps { Label, Selector, read_selectors }

// Why a plan couldn't be built, and the pattern that's at fault.
pub data PatternError { pattern: Text, problem: PatternProblem }

pub type PatternProblem = malformed | no_step | repeated

PatternError is Shown {
  fn text(self) -> Text {
    complaint = match @problem {
      :malformed => "is malformed"
      :no_step => "has no step"
      :repeated => "is given twice"
    }

    error.printable("the pattern \"{@pattern}\" {complaint}", max_bytes: Int.max_value())
  }
}

pub type Pattern {
  pub readonly text: Frozen<Text>,
  // Whether it begins with `**`.
  starts_anywhere: Bool,
  selectors: List<Selector>,
}

// Each pattern has only one spelling, so two are the same exactly when their texts are.
pub fn parse(text: Str) -> Pattern fails PatternError {
  if text is "" | "**" { fail PatternError { pattern: text, problem: :no_step } }

  var selectors = List<Selector>()
  if not read_selectors(text, selector => selectors.push(selector)) {
    fail PatternError { pattern: text, problem: :malformed }
  }

  Pattern { text: Frozen.of(Text(text)), starts_anywhere: text.starts_with("**"), selectors }
}

// Whether the pattern matches the very place that `labels` lead to. This looks only at the last
// of them, so it takes no longer deep in a structure.
pub fn Pattern.matches(self, labels: [Label]) -> Bool {
  skipped = labels.size - @selectors.size
  if skipped < 0 or (skipped > 0 and not @starts_anywhere) { return false }
  for at, selector in @selectors {
    if not selector.accepts(labels[skipped + at]) { return false }
  }

  true
}

// Returns what the pattern asks of the step that many before its last, or none if it's too short.
pub fn Pattern.selector(self, back: Size) -> read Selector? {
  if back < @selectors.size { @selectors[@selectors.size - 1 - back] } else { none }
}

// Of two patterns that match the same place, whether this one wins.
pub fn Pattern.beats(self, other: Pattern) -> Bool {
  for back in 0..@selectors.size + 1 {
    (own, rival) = (@strength(back), other.strength(back))
    if own != rival { return Int(own) > Int(rival) }
  }

  false
}

// How particular a pattern is about one step, from the least to the most.
type Strength = any_steps | any_index | exact

// A pattern's start is as exact as a name, since it allows just one thing, which is that the place
// has no earlier step. Their tie never decides anything. If two patterns match one place, and one
// starts there without `**`, the other has no step left either. So a start only has to beat `**`.
fn Pattern.strength(self, back: Size) -> Strength {
  match @selector(back) {
    some(:only(_)) => :exact
    some(:any_index) => :any_index
    none => if @starts_anywhere { :any_steps } else { :exact }
  }
}
