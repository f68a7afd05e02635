// Patterns, which name places in a structure as a location prints, such as `bodies[*].mass`.

part proofs/precedence

import error
import ./discrepancy { Step }

// Why a plan couldn't be built, and the pattern that's at fault.
pub data PatternError { pattern: Text, problem: PatternProblem }

pub type PatternProblem = malformed | no_step | repeated

PatternError is Shown {
  fn text(self) -> Text {
    complaint = match @problem {
      :malformed => "is malformed"
      :no_step => "has no step"
      :repeated => "is given twice"
    }

    error.printable("the pattern \"{@pattern}\" {complaint}", max_bytes: Int.max_value())
  }
}

// What a pattern asks of one step. An index that's too large for an Int is none, and matches
// nothing.
type Selector = name(Text) | index(Int?) | any_index

pub type Pattern {
  pub readonly text: Frozen<Text>,
  // Whether it begins with `**`.
  starts_anywhere: Bool,
  selectors: List<Selector>,
}

// Each pattern has only one spelling, so two are the same exactly when their texts are.
pub fn parse(text: Str) -> Pattern fails PatternError {
  if text is "" | "**" { fail PatternError { pattern: text, problem: :no_step } }
  read_pattern(text) else fail PatternError { pattern: text, problem: :malformed }
}

// Between two dots, there's a name and then any number of indexes.
fn read_pattern(text: Str) -> Pattern? {
  var pattern = Pattern { text: Frozen.of(Text(text)), starts_anywhere: false, selectors: [] }
  for position, section in text.split('.') {
    (name, indexes) = section.cut('[')

    // Only the first section can do without a name, as in `**.mass` or `[0].mass`.
    if position == 0 and name == "**" {
      pattern.starts_anywhere = true
    } else if position > 0 or not section.starts_with("[") {
      pattern.selectors.push(try read_name(name))
    }

    if indexes is some(all) {
      for index in all.split('[') {
        pattern.selectors.push(try read_index(try index.strip_suffix("]")))
      }
    }
  }

  pattern
}

fn read_name(name: Str) -> Selector? {
  if name.is_empty() or name.has(']') or name.has('*') { none } else { :name(name) }
}

fn read_index(digits: Str) -> Selector? {
  if digits == "*" { return :any_index }
  if digits.is_empty() or not digits.bytes.all(byte => byte.is_digit()) { return none }
  if digits != "0" and digits.starts_with("0") { return none }
  :index(digits.to_int())
}

// Whether the pattern matches the very place that `path` leads to. This looks only at the end of
// the path, so it takes no longer deep in a structure.
pub fn Pattern.matches(self, path: [Step]) -> Bool {
  skipped = path.size - @selectors.size
  if skipped < 0 or (skipped > 0 and not @starts_anywhere) { return false }
  for at, selector in @selectors {
    if not selector.accepts(path[skipped + at]) { return false }
  }

  true
}

fn Selector.accepts(self, step: Step) -> Bool {
  match self {
    :name(wanted) => step is :part(name) and name == wanted
    :index(wanted) => step is :item(index) and wanted == some(index)
    :any_index => step is :item(_)
  }
}

// Of two patterns that match the same place, whether this one wins.
pub fn Pattern.beats(self, other: Pattern) -> Bool {
  for back in 0..@selectors.size + 1 {
    if @strength(back) != other.strength(back) { return @strength(back) > other.strength(back) }
  }

  false
}

// How particular the pattern is, that many steps before its last.
fn Pattern.strength(self, back: Size) -> Int {
  if back >= @selectors.size {
    return if @starts_anywhere { 0 } else { 2 }
  }

  if @selectors[@selectors.size - 1 - back] is :any_index { 1 } else { 2 }
}
