// Patterns, which name places in a structure as a location prints, such as `bodies[*].mass`.

part proofs/precedence

import error

// Why a plan couldn't be built, and the pattern that's at fault.
pub data PatternError { pattern: Text, problem: PatternProblem }

pub type PatternProblem = malformed | no_step | repeated

PatternError is Shown {
  fn text(self) -> Text {
    complaint = match @problem {
      :malformed => "is malformed"
      :no_step => "has no step"
      :repeated => "is given twice"
    }

    error.printable("the pattern \"{@pattern}\" {complaint}", max_bytes: Int.max_value())
  }
}

// One step as a pattern sees it. A part's name may spell several, or none. No sequence reaches an
// index that's too large for an Int, but a name can spell one, so its digits are kept.
pub type Label = name(Text) | index(Int) | long_index(Text)

// What a pattern asks of one step.
pub type Selector = only(Label) | any_index

pub type Pattern {
  pub readonly text: Frozen<Text>,
  // Whether it begins with `**`.
  starts_anywhere: Bool,
  selectors: List<Selector>,
}

// Each pattern has only one spelling, so two are the same exactly when their texts are.
pub fn parse(text: Str) -> Pattern fails PatternError {
  if text is "" | "**" { fail PatternError { pattern: text, problem: :no_step } }

  var selectors = List<Selector>()
  if not read_selectors(text, selector => selectors.push(selector)) {
    fail PatternError { pattern: text, problem: :malformed }
  }

  Pattern { text: Frozen.of(Text(text)), starts_anywhere: text.starts_with("**"), selectors }
}

const separators = ascii_set(".[")

// Adds the steps that a part's name counts as. A pattern with no star counts as the steps that it
// spells, and an empty name as none. Any other name is one step that can't be written.
pub fn add_steps(edit path: List<Label>, name: Str) {
  if name.is_empty() { return }

  // Most names have no separator, and are one step whether or not they can be written.
  if name.bytes.find_in(separators) is not none and not name.has('*') {
    size = path.size
    is_pattern = read_selectors(name, selector => {
      if take selector is :only(label) { path.push(label) }
    })

    if is_pattern { return }
    path.truncate(size)
  }

  path.push(:name(name))
}

// Gives each selector to `add`, and returns false if it then finds the text malformed. Between two
// dots, there's a name and then any number of indexes.
fn read_selectors(text: Str, add: fn(take Selector)) -> Bool {
  for position, section in text.split('.') {
    (name, indexes) = section.cut('[')

    // Only the first section can do without a name, as in `**.mass` or `[0].mass`.
    if position > 0 or not (name == "**" or section.starts_with("[")) {
      add(read_name(name) else return false)
    }

    if indexes is some(all) {
      for index in all.split('[') {
        digits = index.strip_suffix("]") else return false
        add(read_index(digits) else return false)
      }
    }
  }

  true
}

fn read_name(name: Str) -> Selector? {
  if name.is_empty() or name.has(']') or name.has('*') { none } else { :only(:name(name)) }
}

fn read_index(digits: Str) -> Selector? {
  if digits == "*" { return :any_index }
  if digits.is_empty() or not digits.bytes.all(byte => byte.is_digit()) { return none }
  if digits != "0" and digits.starts_with("0") { return none }
  :only(if digits.to_int() is some(index) { :index(index) } else { :long_index(digits) })
}

// Whether the pattern matches the very place that `path` leads to. This looks only at the end of
// the path, so it takes no longer deep in a structure.
pub fn Pattern.matches(self, path: [Label]) -> Bool {
  skipped = path.size - @selectors.size
  if skipped < 0 or (skipped > 0 and not @starts_anywhere) { return false }
  for at, selector in @selectors {
    if not selector.accepts(path[skipped + at]) { return false }
  }

  true
}

fn Selector.accepts(self, label: Label) -> Bool {
  match self {
    :only(wanted) => label == wanted
    :any_index => label is not :name(_)
  }
}

// Returns what the pattern asks of the step that many before its last, or none if it's too short.
pub fn Pattern.selector(self, back: Size) -> Selector? {
  if back < @selectors.size { @selectors[@selectors.size - 1 - back] } else { none }
}

// Of two patterns that match the same place, whether this one wins.
pub fn Pattern.beats(self, other: Pattern) -> Bool {
  for back in 0..@selectors.size + 1 {
    if @strength(back) != other.strength(back) { return @strength(back) > other.strength(back) }
  }

  false
}

// How particular the pattern is, that many steps before its last.
fn Pattern.strength(self, back: Size) -> Int {
  if back >= @selectors.size {
    return if @starts_anywhere { 0 } else { 2 }
  }

  if @selectors[@selectors.size - 1 - back] is :any_index { 1 } else { 2 }
}
