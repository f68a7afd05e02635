// The steps that lead to a place in a structure, and how they're spelled.
//
// A path is a list of Steps, which have each name as the user gave it. A report has one of those.
// Patterns are matched against Labels, which are what a path spells. So the one Step
// `:part("cell[0]")` is the two Labels `:name("cell")` and `:index(0)`.

// One step from a structure down to something in it.
pub type Step = part(Text) | item(Size)

// A Step that borrows its name, so that only a part that fails has its name copied for a path.
pub type StepView = part(Str) | item(Size)

pub fn StepView.owned(self) -> Step {
  match self {
    :part(name) => :part(name)
    :item(index) => :item(index)
  }
}

// One step as a pattern sees it. A part's name may spell several, or none. No sequence reaches an
// index that's too large for an Int, but a name can spell one, so its digits are kept.
pub type Label = name(Text) | index(Int) | long_index(Text)

// What a pattern asks of one step.
pub type Selector = only(Label) | any_index

pub fn Selector.accepts(self, label: Label) -> Bool {
  match self {
    :only(wanted) => label == wanted
    :any_index => label is not :name(_)
  }
}

const separators = ascii_set(".[")

// Adds the labels that a part's name counts as. A pattern with no star counts as those that it
// spells, and an empty name as none. Any other name is one label that can't be written.
// It runs for every part under a plan, where inlining it saves about 5% of the time.
pub inline fn add_labels(edit labels: List<Label>, name: Str) {
  if name.is_empty() { return }

  // Most names have no separator, and are one label whether or not they can be written.
  if name.bytes.find_in(separators) is none { return labels.push(:name(name)) }

  size = labels.size
  if not read_labels(name, label => labels.push(label)) {
    labels.truncate(size)
    labels.push(:name(name))
  }
}

// Whether a location has a dot between this name and a step before it. It does unless the name is
// empty, or the first label that it spells is an index.
pub fn needs_dot(name: Str) -> Bool {
  if name.starts_with("[") {
    not read_labels(name, _ => {})
  } else {
    not name.is_empty()
  }
}

// Gives each label to `add`, and returns whether the whole name was a pattern with no star.
fn read_labels(name: Str, add: fn(take Label)) -> Bool {
  not name.has('*') and read_selectors(name, selector => {
    if take selector is :only(label) { add(label) }
  })
}

// Gives each selector to `add`, and returns false if it then finds the text malformed. Between two
// dots, there's a name and then any number of indexes.
pub fn read_selectors(text: Str, add: fn(take Selector)) -> Bool {
  for position, section in text.split('.') {
    (name, indexes) = section.cut('[')

    // Only the first section can do without a name, as in `**.mass` or `[0].mass`.
    if position > 0 or not (name == "**" or section.starts_with("[")) {
      add(read_name(name) else return false)
    }

    if indexes is some(all) {
      for index in all.split('[') {
        digits = index.strip_suffix("]") else return false
        add(read_index(digits) else return false)
      }
    }
  }

  true
}

fn read_name(name: Str) -> Selector? {
  if name.is_empty() or name.has(']') or name.has('*') { none } else { :only(:name(name)) }
}

fn read_index(digits: Str) -> Selector? {
  if digits == "*" { return :any_index }
  if digits.is_empty() or not digits.bytes.all(byte => byte.is_digit()) { return none }
  if digits != "0" and digits.starts_with("0") { return none }
  :only(if digits.to_int() is some(index) { :index(index) } else { :long_index(digits) })
}
