// What a failed comparison reports, and which of two discrepancies is the worse.

part proofs/order

import error
import ./floats { Binary, Gap, Tolerance }
import ./steps { Step, needs_dot }

// The way in which two corresponding parts fail to match. F32s are reported as F64s, which hold
// them exactly.
pub type Difference =
  // Both floats are finite, and they meet none of the tolerances.
  | too_far(left: F64, right: F64, gap: Gap)
  // One of the floats, or both, is infinite or NaN.
  | not_finite(left: F64, right: F64)
  // Two sequences have different numbers of items.
  | sizes(left: Size, right: Size)
  // Two variants have different cases, or two parts that have to be equal aren't. Each side is
  // described in words.
  | mismatch(left: Text, right: Text)

Difference is Shown {
  fn text(self) -> Text {
    match self {
      :too_far(left, right, gap) => "{left} vs {right} ({gap})"
      :not_finite(left, right) => "{left} vs {right}"
      :sizes(left, right) => "{left.with_noun("item", "items")} vs {right}"
      :mismatch(left, right) => "{left} vs {right}"
    }
  }
}

// Severities compare field by field, and the greater is the worse.
data Severity {
  // 2 for a mismatch of shapes, 1 for a float that isn't finite, and 0 for finite floats.
  tier: u8,
  // How many times looser the tolerance would have to be.
  excess: F64 = 0.0,
  // This breaks ties, as when every limit is zero and so every excess is infinite.
  absolute: F64 = 0.0,
}

Severity is Ordered

// A failed test prints these fields, and may cut them short. So the steps come first, in the order
// in which a reader would follow them.
pub type Discrepancy {
  // A step is put in front as the comparison returns from each level. That way, parts that match
  // cost nothing to locate.
  steps: Deque<Step> = Deque(),
  pub readonly difference: Difference,
  // The pattern of the override that judged the pair. It's shared, since many pairs may fail.
  override: Frozen<Text>? = none,
  // For finite floats, how many times looser their tolerance would have to be. The rest of the
  // severity isn't stored, since each level of a structure has a Discrepancy's room on the stack.
  excess: F64 = 0.0,
}

fn Discrepancy.severity(self) -> Severity {
  match @difference {
    :too_far(_, _, gap) => Severity { tier: 0, excess: @excess, absolute: gap.absolute }
    :not_finite(_, _) => Severity { tier: 1 }
    :sizes(_, _) | :mismatch(_, _) => Severity { tier: 2 }
  }
}

pub Discrepancy is Shown {
  fn text(self) -> Text {
    location = @location()
    var report = if location.is_empty() { "{@difference}" } else { "at {location}: {@difference}" }
    if @pattern() is some(pattern) { report.add(" under {pattern}") }

    // Names and exact parts are the user's text, which may have line breaks.
    error.printable(report, max_bytes: Int.max_value())
  }
}

// Returns the steps that lead to the discrepancy from the values that were compared.
pub fn Discrepancy.path(self) -> List<Step> { @steps.into_list() }

// Returns the path as it would be written in code, such as "bodies[2].mass". It's empty if the
// discrepancy is between the compared values themselves, or every name on the way is empty.
pub fn Discrepancy.location(self) -> Text {
  var location = ""
  for step in @steps {
    match step {
      :part(name) =>
        location.add(if location.is_empty() or not needs_dot(name) { name } else { ".{name}" })
      :item(index) => location.add("[{index}]")
    }
  }

  location
}

// Returns the pattern of the override that judged the pair. It's none if a plan's default or a
// single tolerance did, and for a difference in shape or in an exact part.
pub fn Discrepancy.pattern(self) -> Str? { (try @override).value }

// Returns the discrepancy, saying which override judged its pair.
pub fn under(take pattern: Frozen<Text>, take found: Discrepancy) -> Discrepancy {
  found.override = pattern
  found
}

// Returns the discrepancy as it's seen from one level further out.
pub fn inside(take step: Step, take found: Discrepancy) -> Discrepancy {
  found.steps.push_front(step)
  found
}

pub fn is_worse(one: Discrepancy, other: Discrepancy) -> Bool { one.severity() > other.severity() }

// Nothing is worse than a difference in shape or in an exact part, and a tie goes to the first. So
// once a comparison has found one, its report is settled.
pub fn is_settled(kept: Discrepancy?) -> Bool {
  kept is some(found) and found.difference is :sizes(_, _) | :mismatch(_, _)
}

pub fn between_sizes(left: Size, right: Size) -> Discrepancy {
  Discrepancy { difference: :sizes(left, right) }
}

pub fn mismatch(left: Str, right: Str) -> Discrepancy {
  Discrepancy { difference: :mismatch(left, right) }
}

// Returns none if the two floats are close.
pub fn between_floats<T: Binary>(left: T, right: T, tolerance: Tolerance) -> Discrepancy? {
  if floats.is_close(left, right, tolerance) { return none }
  if not floats.are_finite(left, right) {
    return Discrepancy { difference: :not_finite(F64(left), F64(right)) }
  }

  gap = floats.gap_between(left, right)
  Discrepancy { difference: :too_far(F64(left), F64(right), gap), excess: excess(gap, tolerance) }
}

// Meeting any one limit would be enough, so this goes by the one that's missed by the least.
fn excess(gap: Gap, tolerance: Tolerance) -> F64 {
  absolute = times_over(gap.absolute, tolerance.absolute)
  relative = times_over(gap.relative, tolerance.relative)
  ulps = times_over(F64(gap.ulps), F64(tolerance.ulps))
  min(absolute, min(relative, ulps))
}

fn times_over(distance: F64, limit: F64) -> F64 {
  // A limit may be -0.0, and dividing by that would give the mildest excess and not the worst.
  if limit == 0.0 { F64.infinity() } else { distance / limit }
}
