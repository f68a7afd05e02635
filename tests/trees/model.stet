// The slow model, which lists every discrepancy and then sorts them. It's written from the rules
// alone. It takes two plain records from the package, and must call nothing there.
import approx { Count, Tolerance }
import /tests/support/last_places { floats_between }
import ./twins { Twins }

// Returns the location of the worst discrepancy with one tolerance, or none if there isn't any.
pub fn worst_location(twins: [Twins], tolerance: Tolerance) -> Text? {
  faults = list_places(twins, []).flat_map(place => place.faults(tolerance))
  faults.sorted_by(fault => fault.rank).first()?.location
}

// An override, whose first step may be `**`.
pub data Rule { steps: List<Text>, tolerance: Tolerance }

// What a comparison under a plan finds: the report's location and pattern, and the tally.
pub data Answer { location: Text?, pattern: Text?, tally: List<Count> }

pub fn answer(twins: [Twins], default: Tolerance, rules: [Rule]) -> Answer {
  var tally: List<Count> = [Count { pattern: none, judged: 0, failed: 0 }]
  for rule in rules {
    tally.push(Count { pattern: printed(rule.steps), judged: 0, failed: 0 })
  }

  var faults = List<(Fault, Text?)>()
  for place in list_places(twins, []) {
    rule = if place.floats is none { none } else { rule_for(rules, place.steps) }
    pattern = rule.map(winner => printed(winner.steps))
    found = place.faults(rule?.tolerance else default)
    for fault in found { faults.push((fault, pattern)) }
    for edit count in tally {
      if place.floats is not none and count.pattern == pattern {
        count.judged += 1
        count.failed += found.size
      }
    }
  }

  worst = faults.min_by(((fault, _)) => fault.rank)
  Answer { location: worst?.0.location, pattern: worst?.1, tally }
}

// Where two floats are paired, or else where the shapes differ. Each step is as it prints.
pub data Place { steps: List<Text>, floats: (F64, F64)? = none }

pub fn printed(steps: [Text]) -> Text { steps.join("").trim_prefix(".") }

pub fn list_places(twins: [Twins], at: [Text]) -> List<Place> {
  var all = List<Place>()
  for index, one in twins { all.append(places(one, at.list() + ["[{index}]"])) }
  all
}

fn places(twins: Twins, at: List<Text>) -> List<Place> {
  match twins {
    :leaves(left, right) => [Place { steps: at + [".leaf"], floats: (left.number, right.number) }]
    :rows(inner) => list_places(inner, at + [".row"])
    :forks(inner, left, right) => {
      weights: List<Place> = match (left, right) {
        (some(a), some(b)) => [Place { steps: at + [".weight"], floats: (a.number, b.number) }]
        (none, none) => []
        else => [Place { steps: at + [".weight"] }]
      }

      list_places(inner, at + [".branches"]) + weights
    }
    :named(name, inner) => places(inner, (copy at) + name.steps.words().map(step => Text(step)))
    :uneven_rows(_) => [Place { steps: at + [".row"] }]
    :different_cases => [Place { steps: at }]
  }
}

// The lowest rank is the worst.
data Fault { location: Text, rank: (Int, F64, F64) }

fn Place.faults(self, tolerance: Tolerance) -> List<Fault> {
  (left, right) = @floats else return wrong_shape(printed(@steps))
  number_faults(left, right, printed(@steps), tolerance)
}

fn wrong_shape(location: Str) -> List<Fault> { [Fault { location, rank: (0, 0.0, 0.0) }] }

fn number_faults(left: F64, right: F64, location: Str, tolerance: Tolerance) -> List<Fault> {
  if left == right or (left.is_nan() and right.is_nan() and tolerance.nan_matches_nan) { return [] }
  if not (left + right).is_finite() { return [Fault { location, rank: (1, 0.0, 0.0) }] }

  absolute = (left - right).abs()
  relative = absolute / max(left.abs(), right.abs())
  ulps = floats_between(left, right, :f64)
  if absolute <= tolerance.absolute or relative <= tolerance.relative or ulps <= tolerance.ulps {
    return []
  }

  by_margins = min(absolute / tolerance.absolute, relative / tolerance.relative)
  excess = min(by_margins, F64(ulps) / F64(tolerance.ulps))
  [Fault { location, rank: (2, -excess, -absolute) }]
}

// Returns the rule that judges the floats at these steps, or none if the default does.
fn rule_for(rules: [Rule], steps: [Text]) -> Rule? {
  for depth in reverse 0..steps.size + 1 {
    matching = rules.filter(rule => is_match(rule.steps, steps[..depth]))
    for rule in matching {
      if matching.all(other => other == rule or wins(rule.steps, other.steps)) { return rule }
    }
  }

  none
}

// allow(may-not-terminate): each call has a shorter pattern, or fewer steps.
fn is_match(pattern: [Text], steps: [Text]) -> Bool {
  first = pattern.first() else return steps.is_empty()
  if first == "**" {
    return is_match(pattern[1..], steps) or (steps.size > 0 and is_match(pattern, steps[1..]))
  }

  step = steps.first() else return false
  (first == step or (first == "[*]" and step.starts_with("[")))
    and is_match(pattern[1..], steps[1..])
}

// allow(may-not-terminate): the two patterns differ, and each call drops a step of both.
fn wins(one: [Text], other: [Text]) -> Bool {
  if one.last() == other.last() { return wins(one[..one.size - 1], other[..other.size - 1]) }
  other.last() == "**" or (other.last() == "[*]" and one.last() != "**")
}

// Scales a tolerance. Factors are counted in quarters, so that last places often land on a half.
pub fn times_quarters(tolerance: Tolerance, quarters: Int) -> Tolerance {
  Tolerance {
    absolute: tolerance.absolute * F64(quarters) / 4.0,
    relative: tolerance.relative * F64(quarters) / 4.0,
    ulps: u64(min((i128(tolerance.ulps) * quarters + 2) / 4, i128(u64.max_value()))),
    nan_matches_nan: tolerance.nan_matches_nan,
  }
}
