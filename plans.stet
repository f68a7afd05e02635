// Plans, which give each part of a structure its own tolerance.

part proofs/choice

import ./floats { FactorError, Tolerance }
import ./pattern { Pattern, PatternError, parse }
import ./pattern_set { PatternSet }
import ./steps { Label }

// A default tolerance, and overrides for the places that their patterns cover.
pub type Plan {
  internal readonly default: Tolerance,
  // Each override has the same position in both of these.
  internal readonly patterns: Frozen<PatternSet>,
  internal readonly tolerances: Frozen<List<Tolerance>>,
}
  claim @tolerances.size == @patterns.all.size

// Each override is a pattern with its tolerance, as in `("bodies[*].mass", tolerance)`. A pattern
// is written as a location prints. `[*]` stands for any index, and a leading `**` for any number of
// steps. A part whose name is a pattern with no star, such as `cell[0]`, counts as the steps that
// it spells, and an empty name as no step. Any other, such as `x[*]` or `x..b`, can't be written.
//
// Fails at the first pattern that's malformed, has no step, or was given before.
pub fn Plan.new(default: Tolerance, overrides: [(Text, Tolerance)]) -> Plan fails PatternError {
  claim if succeeds {
    identical(result.default, default) and is_read_from(result, overrides)
  }

  // The same patterns are always sorted into the same branches.
  claim if succeeds {
    identical(result.patterns.value, PatternSet(result.patterns.all))
  }

  var patterns = List<Pattern>(), tolerances = List<Tolerance>(), seen = Set<Text>()
  for (text, tolerance) in overrides {
    patterns.push(parse(text))
    tolerances.push(tolerance)
    if not seen.add(text) { fail PatternError { pattern: text, problem: :repeated } }
  }

  Plan { default, patterns: Frozen.of(PatternSet(patterns)), tolerances: Frozen.of(tolerances) }
}

// Returns a plan with the same patterns in the same order, whose default and overrides are each
// scaled as `Tolerance.scaled` does it. A relative limit that reaches 1 accepts any two finite
// floats of one sign, and one that reaches 2 accepts any two finite floats at all.
//
// Fails unless the factor is finite and at least 1.
pub fn Plan.scaled(self, factor: F64) -> Plan fails FactorError {
  claim if @default.scaled(factor) fails refusal {
    fails same and identical(same, refusal)
  } else {
    succeeds and is_scaled(result, self, factor)
  }

  default = @default.scaled(factor)
  tolerances = @tolerances.map(tolerance => tolerance.scaled(factor))
  Plan { default, patterns: @patterns, tolerances: Frozen.of(tolerances) }
}

// How many pairs of floats one of a plan's tolerances judged, and how many of those failed. The
// default has no pattern.
pub data Count { pattern: Text?, judged: Int, failed: Int }
