// Which tolerance a walk judges a pair by, and what it counts.

part of approx

// Whether this has one more pair than `before`, and one more failure if that pair failed.
spec fn Score.has_counted(self, before: Score, has_failed: Bool) -> Bool {
  @judged == before.judged + 1 and @failed == before.failed + Int(has_failed)
}

internal fn one_tolerance_judges_and_counts_a_pair(
  edit walk: Walk,
  left: F64,
  right: F64,
) -> Discrepancy? {
  spec before = old walk
  spec winner = winner_at(before.plan.patterns, before.labels)

  claim identical(
    result,
    if winner is some(at) {
      pattern = before.plan.patterns.all[at]
      alone = discrepancy.between_floats(left, right, before.plan.tolerances[at])
      if alone is some(found) { some(discrepancy.under(pattern.text, found)) } else { none }
    } else {
      discrepancy.between_floats(left, right, before.plan.default)
    },
  )

  claim if winner is none {
    walk.default_score.has_counted(before.default_score, result is not none)
  } else {
    walk.default_score == before.default_score
  }

  claim every at, score in before.override_scores {
    if winner == some(at) {
      walk.override_scores[at].has_counted(score, result is not none)
    } else {
      walk.override_scores[at] == score
    }
  }

  walk.judge(left, right)
}
