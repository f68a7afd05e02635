// What the winner at a place is, and why a sieve never hides it.

part of pattern_set

// Whether `best` is the pattern that matches this very place and wins over the others that do.
spec fn is_best_match(best: Size?, all: [Pattern], labels: [Label]) -> Bool {
  at = best else return every pattern in all { not pattern.describes(labels) }

  at < all.size and all[at].describes(labels) and every other in all {
    if other.describes(labels) { all[at].is_same_as(other) or all[at].precedes(other) }
  }
}

// Whether `best`, if there is one, matches this place.
spec fn is_match(best: Size?, all: [Pattern], labels: [Label]) -> Bool {
  if best is some(at) { at < all.size and all[at].describes(labels) }
}

// Whether there's a `best`, and the challenger doesn't beat it.
spec fn withstands(best: Size?, all: [Pattern], challenger: Pattern) -> Bool {
  best is some(at) and at < all.size and not challenger.beats(all[at])
}

// Whether `best` withstands each member that matches, and everything that `rival` does.
spec fn is_best_of(
  best: Size?,
  members: [Size],
  all: [Pattern],
  labels: [Label],
  rival: Size?,
) -> Bool {
  is_match(best, all, labels) and every at, pattern in all {
    if (members.has(at) and pattern.describes(labels)) or withstands(rival, all, pattern) {
      withstands(best, all, pattern)
    }
  }
}

// Whether following the pattern's own steps through the sieve leads to its position.
spec fn Sieve.holds(self, pattern: Pattern, at: Size) -> Bool {
  match self {
    :few(members) => members.has(at)
    :split(back, shorter, by_label, any_index) => match pattern.selector(back) {
      none => shorter.has(at)
      some(:only(label)) => by_label.get(label) is some(branch) and branch.holds(pattern, at)
      some(:any_index) => any_index.holds(pattern, at)
    }
  }
}

// Whether every position in the sieve is under `count`.
spec fn Sieve.is_below(self, count: Int) -> Bool {
  match self {
    :few(members) => every at in members { at < count }
    :split(_, shorter, by_label, any_index) => (every at in shorter { at < count })
      and any_index.is_below(count)
      and every _, branch in by_label { branch.is_below(count) }
  }
}
