// What the winner at a place is, and why a sieve never hides it.

part of pattern_set

// Whether `best` is the pattern that matches this very place and wins over the others that do.
spec fn is_best_match(best: Size?, all: [Pattern], path: [Label]) -> Bool {
  at = best else return every pattern in all { not pattern.describes(path) }

  at < all.size and all[at].describes(path) and every other in all {
    if other.describes(path) { all[at].is_same_as(other) or all[at].precedes(other) }
  }
}
