// What README.md says of matching and of precedence, and proofs that the code keeps to it.

part of pattern

// Whether the labels end with the pattern's steps, and have others before them only if `**` allows
// it.
pub spec fn Pattern.describes(self, labels: [Label]) -> Bool {
  (labels.size == @selectors.size or (@starts_anywhere and labels.size > @selectors.size))
    and every back in 0..@selectors.size {
      match (@mark(back), labels[labels.size - 1 - back]) {
        (:step(:only(wanted)), label) => wanted == label
        (:step(:any_index), :index(_) | :long_index(_)) => true
        else => false
      }
    }
}

// What's found when a pattern is read from its last step backward.
spec type Mark = step(Selector) | stars | start

spec fn Pattern.mark(self, back: Int) -> Mark {
  if 0 <= back < @selectors.size { return :step(@selectors[@selectors.size - 1 - back]) }
  if @starts_anywhere { :stars } else { :start }
}

// At the first difference, an index beats `[*]`, and anything beats `**`.
pub spec fn Pattern.precedes(self, other: Pattern) -> Bool {
  any back in 0..@selectors.size + 1 {
    (every later in 0..back { @mark(later) == other.mark(later) })
      and @mark(back) != other.mark(back)
      and (other.mark(back) is :stars
        or (@mark(back) is :step(:only(:index(_) | :long_index(_)))
          and other.mark(back) is :step(:any_index)))
  }
}

pub spec fn Pattern.is_same_as(self, other: Pattern) -> Bool {
  @starts_anywhere == other.starts_anywhere and @selectors == other.selectors
}

pub proof fn matches_what_it_describes(pattern: Pattern, labels: [Label]) {
  claim pattern.matches(labels) == pattern.describes(labels)
}

pub proof fn beats_is_that_order(one: Pattern, other: Pattern, labels: [Label]) {
  require one.describes(labels), other.describes(labels)

  claim one.beats(other) == one.precedes(other)
}

// So nothing is left for the order of the overrides to decide.
pub proof fn one_of_two_matches_wins(one: Pattern, other: Pattern, labels: [Label]) {
  require one.describes(labels), other.describes(labels)

  claim one.is_same_as(other) or one.beats(other) != other.beats(one)
}

pub proof fn beating_is_transitive(first: Pattern, second: Pattern, third: Pattern) {
  claim if first.beats(second) and second.beats(third) { first.beats(third) }
}
