// Finds the pattern that wins at a place, without trying those that can't match it.

part proofs/sifting

import ./pattern { Pattern }
import ./steps { Label }

// A plan's patterns, in the order given.
pub type PatternSet { pub readonly all: List<Pattern>, sieve: Sieve }
  claim @sieve.is_below(@all.size)

  // No pattern is lost, or put where a place that it matches wouldn't look.
  claim every at, pattern in @all { @sieve.holds(pattern, at) }

// Holds positions in the list of patterns. If there are many, they're split by what each pattern
// has `back` steps before its last: nothing, a name or an index, or `[*]`.
type Sieve =
  | few(List<Size>)
  | split(back: Size, shorter: List<Size>, by_label: Map<Label, Sieve>, any_index: Sieve)

// Trying this many patterns is about as quick as looking up their branches.
const most_to_try = 16

pub fn PatternSet.new(take all: List<Pattern>) -> PatternSet {
  sieve = sieve_of(all, List.filled_by(all.size, at => at), 0)
  PatternSet { all, sieve }
}

// The members' last `alike` steps are the same.
// allow(may-not-terminate): each call looks one step further back, and the patterns run out.
fn sieve_of(all: [Pattern], members: [Size], alike: Size) -> Sieve {
  proved require every at in members { at < all.size }

  claim result.is_below(all.size)
  claim every at in members { result.holds(all[at], at) }

  if members.size <= most_to_try { return :few(members) }

  // Passing over the steps that they share keeps the sieve shallow, however long the patterns are.
  var back = alike
  while all[members[0]].selector(back) is some(shared)
      and members.all(at => all[at].selector(back) == shared) {
    back += 1
  }

  var shorter = List<Size>(), by_label = Map<Label, Sieve>(), any_index = Sieve.few([])
  groups = members.group_by(at => all[at].selector(back))
  for selector, group in groups {
    invariant Sieve.split(back, shorter, by_label, any_index).is_below(all.size)
    invariant every at in members {
      _rest.has(all[at].selector(back))
        or Sieve.split(back, shorter, by_label, any_index).holds(all[at], at)
    }

    match selector {
      none => shorter = group
      some(:only(label)) => by_label[label] = sieve_of(all, group, back + 1)
      some(:any_index) => any_index = sieve_of(all, group, back + 1)
    }
  }

  :split(back, shorter, by_label, any_index)
}

// Of the patterns that match the very place that `labels` lead to, returns the winner's position.
pub fn PatternSet.best_match(self, labels: [Label]) -> Size? {
  claim is_best_match(result, @all, labels)

  // A small plan saves a call at every step.
  if @sieve is :few(members) { return best_of(members, @all, labels, none) }
  @sieve.best_match(@all, labels, none)
}

// Returns the winner among `rival` and the patterns here that match.
fn Sieve.best_match(self, all: [Pattern], labels: [Label], rival: Size?) -> Size? {
  proved require @is_below(all.size), is_match(rival, all, labels)

  claim is_match(result, all, labels)
  claim every at, pattern in all {
    if (@holds(pattern, at) and pattern.describes(labels)) or withstands(rival, all, pattern) {
      withstands(result, all, pattern)
    }
  }

  match self {
    :few(members) => best_of(members, all, labels, rival)
    :split(back, shorter, by_label, any_index) => {
      var best = best_of(shorter, all, labels, rival)
      if back >= labels.size { return best }

      label = labels[labels.size - 1 - back]
      if by_label.get(label) is some(branch) { best = branch.best_match(all, labels, best) }
      if label is :name(_) { best } else { any_index.best_match(all, labels, best) }
    }
  }
}

inline fn best_of(members: [Size], all: [Pattern], labels: [Label], rival: Size?) -> Size? {
  proved require every at in members { at < all.size }
  proved require is_match(rival, all, labels)

  claim is_best_of(result, members, all, labels, rival)

  var best = rival
  for done, at in members {
    invariant is_best_of(best, members[..done], all, labels, rival)

    if not all[at].matches(labels) { continue }
    if best is some(other) and not all[at].beats(all[other]) { continue }
    best = at
  }

  best
}
