// Approximate equality for floats, and for structures that contain them.
//
// Two finite floats are close if they meet any one of a Tolerance's limits. Structures are close if
// their shapes match and every pair of floats is close. To cover a type of your own, make it
// Comparable. To give each part its own tolerance, build a Plan. To loosen a Tolerance or a Plan by
// one factor, call its `scaled`.
//
// Closeness isn't transitive: a can be close to b, and b to c, while a is far from c. So don't
// sort, group or deduplicate by it.
//
// Comparison recurses, and panics if it runs out of stack. A linked list of this many simple nodes
// works, where each holds the next in a Box, and where each holds it in a list:
// - 300,000 and 75,000 in a release, or with `stet build` or `stet test --optimized`
// - 100,000 and 25,000 with `stet build --dev`, `stet run` or `stet test`
// - 50,000 and 20,000 with `stet build --debug`
// - 500 and 250 as JavaScript or Wasm, with `stet test --js` or `stet test --wasm`
//
// A Frozen is compared once for each path that leads to it. README.md has more on both limits.

pub module

must only panic explicitly

import type_parts { Array, Optional, Slice }
import ./discrepancy
import ./floats
import ./pattern
import ./plans { StepView, Walk }

pub type Tolerance = floats.Tolerance
pub type Margin = floats.Margin
pub type FactorError = floats.FactorError
pub type Gap = floats.Gap
pub type Discrepancy = discrepancy.Discrepancy
pub type Difference = discrepancy.Difference
pub type Step = discrepancy.Step
pub type Plan = plans.Plan
pub type Count = plans.Count
pub type PatternError = pattern.PatternError
pub type PatternProblem = pattern.PatternProblem

// Returns the worst discrepancy between the two values, or none if they're close.
pub fn compare<T: Comparable>(left: T, right: T, tolerance: Tolerance) -> Discrepancy? {
  worst_between(left, right, tolerance)
}

// This runs for every part and item. Inlining it saves time, and stack at each level of a
// structure.
inline fn worst_between<T: Comparable>(left: T, right: T, tolerance: Tolerance) -> Discrepancy? {
  var pairs = Pairs { judge: :single(tolerance) }
  left.pair_parts(right, edit pairs)
  pairs.worst
}

// Returns just the verdict, as a solver needs to decide when to stop.
pub fn is_close<T: Comparable>(left: T, right: T, tolerance: Tolerance) -> Bool {
  compare(left, right, tolerance) is none
}

// Fails with the worst discrepancy unless the two values are close. In a test, that fails the test
// and prints the discrepancy's fields, beginning with the steps that lead to it.
pub fn check<T: Comparable>(left: T, right: T, tolerance: Tolerance) fails Discrepancy {
  if compare(left, right, tolerance) is some(worst) { fail worst }
}

// Like `compare`, but judges each pair by the tolerance that the plan has for its place.
pub fn compare_under<T: Comparable>(left: T, right: T, plan: Plan) -> Discrepancy? {
  pair_under(left, right, plan).worst
}

// Like `is_close`, under a plan.
pub fn is_close_under<T: Comparable>(left: T, right: T, plan: Plan) -> Bool {
  compare_under(left, right, plan) is none
}

// Like `check`, under a plan.
pub fn check_under<T: Comparable>(left: T, right: T, plan: Plan) fails Discrepancy {
  if compare_under(left, right, plan) is some(worst) { fail worst }
}

// Returns what `compare_under` does, and a tally from the same pass. That has a Count for the
// default, and then one for each override in the order given.
pub fn tally_under<T: Comparable>(left: T, right: T, plan: Plan) -> (Discrepancy?, List<Count>) {
  pairs = pair_under(left, right, plan)
  tally = pairs.walk().tally()
  (pairs.worst, tally)
}

fn pair_under<T: Comparable>(left: T, right: T, plan: Plan) -> Pairs {
  var pairs = Pairs { judge: :planned(Box.of(Walk(plan))) }
  left.pair_parts(right, edit pairs)
  pairs
}

// A type whose values can be compared approximately.
pub trait Comparable {
  // Gives `pairs` each part of `self`, together with the corresponding part of `other`. A part
  // that's left out isn't compared. Treat the two sides alike, so that they can be swapped.
  pair_parts(self, other: Self, edit pairs: Pairs) uses nothing
}

// Compares the parts of two values as it's given them, and keeps the worst discrepancy.
pub type Pairs { judge: Judge, worst: Discrepancy? = none }

// Each level of a structure has a Pairs on the stack, so the Box keeps room for deep ones.
type Judge = single(Tolerance) | planned(Box<Walk>)

// Compares two corresponding parts, which a location will call `name`.
pub fn Pairs.part<T: Comparable>(edit self, name: Str, left: T, right: T) {
  :single(tolerance) = @judge else return @follow(:part(name), left, right)
  if @has_report() { return }
  if worst_between(left, right, tolerance) is some(found) { @note_part(name, found) }
}

// Compares two parts that no tolerance applies to, such as names or counts, with `==`.
pub fn Pairs.exact<T: Equal + Shown>(edit self, name: Str, left: T, right: T) {
  if not @has_report() and left != right {
    @note(discrepancy.inside(:part(name), discrepancy.mismatch("{left}", "{right}")))
  }
}

// Says that the two values have different shapes, as two cases of a variant do. The texts describe
// each side for the report.
pub fn Pairs.mismatch(edit self, left: Str, right: Str) {
  if not @has_report() { @note(discrepancy.mismatch(left, right)) }
}

// Whether nothing that's still to come could be reported. Describing it would then be wasted, and
// can take far longer than comparing it. With one tolerance, a new level would know nothing of
// this, so none is entered. Under a plan, the floats still have to be counted.
fn Pairs.has_report(self) -> Bool {
  discrepancy.is_final(@worst) or (@judge is :planned(walk) and walk.has_set_aside_report)
}

// Of equally bad discrepancies, this keeps the first.
fn Pairs.note(edit self, take found: Discrepancy) {
  if @worst is some(worst) and not discrepancy.is_worse(found, worst) { return }
  @worst = found
}

// Notes what was found in a part. As a function of its own, it takes no stack during the recursion.
fn Pairs.note_part(edit self, name: Str, take found: Discrepancy) {
  @note(discrepancy.inside(:part(name), found))
}

fn Pairs.floats<T: floats.Binary>(edit self, left: T, right: T) {
  verdict = match edit @judge {
    :single(tolerance) => discrepancy.between_floats(left, right, tolerance)
    :planned(walk) => walk.judge(left, right)
  }

  if verdict is some(found) { @note(found) }
}

// Under a plan, compares the two values that `step` leads to. One Pairs serves every level, so the
// walk holds its earlier finding meanwhile. The three functions stay apart to save stack.
fn Pairs.follow<T: Comparable>(edit self, step: StepView, left: T, right: T) {
  @enter(step)
  left.pair_parts(right, edit self)
  @leave(step)
}

fn Pairs.enter(edit self, step: StepView) {
  earlier = @worst.take()
  @walk().enter(step, earlier)
}

fn Pairs.leave(edit self, step: StepView) {
  earlier = @walk().leave()
  if earlier is none and @worst is none { return }  // This is usual, and saves moving both.
  found = replace(edit @worst, earlier) else return
  match step {
    :part(name) => @note(discrepancy.inside(:part(name), found))
    :item(index) => @note(discrepancy.inside(:item(index), found))
  }
}

fn Pairs.walk(self) -> edit Walk {
  :planned(walk) = edit @judge else panic("a comparison lost its plan")
  walk.value
}

fn Pairs.item<T: Comparable>(edit self, index: Size, left: T, right: T) {
  :single(tolerance) = @judge else return @follow(:item(index), left, right)
  if @has_report() { return }
  if worst_between(left, right, tolerance) is some(found) {
    @note(discrepancy.inside(:item(index), found))
  }
}

fn Pairs.items<T: Comparable>(edit self, left: [T], right: [T]) {
  claim @has_compared(left.size, old self, left, right)

  if left.size != right.size {
    return @note(discrepancy.between_sizes(left.size, right.size))
  }

  for index in 0..left.size {
    // What has been kept is always the right report for the items so far.
    invariant @has_compared(index, old self, left, right)

    @item(index, left[index], right[index])
  }
}

// A deque's items may wrap around its storage, so they can't be passed as one slice.
fn Pairs.deque_items<T: Comparable>(edit self, left: Deque<T>, right: Deque<T>) {
  claim @has_compared(left.size, old self, left.items(), right.items())

  if left.size != right.size {
    return @note(discrepancy.between_sizes(left.size, right.size))
  }

  for index in 0..left.size {
    // As in `items`.
    invariant @has_compared(index, old self, left.items(), right.items())

    @item(index, left[index], right[index])
  }
}

// Whether this is what a new Pairs with one tolerance, `start`, should be after `count` items.
spec fn Pairs.has_compared<T: Comparable>(
  self,
  count: Size,
  start: Pairs,
  left: [T],
  right: [T],
) -> Bool {
  require count <= left.size

  if start.judge is :single(tolerance) and start.worst is none {
    identical(@judge, start.judge)
      and if left.size == right.size {
        is_worst_of_first(count, @worst, left, right, tolerance)
      } else {
        @worst is some(worst) and identical(worst, discrepancy.between_sizes(left.size, right.size))
      }
  }
}

// Whether `kept` is the right report for the first `count` items. It's none if they're all close.
// Otherwise it comes from one of them, says which, and is as bad as any.
spec fn is_worst_of_first<T: Comparable>(
  count: Size,
  kept: Discrepancy?,
  left: [T],
  right: [T],
  tolerance: Tolerance,
) -> Bool {
  require count <= left.size, count <= right.size

  worst = kept else return every i in 0..count { is_close(left[i], right[i], tolerance) }
  (any i in 0..count {
    compare(left[i], right[i], tolerance) is some(found)
      and discrepancy.inside(:item(i), found) returns _
      and identical(worst, discrepancy.inside(:item(i), found))
  })
    and every i in 0..count {
      if compare(left[i], right[i], tolerance) is some(found) {
        not discrepancy.is_worse(found, worst)
      }
    }
}

pub F64 is Comparable {
  fn pair_parts(self, other: F64, edit pairs: Pairs) { pairs.floats(self, other) }
}

pub F32 is Comparable {
  fn pair_parts(self, other: F32, edit pairs: Pairs) { pairs.floats(self, other) }
}

pub Slice<T: Comparable> is Comparable {
  fn pair_parts(self, other: [T], edit pairs: Pairs) { pairs.items(self, other) }
}

pub List<T: Comparable> is Comparable {
  fn pair_parts(self, other: List<T>, edit pairs: Pairs) { pairs.items(self, other) }
}

pub Array<T: Comparable, n> is Comparable {
  fn pair_parts(self, other: [T; n], edit pairs: Pairs) { pairs.items(self, other) }
}

pub Deque<T: Comparable> is Comparable {
  fn pair_parts(self, other: Deque<T>, edit pairs: Pairs) { pairs.deque_items(self, other) }
}

// An optional, a Box or a Frozen adds no step to a location, since it holds at most one value.

pub Optional<T: Comparable> is Comparable {
  fn pair_parts(self, other: T?, edit pairs: Pairs) {
    match (self, other) {
      (some(left), some(right)) => left.pair_parts(right, edit pairs)
      (some(_), none) => pairs.mismatch("a value", "none")
      (none, some(_)) => pairs.mismatch("none", "a value")
      (none, none) => {}
    }
  }
}

pub Box<T: Comparable> is Comparable {
  fn pair_parts(self, other: Box<T>, edit pairs: Pairs) {
    T.pair_parts(@value, other.value, edit pairs)
  }
}

pub Frozen<T: Comparable + Owned> is Comparable {
  fn pair_parts(self, other: Frozen<T>, edit pairs: Pairs) {
    T.pair_parts(@value, other.value, edit pairs)
  }
}
