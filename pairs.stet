// What a `pair_parts` hands its parts to.
//
// A comparison has two ways to go down into a part or an item. With one tolerance, the levels share
// nothing, so each gets a new Pairs from `worst_between`. Under a plan they share a place and a
// tally, so one Pairs serves them all, as walk.stet shows. Either way, what's found there comes
// back up through `note_inside`.

part of approx

// Compares the parts of two values as it's given them, and keeps the worst discrepancy.
pub type Pairs {
  judge: Judge,
  // The worst so far at the current level, located from there.
  worst: Discrepancy? = none,
}

// Each level of a structure has a Pairs on the stack, so the Box keeps room for deep ones.
type Judge = single(Tolerance) | planned(Box<Walk>)

// Compares two corresponding parts, which a location will call `name`.
pub fn Pairs.part<T: Comparable>(edit self, name: Str, left: T, right: T) {
  :single(tolerance) = @judge else return @walk_into(:part(name), left, right)
  if @is_settled() { return }
  if worst_between(left, right, tolerance) is some(found) { @note_part(name, found) }
}

// Compares two parts that no tolerance applies to, such as names or counts, with `==`.
pub fn Pairs.exact<T: Equal + Shown>(edit self, name: Str, left: T, right: T) {
  if not @is_settled() and left != right {
    @note_inside(:part(name), discrepancy.mismatch("{left}", "{right}"))
  }
}

// Says that the two values have different shapes, as two cases of a variant do. The texts describe
// each side for the report.
pub fn Pairs.mismatch(edit self, left: Str, right: Str) {
  if not @is_settled() { @note(discrepancy.mismatch(left, right)) }
}

fn Pairs.item<T: Comparable>(edit self, index: Size, left: T, right: T) {
  :single(tolerance) = @judge else return @walk_into(:item(index), left, right)
  if @is_settled() { return }
  if worst_between(left, right, tolerance) is some(found) { @note_inside(:item(index), found) }
}

fn Pairs.floats<T: Binary>(edit self, left: T, right: T) {
  verdict = match edit @judge {
    :single(tolerance) => discrepancy.between_floats(left, right, tolerance)
    :planned(walk) => walk.judge(left, right)
  }

  if verdict is some(found) { @note(found) }
}

// Whether nothing that's still to come could be reported. Describing it would then be wasted, and
// can take far longer than comparing it. With one tolerance, a new level would know nothing of
// this, so none is entered. Under a plan, the floats still have to be counted.
fn Pairs.is_settled(self) -> Bool {
  discrepancy.is_settled(@worst) or (@judge is :planned(walk) and walk.is_settled)
}

// Of equally bad discrepancies, this keeps the first.
fn Pairs.note(edit self, take found: Discrepancy) {
  if @worst is some(worst) and not discrepancy.is_worse(found, worst) { return }
  @worst = found
}

// Notes what was found one step down. Without `inline`, the compiler folds `leave` into `part`,
// which then takes more stack and slows small records by up to 30%.
inline fn Pairs.note_inside(edit self, step: StepView, take found: Discrepancy) {
  @note(discrepancy.inside(step.owned(), found))
}

// As a function of its own, this takes no stack during the recursion.
fn Pairs.note_part(edit self, name: Str, take found: Discrepancy) {
  @note_inside(:part(name), found)
}

// This runs for every part and item. Inlining it saves time, and stack at each level of a
// structure.
inline fn worst_between<T: Comparable>(left: T, right: T, tolerance: Tolerance) -> Discrepancy? {
  var pairs = Pairs { judge: :single(tolerance) }
  left.pair_parts(right, edit pairs)
  pairs.worst
}
