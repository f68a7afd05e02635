// What a `pair_parts` hands its parts to, and how a comparison goes down a level.

part of approx

// Compares the parts of two values as it's given them, and keeps the worst discrepancy.
pub type Pairs { judge: Judge, worst: Discrepancy? = none }

// Each level of a structure has a Pairs on the stack, so the Box keeps room for deep ones.
type Judge = single(Tolerance) | planned(Box<Walk>)

// Compares two corresponding parts, which a location will call `name`.
pub fn Pairs.part<T: Comparable>(edit self, name: Str, left: T, right: T) {
  :single(tolerance) = @judge else return @follow(:part(name), left, right)
  if @has_report() { return }
  if worst_between(left, right, tolerance) is some(found) { @note_part(name, found) }
}

// Compares two parts that no tolerance applies to, such as names or counts, with `==`.
pub fn Pairs.exact<T: Equal + Shown>(edit self, name: Str, left: T, right: T) {
  if not @has_report() and left != right {
    @note(discrepancy.inside(:part(name), discrepancy.mismatch("{left}", "{right}")))
  }
}

// Says that the two values have different shapes, as two cases of a variant do. The texts describe
// each side for the report.
pub fn Pairs.mismatch(edit self, left: Str, right: Str) {
  if not @has_report() { @note(discrepancy.mismatch(left, right)) }
}

// Whether nothing that's still to come could be reported. Describing it would then be wasted, and
// can take far longer than comparing it. With one tolerance, a new level would know nothing of
// this, so none is entered. Under a plan, the floats still have to be counted.
fn Pairs.has_report(self) -> Bool {
  discrepancy.is_final(@worst) or (@judge is :planned(walk) and walk.has_set_aside_report)
}

// Of equally bad discrepancies, this keeps the first.
fn Pairs.note(edit self, take found: Discrepancy) {
  if @worst is some(worst) and not discrepancy.is_worse(found, worst) { return }
  @worst = found
}

// Notes what was found in a part. As a function of its own, it takes no stack during the recursion.
fn Pairs.note_part(edit self, name: Str, take found: Discrepancy) {
  @note(discrepancy.inside(:part(name), found))
}

fn Pairs.floats<T: floats.Binary>(edit self, left: T, right: T) {
  verdict = match edit @judge {
    :single(tolerance) => discrepancy.between_floats(left, right, tolerance)
    :planned(walk) => walk.judge(left, right)
  }

  if verdict is some(found) { @note(found) }
}

// Under a plan, compares the two values that `step` leads to. One Pairs serves every level, so the
// walk holds its earlier finding meanwhile. The three functions stay apart to save stack.
fn Pairs.follow<T: Comparable>(edit self, step: StepView, left: T, right: T) {
  @enter(step)
  left.pair_parts(right, edit self)
  @leave(step)
}

fn Pairs.enter(edit self, step: StepView) {
  earlier = @worst.take()
  @walk().enter(step, earlier)
}

fn Pairs.leave(edit self, step: StepView) {
  earlier = @walk().leave()
  if earlier is none and @worst is none { return }  // This is usual, and saves moving both.
  found = replace(edit @worst, earlier) else return
  match step {
    :part(name) => @note(discrepancy.inside(:part(name), found))
    :item(index) => @note(discrepancy.inside(:item(index), found))
  }
}

fn Pairs.walk(self) -> edit Walk {
  :planned(walk) = edit @judge else panic("a comparison lost its plan")
  walk.value
}

fn Pairs.item<T: Comparable>(edit self, index: Size, left: T, right: T) {
  :single(tolerance) = @judge else return @follow(:item(index), left, right)
  if @has_report() { return }
  if worst_between(left, right, tolerance) is some(found) {
    @note(discrepancy.inside(:item(index), found))
  }
}

// This runs for every part and item. Inlining it saves time, and stack at each level of a
// structure.
inline fn worst_between<T: Comparable>(left: T, right: T, tolerance: Tolerance) -> Discrepancy? {
  var pairs = Pairs { judge: :single(tolerance) }
  left.pair_parts(right, edit pairs)
  pairs.worst
}

fn pair_under<T: Comparable>(left: T, right: T, plan: Plan) -> Pairs {
  var pairs = Pairs { judge: :planned(Box.of(Walk(plan))) }
  left.pair_parts(right, edit pairs)
  pairs
}
