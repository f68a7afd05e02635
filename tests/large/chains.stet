// Linked lists, for the scripts that try the greatest depths.
import approx { Comparable, Pairs, Plan, Tolerance }

pub data Node { mass: F64, next: Box<Node>? = none }

pub Node is Comparable {
  fn pair_parts(self, other: Node, edit pairs: Pairs) {
    pairs.part("mass", @mass, other.mass)
    pairs.part("next", @next, other.next)
  }
}

// The masses rise toward the far end, so against zeros each node's is the worst so far.
pub fn chain(size: Int, rise: F64) -> Node {
  var node = Node { mass: rise * F64(size) }
  for at in reverse 1..size { node = Node { mass: rise * F64(at), next: Box.of(node) } }
  node
}

// Whether the far end is reported, with one tolerance and under a plan.
pub fn reaches(depth: Int) -> Bool {
  (left, right) = (chain(depth, 1.0), chain(depth, 0.0))
  plan = Plan(Tolerance {}, [("**.mass", Tolerance {})])
  approx.compare(left, right, Tolerance {})?.path().size == depth
    and approx.compare_under(left, right, plan)?.path().size == depth
}
