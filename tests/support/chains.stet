// Linked lists, for the scripts that try the greatest depths.
import approx { Comparable, Pairs, Plan, Tolerance }

pub data Node { mass: F64, next: Box<Node>? = none }

pub Node is Comparable {
  fn pair_parts(self, other: Node, edit pairs: Pairs) {
    pairs.part("mass", @mass, other.mass)
    pairs.part("next", @next, other.next)
  }
}

// The masses rise toward the far end, so against zeros each node's is the worst so far.
pub fn chain(size: Int, rise: F64) -> Node {
  var node = Node { mass: rise * F64(size) }
  for at in reverse 1..size { node = Node { mass: rise * F64(at), next: Box.of(node) } }
  node
}

data Limb { mass: F64, next: List<Limb> = [] }

Limb is Comparable {
  fn pair_parts(self, other: Limb, edit pairs: Pairs) {
    pairs.part("mass", @mass, other.mass)
    pairs.part("next", @next, other.next)
  }
}

fn limbs(size: Int, rise: F64) -> Limb {
  var limb = Limb { mass: rise * F64(size) }
  for at in reverse 1..size { limb = Limb { mass: rise * F64(at), next: [limb] } }
  limb
}

// Whether the far end is reported, of that many nodes in Boxes and that many in lists.
pub fn reaches(in_boxes: Int, in_lists: Int) -> Bool {
  is_reported_at(in_boxes, chain(in_boxes, 1.0), chain(in_boxes, 0.0), "next.")
    and is_reported_at(in_lists, limbs(in_lists, 1.0), limbs(in_lists, 0.0), "next[0].")
}

// The first 500 nodes each have their own override, since looking those up takes stack too.
fn is_reported_at<T: Comparable>(depth: Int, left: T, right: T, link: Str) -> Bool {
  exact = Tolerance {}
  plan = Plan(exact, List.filled_by(500, at => ("{link.repeat(at)}mass", exact)))
  far_end = "{link.repeat(depth - 1)}mass"
  approx.compare(left, right, exact)?.location() == far_end
    and approx.compare_under(left, right, plan)?.location() == far_end
}
