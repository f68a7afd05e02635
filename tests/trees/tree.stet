// The package's side of each test: turns twins into trees and rules into a plan, and compares them.
import approx { Comparable, Pairs, Plan, Tolerance, tally_under }
import ./model { Answer, Rule, printed }
import ./twins { Name, Twins }

pub type Tree = leaf(F64) | row(List<Tree>) | fork(List<Tree>, F64?) | named(Name, Tree)

pub Tree is Comparable {
  fn pair_parts(self, other: Tree, edit pairs: Pairs) {
    match (self, other) {
      (:leaf(left), :leaf(right)) => pairs.part("leaf", left, right)
      (:row(left), :row(right)) => pairs.part("row", left, right)
      (:fork(left, left_weight), :fork(right, right_weight)) => {
        pairs.part("branches", left, right)
        pairs.part("weight", left_weight, right_weight)
      }
      (:named(name, left), :named(_, right)) => pairs.part(name.given, left, right)
      else => pairs.mismatch("one case", "another")
    }
  }
}

fn grow(twins: Twins) -> (Tree, Tree) {
  match twins {
    :leaves(left, right) => (:leaf(left.number), :leaf(right.number))
    :rows(inner) => {
      (left, right) = grow_all(inner)
      (:row(left), :row(right))
    }
    :forks(inner, left_weight, right_weight) => {
      (left, right) = grow_all(inner)
      (:fork(left, left_weight?.number), :fork(right, right_weight?.number))
    }
    :named(name, inner) => {
      (left, right) = grow(inner)
      (:named(name, left), :named(name, right))
    }
    :uneven_rows(inner) => {
      (left, right) = grow_all(inner)
      (:row(left), :row(right + [Tree.leaf(0.0)]))
    }
    :different_cases => (:leaf(0.0), :row([]))
  }
}

pub fn grow_all(twins: [Twins]) -> (List<Tree>, List<Tree>) {
  grown = twins.map(one => grow(one))
  (grown.map(both => both.0), grown.map(both => both.1))
}

pub fn plan_from(default: Tolerance, rules: [Rule]) -> Plan {
  Plan(default, rules.map(rule => (printed(rule.steps), rule.tolerance)))
}

// Returns the package's answer, and then its answer with the sides swapped.
pub fn answers_from_each_side(twins: [Twins], plan: Plan) -> List<Answer> {
  (left, right) = grow_all(twins)
  [tally_under(left, right, plan), tally_under(right, left, plan)].map(((worst, tally)) => {
    Answer { location: worst?.location(), pattern: worst?.pattern(), tally }
  })
}
