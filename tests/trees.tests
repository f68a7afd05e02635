// Compares generated trees with a slow model, which lists every discrepancy and then sorts them.
// The model is written from the rules alone, and calls nothing in the package.
import approx { Comparable, Pairs, Tolerance, compare, is_close }
import ./counting { floats_between }

type Tree = leaf(F64) | row(List<Tree>) | fork(List<Tree>, F64?)

Tree is Comparable {
  fn pair_parts(self, other: Tree, edit pairs: Pairs) {
    match (self, other) {
      (:leaf(left), :leaf(right)) => pairs.part("leaf", left, right)
      (:row(left), :row(right)) => pairs.part("row", left, right)
      (:fork(left, left_weight), :fork(right, right_weight)) => {
        pairs.part("branches", left, right)
        pairs.part("weight", left_weight, right_weight)
      }
      else => pairs.mismatch("one case", "another")
    }
  }
}

// Two trees that are generated together, since two that were generated apart would seldom have the
// same shape.
type Twins =
  | leaves(Sample, Sample)
  | rows(List<Twins>)
  | forks(List<Twins>, Sample?, Sample?)
  | uneven_rows(List<Twins>)
  | different_cases

// With few values, many pairs pass and many failures tie.
table Sample    | number: F64 {
  zero          | 0.0
  negative_zero | -0.0
  one           | 1.0
  just_over_one | 1.0 + 3.0 * F64.epsilon()
  over_one      | 1.25
  negative      | -1.0
  hundred       | 100.0
  over_hundred  | 101.0
  infinite      | F64.infinity()
  undefined     | F64.nan()
}

table Limit | margin: F64 {
  unused    | 0.0
  tight     | 0.01
  loose     | 0.25
  looser    | 1.0
}

// The larger ones are on a par with the Limits, so that any measure may be the one that decides.
table UlpsLimit | count: u64 {
  unused        | 0
  one           | 1
  few           | 3
  tight         | 1 << 45
  loose         | 1 << 50
  looser        | 1 << 62
}

data Limits { absolute: Limit, relative: Limit, ulps: UlpsLimit, nan_matches_nan: Bool = false }

fn Limits.tolerance(self) -> Tolerance {
  Tolerance {
    absolute: @absolute.margin,
    relative: @relative.margin,
    ulps: @ulps.count,
    nan_matches_nan: @nan_matches_nan,
  }
}

fn grow(twins: Twins) -> (Tree, Tree) {
  match twins {
    :leaves(left, right) => (:leaf(left.number), :leaf(right.number))
    :rows(inner) => {
      (left, right) = grow_all(inner)
      (:row(left), :row(right))
    }
    :forks(inner, left_weight, right_weight) => {
      (left, right) = grow_all(inner)
      (:fork(left, left_weight?.number), :fork(right, right_weight?.number))
    }
    :uneven_rows(inner) => {
      (left, right) = grow_all(inner)
      (:row(left), :row(right + [Tree.leaf(0.0)]))
    }
    :different_cases => (:leaf(0.0), :row([]))
  }
}

fn grow_all(twins: [Twins]) -> (List<Tree>, List<Tree>) {
  grown = twins.map(one => grow(one))
  (grown.map(both => both.0), grown.map(both => both.1))
}

// The lowest rank is the worst.
data Fault { location: Text, rank: (Int, F64, F64) }

fn wrong_shape(location: Str) -> List<Fault> { [Fault { location, rank: (0, 0.0, 0.0) }] }

fn number_faults(left: F64, right: F64, location: Str, tolerance: Tolerance) -> List<Fault> {
  if left == right or (left.is_nan() and right.is_nan() and tolerance.nan_matches_nan) { return [] }
  if not (left + right).is_finite() { return [Fault { location, rank: (1, 0.0, 0.0) }] }

  absolute = (left - right).abs()
  relative = absolute / max(left.abs(), right.abs())
  ulps = floats_between(left, right, :f64)
  if absolute <= tolerance.absolute or relative <= tolerance.relative or ulps <= tolerance.ulps {
    return []
  }

  by_margins = min(absolute / tolerance.absolute, relative / tolerance.relative)
  excess = min(by_margins, F64(ulps) / F64(tolerance.ulps))
  [Fault { location, rank: (2, -excess, -absolute) }]
}

fn list_faults(twins: [Twins], location: Str, tolerance: Tolerance) -> List<Fault> {
  var all = List<Fault>()
  for index, one in twins { all.append(faults(one, "{location}[{index}]", tolerance)) }
  all
}

fn faults(twins: Twins, at: Str, tolerance: Tolerance) -> List<Fault> {
  match twins {
    :leaves(left, right) => number_faults(left.number, right.number, "{at}.leaf", tolerance)
    :rows(inner) => list_faults(inner, "{at}.row", tolerance)
    :forks(inner, left, right) => {
      weight_faults: List<Fault> = match (left, right) {
        (some(a), some(b)) => number_faults(a.number, b.number, "{at}.weight", tolerance)
        (none, none) => []
        else => wrong_shape("{at}.weight")
      }

      list_faults(inner, "{at}.branches", tolerance) + weight_faults
    }
    :uneven_rows(_) => wrong_shape("{at}.row")
    :different_cases => wrong_shape(at)
  }
}

test "the report is the model's worst fault, from either side" (
  twins: List<Twins>,
  limits: Limits,
) {
  tolerance = limits.tolerance()
  (left, right) = grow_all(twins)
  ranked = list_faults(twins, "", tolerance).sorted_by(fault => fault.rank)

  expect is_close(left, right, tolerance) == ranked.is_empty()
  expect compare(left, right, tolerance)?.location() == ranked.first()?.location
  expect compare(right, left, tolerance)?.location() == ranked.first()?.location
}

fn expect_the_models_ranking(samples: [(Sample, Sample)], tolerance: Tolerance) {
  twins = samples
    .filter(((left, right)) => left.number.is_finite() and right.number.is_finite())
    .map(((left, right)) => Twins.leaves(left, right))

  (left, right) = grow_all(twins)
  ranked = list_faults(twins, "", tolerance).sorted_by(fault => fault.rank)
  expect compare(left, right, tolerance)?.location() == ranked.first()?.location
}

// A long list of twins nearly always has a wrong shape or a NaN, which would hide this ranking.
test "finite pairs are ranked as the model ranks them" (
  samples: List<(Sample, Sample)>,
  limits: Limits,
) {
  expect_the_models_ranking(samples, limits.tolerance())
}

// In a longer list, the widest gap hides the order of all the others.
test "any two finite pairs are ranked as the model ranks them, under every mix of limits" {
  limits = Limits {
    absolute: each(Limit.all),
    relative: each(Limit.all),
    ulps: each(UlpsLimit.all),
  }

  pairs = Sample.all.flat_map(left => Sample.all[..Int(left)].map(right => (left, right)))
  for first in pairs {
    for second in pairs {
      expect_the_models_ranking([first, second], limits.tolerance())
    }
  }
}
