// Compares generated trees with one tolerance, and expects the slow model's answers.
import approx { Tolerance, compare, is_close }
import ./generators { Limit, Limits, UlpsLimit }
import ./model
import ./tree { grow_all }
import ./twins { Sample, Twins }

test "the report is the model's worst fault, from either side" (
  twins: List<Twins>,
  limits: Limits,
) {
  tolerance = limits.tolerance()
  (left, right) = grow_all(twins)
  expected = model.worst_location(twins, tolerance)

  expect is_close(left, right, tolerance) == (expected is none)
  expect compare(left, right, tolerance)?.location() == expected
  expect compare(right, left, tolerance)?.location() == expected
}

fn expect_the_models_ranking(samples: [(Sample, Sample)], tolerance: Tolerance) {
  twins = samples
    .filter(((left, right)) => left.number.is_finite() and right.number.is_finite())
    .map(((left, right)) => Twins.leaves(left, right))

  (left, right) = grow_all(twins)
  expected = model.worst_location(twins, tolerance)
  expect compare(left, right, tolerance)?.location() == expected
}

// A long list of twins nearly always has a wrong shape or a NaN, which would hide this ranking.
test "finite pairs are ranked as the model ranks them" (
  samples: List<(Sample, Sample)>,
  limits: Limits,
) {
  expect_the_models_ranking(samples, limits.tolerance())
}

// In a longer list, the widest gap hides the order of all the others.
test "any two finite pairs are ranked as the model ranks them, under every mix of limits" {
  limits = Limits {
    absolute: each(Limit.all),
    relative: each(Limit.all),
    ulps: each(UlpsLimit.all),
  }

  pairs = Sample.all.flat_map(left => Sample.all[..Int(left)].map(right => (left, right)))
  for first in pairs {
    for second in pairs {
      expect_the_models_ranking([first, second], limits.tolerance())
    }
  }
}
