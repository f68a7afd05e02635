#!/bin/sh
# A user's failed test has to show where the discrepancy lies, from the outside in. Stet prints the
# Discrepancy's fields there, and cuts a long one short, so this runs such tests to see.
set -eu
mkdir -p tmp

# Takes the body of a test that fails, and the steps that its output has to have.
expect_steps() {
  cat > tmp/failed_check.stet <<END
import approx { Comparable, Pairs, Tolerance }

data Run { log: Text = "", samples: List<F64> = [0.0, 0.0] }

Run is Comparable {
  fn pair_parts(self, other: Run, edit pairs: Pairs) {
    pairs.exact("log", @log, other.log)
    pairs.part("samples", @samples, other.samples)
  }
}

test "sample" { $1 }
END

  if printed=$(stet test tmp/failed_check.stet --only '"sample"' 2>&1); then
    echo "expected this to fail: $1"
    exit 1
  fi

  case $printed in
    *"$2"*) ;;
    *) echo "expected $2 in: $printed"; exit 1 ;;
  esac
}

matrices='[[0.0, 0.0], [0.0, 0.0]], [[0.0, 1.0], [0.0, 0.0]]'
expect_steps "approx.check($matrices, Tolerance {})" 'item(0), item(1)'
expect_steps "expect approx.compare($matrices, Tolerance {}) is none" 'item(0), item(1)'
expect_steps 'approx.check([Run {}], [Run { samples: [0.0, 1.0] }], Tolerance {})' \
  'item(0), part("samples"), item(1)'
expect_steps 'plan = approx.Plan(Tolerance {}, [("samples[*]", Tolerance {})])
  approx.check_under(Run {}, Run { samples: [0.0, 1.0] }, plan)' 'some("samples[*]")'

long='List.filled_by(2000, index => "step {index}").join(", ")'
expect_steps "approx.check([Run {}], [Run { log: $long }], Tolerance {})" 'item(0), part("log")'
