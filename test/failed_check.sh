#!/bin/sh
# Only a failed test shows how Stet prints a Discrepancy there, so this runs one.
set -eu
mkdir -p tmp
cat > tmp/failed_check.stet <<'END'
import approx { Tolerance }

test "row 0, column 1 is wrong" {
  approx.check([[0.0, 0.0], [0.0, 0.0]], [[0.0, 1.0], [0.0, 0.0]], Tolerance {})
}
END

printed=$(stet test tmp/failed_check.stet --only column 2>&1) && { echo "the test passed"; exit 1; }
case $printed in
  *"item(0), item(1)"*) ;;
  *) echo "expected the path item(0), item(1) in: $printed"; exit 1 ;;
esac
