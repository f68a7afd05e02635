#!/bin/sh
# Compares linked lists as deep as the documentation allows, in each kind of build.
set -eu
mkdir -p tmp
status=0

# Takes a command of stet's, and a depth.
try_depth() {
  cat > tmp/depth.stet <<END
import /tests/large/chains

fn main() {
  if not chains.reaches($2) { panic("the report was wrong") }
}

test "depth" { expect chains.reaches($2) }
END

  case $1 in
    "stet build"*) $1 tmp/depth.stet -o tmp/depth && tmp/depth ;;
    "stet test"*) $1 tmp/depth.stet --only '"depth"' ;;
    *) $1 tmp/depth.stet ;;
  esac > tmp/depth.log 2>&1 || { echo "$1 fails at $2:"; head -n 3 tmp/depth.log; status=1; }
}

try_depth "stet build" 300000
try_depth "stet build --dev" 300000
try_depth "stet test --js" 50000
try_depth "stet test --wasm" 50000
exit $status
