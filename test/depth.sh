#!/bin/sh
# Compares linked lists as deep as README.md's table allows, in each kind of build that it names,
# and checks that approx.stet gives the same figures.
set -eu
mkdir -p tmp
status=0

# Takes a command of stet's, and the depths for nodes that are held in a Box and in a list.
try_depths() {
  cat > tmp/depth.stet <<END
import /tests/support/chains

fn main() {
  if not chains.reaches($2, $3) { panic("a report was wrong") }
}

test "depth" { expect chains.reaches($2, $3) }
END

  case $1 in
    "stet build"*) $1 tmp/depth.stet -o tmp/depth && tmp/depth ;;
    "stet test"*) $1 tmp/depth.stet --only '"depth"' ;;
    *) $1 tmp/depth.stet ;;
  esac > tmp/depth.log 2>&1 || { echo "$1 fails at $2 or $3:"; tail tmp/depth.log; status=1; }
}

for build in "build" "build --dev" "build --debug" "run" \
  "test" "test --optimized" "test --js" "test --wasm"; do
  command="stet $build"
  figures=$(grep "^|.*\`$command\`" README.md | cut -d '|' -f 3,4 | tr -d '|')
  if [ -z "$figures" ]; then
    echo "README.md gives no depth for $command"
    status=1
    continue
  fi

  set -- $figures
  if ! grep -q "^// - $1 and $2 .*\`$command\`" approx.stet; then
    echo "approx.stet doesn't give $1 and $2 for $command"
    status=1
  fi

  try_depths "$command" $(echo "$1 $2" | tr -d ,)
done

exit $status
