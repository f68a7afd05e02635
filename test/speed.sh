#!/bin/sh
# Runs comparisons that should each take a second or so in a built program, and would take
# minutes if they did needless work for every item.
set -eu
mkdir -p tmp
stet build tests/speed/main.stet -o tmp/speed
status=0
for name in shared_mesh each_index each_record by_index by_any_index from_anywhere; do
  timeout 10 tmp/speed $name || { echo "$name failed, or took over 10 seconds"; status=1; }
done
exit $status
