#!/bin/sh
# Compares very deep and very wide structures in a built program. Each case should take a second or
# so, and would take minutes if it did needless work for every item.
set -eu
mkdir -p tmp
stet build tests/speed/main.stet -o tmp/speed
status=0
for name in shared_mesh each_index each_record by_index by_any_index from_anywhere \
  deep_list long_patterns wide_list many_overrides; do
  timeout 10 tmp/speed $name || { echo "$name failed, or took over 10 seconds"; status=1; }
done
exit $status
