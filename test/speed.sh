#!/bin/sh
# Runs comparisons that should each take well under a second in a built program, and would take
# minutes if they did needless work for every item.
set -eu
mkdir -p tmp
stet build tests/speed/main.stet -o tmp/speed
for name in shared_mesh; do
  timeout 10 tmp/speed $name || { echo "$name failed, or took over 10 seconds"; exit 1; }
done
