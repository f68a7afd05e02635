#!/bin/sh
# Compares some very deep structures, and some wide ones, in a built program.
# If the time under a plan grew with the square of a size, this would run for far too long.
set -eu
mkdir -p tmp
stet build tests/large/main.stet -o tmp/large
timeout 60 tmp/large
