#!/bin/sh
# Checks that adding and removing routines doesn't make a machine grow. As in freeing.sh, each run
# is in a child of this small shell, so that it starts with a low peak.
set -e
stet build bench/growth.stet -o tmp/growth
for run in "empty" "full 16" "full 1"; do
  tmp/growth $run &
  wait $!
done
