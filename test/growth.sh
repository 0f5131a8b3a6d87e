#!/bin/sh
# Checks that adding and removing routines doesn't make a machine grow, whichever pages they're on.
set -e
. test/cost.sh

# Visiting every page may take no more than visiting just one.
for kept in nothing one few many; do
  for exit in removed removed_one_by_one moved_away merged rolled_back; do
    first=$(heap_of tests/growth.tests "churn(:$kept, :$exit, 1)")
    all=$(heap_of tests/growth.tests "churn(:$kept, :$exit, pages)")
    echo "$kept kept, helpers $exit: $first bytes for one page, and $all for all"
    if [ $all -gt $first ]; then echo "The machine grew."; exit 1; fi
  done
done

# As in freeing.sh, each run is in a child of this small shell, so that it starts with a low peak.
stet build tests/peak/growth.stet -o tmp/growth
for run in "empty" "full 16" "full 1"; do
  tmp/growth $run &
  wait $!
done
