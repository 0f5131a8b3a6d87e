#!/bin/sh
# Fails if a checkpoint does more work on a large machine than on a small one. `stet eval --cost`
# counts work and doesn't time it, so a busy computer makes no difference. The first switch and the
# last are counted alone, since an average would hide one that's slow.
set -e
small=100
large=4000

# Prints the work of an update up to the end of a phase. It fails unless that ran to its end.
work_until() {
  report=$(stet eval tests/constant_time.tests --cost "run_until(:$1, :$2, $3)")
  case $report in
    *") => ok"*) echo "$report" | sed -n 's/.*cost: \([0-9]*\) units of work.*/\1/p' | grep . ;;
    *) echo "$report" >&2; return 1 ;;
  esac
}

# Prints how many checkpoints a phase has, on a machine of some size.
checkpoints_in() {
  case $1 in
    switch_first | switch_last) echo 1 ;;
    switch_middle) echo $(($2 - 2)) ;;
    *) echo "$2" ;;
  esac
}

for stage in trial confirmed rolling_back; do
  small_before=$(work_until prepare $stage $small)
  large_before=$(work_until prepare $stage $large)
  for phase in hold_all switch_first switch_middle switch_last settle_all; do
    small_after=$(work_until $phase $stage $small)
    large_after=$(work_until $phase $stage $large)
    small_each=$(((small_after - small_before) / $(checkpoints_in $phase $small)))
    large_each=$(((large_after - large_before) / $(checkpoints_in $phase $large)))
    echo "$stage, $phase: $small_each units each at size $small, and $large_each at size $large"
    if [ $large_each -le 0 ]; then echo "No work was counted."; exit 1; fi
    if [ $large_each -gt $small_each ]; then echo "That isn't constant time."; exit 1; fi
    small_before=$small_after
    large_before=$large_after
  done
done
