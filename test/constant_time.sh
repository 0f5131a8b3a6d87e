#!/bin/sh
# Fails if a checkpoint does more work on a large machine than on a small one. The first switch and
# the last are counted alone, since an average would hide one that's slow.
set -e
. test/cost.sh
small=100
large=4000

# Prints the work of an update up to the end of a phase.
work_until() { work_of tests/constant_time.tests "run_until(:$1, $2, $3)"; }

# Prints how many checkpoints a phase has, on a machine of some size.
checkpoints_in() {
  case $1 in
    switch_first | hold_first | switch_held | switch_last) echo 1 ;;
    hold_rest) echo $(($2 - 2)) ;;
    switch_middle) echo $(($2 - 3)) ;;
    *) echo "$2" ;;
  esac
}

for update in ":trial, :in_place" ":confirmed, :in_place" ":rolling_back, :in_place" \
    ":trial, :relocating" ":rolling_back, :relocating" \
    ":trial, :under_firmware" ":rolling_back, :under_firmware"; do
  small_before=$(work_until prepare "$update" $small)
  large_before=$(work_until prepare "$update" $large)
  for phase in switch_first hold_first hold_rest switch_held switch_middle switch_last settle_all; do
    small_after=$(work_until $phase "$update" $small)
    large_after=$(work_until $phase "$update" $large)
    small_each=$(((small_after - small_before) / $(checkpoints_in $phase $small)))
    large_each=$(((large_after - large_before) / $(checkpoints_in $phase $large)))
    echo "$update, $phase: $small_each units each at size $small, and $large_each at size $large"
    if [ $large_each -le 0 ]; then echo "No work was counted."; exit 1; fi
    if [ $large_each -gt $small_each ]; then echo "That isn't constant time."; exit 1; fi
    small_before=$small_after
    large_before=$large_after
  done
done
