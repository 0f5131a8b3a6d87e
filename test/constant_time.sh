#!/bin/sh
# Fails if a checkpoint does more work on a large machine than on a small one. `stet eval --cost`
# counts work and doesn't time it, so a busy computer makes no difference. The first switch and the
# last are counted alone, since an average would hide one that's slow.
set -e
small=100
large=4000

# Prints the work of a call. It fails unless that ran to its end.
work_of() {
  report=$(stet eval tests/constant_time.tests --cost "$1")
  case $report in
    *") => ok"*) echo "$report" | sed -n 's/.*cost: \([0-9]*\) units of work.*/\1/p' | grep . ;;
    *) echo "$report" >&2; return 1 ;;
  esac
}

# Prints the work of an update up to the end of a phase.
work_until() { work_of "run_until(:$1, $2, $3)"; }

# Prints how many checkpoints a phase has, on a machine of some size.
checkpoints_in() {
  case $1 in
    switch_first | hold_first | switch_held | switch_last) echo 1 ;;
    hold_rest) echo $(($2 - 2)) ;;
    switch_middle) echo $(($2 - 3)) ;;
    *) echo "$2" ;;
  esac
}

for update in ":trial, :in_place" ":confirmed, :in_place" ":rolling_back, :in_place" \
    ":trial, :relocating" ":rolling_back, :relocating" \
    ":trial, :under_firmware" ":rolling_back, :under_firmware"; do
  small_before=$(work_until prepare "$update" $small)
  large_before=$(work_until prepare "$update" $large)
  for phase in switch_first hold_first hold_rest switch_held switch_middle switch_last settle_all; do
    small_after=$(work_until $phase "$update" $small)
    large_after=$(work_until $phase "$update" $large)
    small_each=$(((small_after - small_before) / $(checkpoints_in $phase $small)))
    large_each=$(((large_after - large_before) / $(checkpoints_in $phase $large)))
    echo "$update, $phase: $small_each units each at size $small, and $large_each at size $large"
    if [ $large_each -le 0 ]; then echo "No work was counted."; exit 1; fi
    if [ $large_each -gt $small_each ]; then echo "That isn't constant time."; exit 1; fi
    small_before=$small_after
    large_before=$large_after
  done
done

# Prints the work of the checkpoint that a function makes if its last argument is true, given the
# function and its other arguments.
work_of_report() {
  without=$(work_of "$1($2, false)")
  with=$(work_of "$1($2, true)")
  echo $((with - without))
}

# A binary search of 4,096 routines takes twice as long as one of 64.
plain=$(work_of_report switch_in_crowd "64, 30")
crowded=$(work_of_report switch_in_crowd "4096, 30")
deep=$(work_of_report switch_in_crowd "64, 3000")
echo "a switch: $plain units, $crowded with 64 times the routines, $deep with 100 times the frames"
if [ $plain -le 0 ]; then echo "No work was counted."; exit 1; fi
if [ $crowded -gt $((2 * plain)) ]; then echo "A full page is searched too slowly."; exit 1; fi
if [ $deep -gt $((100 * plain)) ]; then echo "A frame costs more in a deeper stack."; exit 1; fi

# Fails unless a function's checkpoint does the same work with two sets of arguments.
compare() {
  few=$(work_of_report $1 "$2")
  many=$(work_of_report $1 "$3")
  echo "$1: $few units for ($2), and $many for ($3)"
  if [ $few -le 0 ]; then echo "No work was counted."; exit 1; fi
  if [ $many -ne $few ]; then echo "That isn't constant time."; exit 1; fi
}

for stage in trial rolling_back; do
  for place in in_main beside_main between_new_rooms in_new_room between_old_rooms in_data \
      unmapped outside; do
    compare report_from ":$place, :$stage, 2" ":$place, :$stage, $large"
  done
done

compare switch_beside_main 100 1_000_000
