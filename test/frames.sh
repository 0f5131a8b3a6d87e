#!/bin/sh
# Fails if reading a stack takes more work than it should, for its depth, the routines on its pages
# or the size of the patch.
set -e
. test/cost.sh

# Prints the work of the checkpoint that a function makes if its last argument is true, given the
# function and its other arguments.
work_of_report() {
  without=$(work_of tests/frames.tests "$1($2, false)")
  with=$(work_of tests/frames.tests "$1($2, true)")
  echo $((with - without))
}

# A binary search of 4,096 routines takes twice as long as one of 64.
plain=$(work_of_report switch_in_crowd "64, 30")
crowded=$(work_of_report switch_in_crowd "4096, 30")
deep=$(work_of_report switch_in_crowd "64, 3000")
echo "a switch: $plain units, $crowded with 64 times the routines, $deep with 100 times the frames"
if [ $plain -le 0 ]; then echo "No work was counted."; exit 1; fi
if [ $crowded -gt $((2 * plain)) ]; then echo "A full page is searched too slowly."; exit 1; fi
if [ $deep -gt $((100 * plain)) ]; then echo "A frame costs more in a deeper stack."; exit 1; fi

# Fails unless a function's checkpoint does the same work with two sets of arguments.
compare() {
  few=$(work_of_report $1 "$2")
  many=$(work_of_report $1 "$3")
  echo "$1: $few units for ($2), and $many for ($3)"
  if [ $few -le 0 ]; then echo "No work was counted."; exit 1; fi
  if [ $many -ne $few ]; then echo "That isn't constant time."; exit 1; fi
}

for stage in trial rolling_back; do
  for place in in_main beside_main between_new_rooms in_new_room between_old_rooms in_data \
      unmapped outside; do
    compare report_from ":$place, :$stage, 2" ":$place, :$stage, 4000"
  done
done

compare switch_beside_main 100 1_000_000
