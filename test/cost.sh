# What the scripts that count work and memory share. They source it, so it has no #! line.
# `stet eval --cost` counts and doesn't time, so a busy computer makes no difference.

# Runs a call in a file of tests, and prints the number that comes before some words in its cost. It
# fails unless the call ran to its end.
cost_of() {
  report=$(stet eval "$1" --cost "$2")
  case $report in
    *") => ok"*) echo "$report" | sed -n "s/.* \([0-9]*\) $3.*/\1/p" | grep . ;;
    *) echo "$report" >&2; return 1 ;;
  esac
}

# Each takes a file and a call. The heap is the most that was held, spare capacity included.
work_of() { cost_of "$1" "$2" "units of work"; }
heap_of() { cost_of "$1" "$2" "bytes of heap at most"; }
