#!/bin/sh
# Takes a million tasks through a patch of 256 MB of code, and then moves and removes a million
# routines. The benchmark panics at a wrong answer.
set -e
stet build bench/main.stet -o tmp/bench
tmp/bench
