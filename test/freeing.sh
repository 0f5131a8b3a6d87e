#!/bin/sh
# Checks that finished updates give their memory back. On Linux a program starts with the peak
# memory of the process that it replaces, so it's run in a child of this small shell.
set -e
stet build tests/peak/freeing.stet -o tmp/freeing
tmp/freeing &
wait $!
