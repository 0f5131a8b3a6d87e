#!/bin/sh
# Runs README.md's examples, since callers copy them.
set -e
rm -rf tmp/readme
mkdir -p tmp/readme
awk '
  /^```$/ { file = "" }
  file { sub("plant/livepatch", "livepatch"); print > file }
  /^```stet$/ { file = "tmp/readme/example_" ++count ".stet" }
' README.md

marking=$(grep -l mark_firmware tmp/readme/*.stet)
if ! stet run "$marking" | grep -q "arm is inside weld"; then
  echo "The example of marking doesn't hold an arm that was interrupted in weld."
  exit 1
fi
