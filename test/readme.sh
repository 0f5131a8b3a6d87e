#!/bin/sh
# Runs README.md's examples, since callers copy them.
set -e
rm -rf tmp/readme
mkdir -p tmp/readme
awk '
  /^```$/ { file = "" }
  file { sub("plant/livepatch", "livepatch"); print > file }
  /^```stet$/ { file = "tmp/readme/example_" ++count ".stet" }
' README.md

for example in tmp/readme/*.stet; do
  # A line that prints ends in a comment, which has what it prints.
  sed -n 's|.*Console\.print(.*  // ||p' "$example" > tmp/readme/promised
  stet run "$example" > tmp/readme/printed
  diff tmp/readme/promised tmp/readme/printed

  # An interrupt interrupts something, so a stack that starts with its marker isn't whole.
  if grep -i 'checkpoint(.*\[0xffff' "$example"; then
    echo "That stack leaves out the frames that were interrupted."
    exit 1
  fi
done

marking=$(grep -l mark_firmware tmp/readme/*.stet)
if ! stet run "$marking" | grep -q "arm is inside weld"; then
  echo "The example of marking doesn't hold an arm that was interrupted in weld."
  exit 1
fi
