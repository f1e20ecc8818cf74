#!/bin/sh
# Runs the built program, $PROGRAM, on both examples.
set -eu

examples=$(dirname "$0")/../premium/examples
for example in "$examples" "$examples/records"; do
  "$PROGRAM" "$example/manual.json" "$example/household.json" > worksheet.txt
  diff "$example/worksheet.txt" worksheet.txt
done
