#!/bin/sh
# Runs the built program, $PROGRAM, on the example in README.md.
set -eu

examples=$(dirname "$0")/../premium/examples
"$PROGRAM" "$examples/manual.json" "$examples/household.json" > worksheet.txt
diff "$examples/worksheet.txt" worksheet.txt
