#!/bin/sh
# Runs the example in README.md, and compares the whole report.
set -e
here=$(pwd)
cd "$(dirname "$0")/../example"
code=0
"$PROGRAM" --catalog catalog.csv --order order.csv --packing-list packing-list.csv \
  --out "$here/corrected.csv" scans.csv > "$here/report.txt" || code=$?
test "$code" = 1
diff report.txt "$here/report.txt"
test "$(wc -l < "$here/corrected.csv")" -eq 16
