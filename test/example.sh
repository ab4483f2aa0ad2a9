#!/bin/sh
# Runs the example in README.md, and compares the whole report.
set -e
here=$(pwd)
cd "$(dirname "$0")/../example"
code=0
"$PROGRAM" --catalog catalog.csv --order order.csv --packing-list packing-list.csv \
  --out "$here/corrected.csv" scans.csv > "$here/report.txt" || code=$?
test "$code" = 1
diff report.txt "$here/report.txt"
test "$(wc -l < "$here/corrected.csv")" -eq 16

# README.md shows each of those files in full, and the start of the corrected list.
shows() {
  case "$(cat ../README.md)" in
    *"$(sed 's/^./    &/')"*) ;;
    *) echo "README.md doesn't show $1" >&2; exit 1 ;;
  esac
}

for name in catalog.csv order.csv packing-list.csv scans.csv report.txt; do
  shows "$name" < "$name"
done

# This drops the byte-order mark and the carriage returns.
tail -c +4 "$here/corrected.csv" | tr -d '\r' | head -6 | shows "the corrected list"
