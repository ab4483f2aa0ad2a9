#!/bin/sh
# Gives --out the streams, pipes, devices and links that the simulated machine doesn't have.
set -e
cp "$(dirname "$0")"/../example/*.csv .

# Takes the exit code that's expected, and the name for --out.
run() {
  code=0
  "$PROGRAM" --catalog catalog.csv --order order.csv --packing-list packing-list.csv \
    --out "$2" scans.csv || code=$?
  test "$code" = "$1"
}

run 1 list > report
echo "earlier lines" > earlier

# A stream is added to, even if it goes to a file that isn't a corrected list.
ln -s /dev/stdout to-stdout
for name in /dev/stdout /dev/fd/1 to-stdout; do
  cp earlier log
  run 1 "$name" >> log
  cat earlier list report | cmp - log
done

cp earlier log
run 1 /dev/stderr 2>> log > /dev/null
cat earlier list | cmp - log

run 1 /dev/stdout | cat > log
cat list report | cmp - log

run 1 /dev/null > log
cmp report log

mkfifo pipe
timeout 60 cat pipe > log &
run 1 pipe > /dev/null
wait
cmp list log

# A file is kept under any name, even if standard output goes there too.
ln -s log to-log
for name in log to-log; do
  cp earlier log
  run 2 "$name" >> log 2> message
  cmp earlier log
  grep -q "^whole-furniture: $name: " message
done
