#!/bin/sh
# Runs the built program, $PROGRAM, with nowhere to put its report. It must never exit with 0.
set -eu

expect_equal() {
  [ "$1" = "$2" ] || { echo "expected '$2', but got '$1'"; exit 1; }
}

[ -c /dev/full ] || { echo "this machine has no /dev/full" > "$SKIP_FILE"; exit 0; }

printf 'volume: 100 L\nstart: NO3 0 mg/L\n' > tank

# A short report is lost when it's flushed at the end, and a long one while it's being added.
for count in 1 50000; do
  awk -v count=$count 'BEGIN { while (count--) print "2027-01-04 09:00 top-up" }' > log
  code=0
  "$PROGRAM" tank log > /dev/full 2> err || code=$?
  expect_equal "$code" 3
  expect_equal "$(cat err)" 'aquadose: the report is incomplete: "standard output": the disk is full'
done

# A reader that stops early ends the program quietly, as it would any other command.
{ "$PROGRAM" tank log 2> err && echo 0 > code || echo $? > code; } | head -n 1 > /dev/null
expect_equal "$(cat code)" 141
expect_equal "$(cat err)" ""
