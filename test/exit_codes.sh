#!/bin/sh
# Runs the built program, $PROGRAM, on the example workbook, and checks exit codes 0 to 2.
# lost_output.py checks 3.
set -eu
cp "$(dirname "$0")/../examples/workbook.json" book.json

expect_exit() {
  expected=$1
  shift
  code=0
  "$@" > out 2> err || code=$?
  [ "$code" = "$expected" ] || { echo "$*: exit code $code, not $expected: $(cat err)"; exit 1; }
}

expect_exit 1 "$PROGRAM" book.json
grep -qF 'Correct drive: printed 28,110, should be 35,377' out
grep -qF 'Reload: move pallet 2 to 453 in and use hole 7' out
grep -qF '3 exercises, 2 printed answers to correct.' out

# Once those corrections are made, nothing is left to correct.
sed 's/28110, "gross_lb": 72600, "legal": true/35377, "legal": false/' book.json > corrected.json
expect_exit 0 "$PROGRAM" corrected.json

printf '\377' > binary
expect_exit 2 "$PROGRAM" binary
expect_exit 2 "$PROGRAM" /dev/null

expect_exit 0 "$PROGRAM" --help
expect_exit 0 "$PROGRAM" -h
