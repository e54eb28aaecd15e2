#!/bin/sh
# Runs the built program on the example, which has to give the report that's kept beside it.
set -eu

example=$(dirname "$0")/../example
run_example() {
  "$PROGRAM" --log "$example/log.csv" --tables "$example/tables.csv" \
    --levels "$example/levels.csv" --gauge "$example/gauge.csv" --side "$example/side.csv"
}

code=0
run_example > out || code=$?
diff "$example/report.txt" out
[ "$code" = 1 ]

# A report that can't be written isn't taken for a verdict.
code=0
run_example > /dev/full 2> errors || code=$?
grep -q 'the report is incomplete' errors
[ "$code" = 3 ]

"$PROGRAM" --help > out
grep -q usage out
