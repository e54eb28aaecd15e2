#!/bin/sh
# Runs the built program on the example, which has to give the report that's kept beside it.
set -eu

example=$(dirname "$0")/../example
code=0
"$PROGRAM" --log "$example/log.csv" --tables "$example/tables.csv" --levels "$example/levels.csv" \
  --gauge "$example/gauge.csv" --side "$example/side.csv" > out || code=$?
diff "$example/report.txt" out
[ "$code" = 1 ]

"$PROGRAM" --help > out
grep -q usage out
