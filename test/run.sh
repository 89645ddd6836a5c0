#!/bin/sh
# Runs the built program, $PROGRAM, on the README's examples.
set -eu
examples=$(dirname "$0")/../examples

code=0
"$PROGRAM" "$examples/storm.json" --logs "$examples/logs" --out got > report || code=$?
test "$code" = 1
grep -qF 'flare.log missed its deadline of 3000s' report
grep -qF 'late: flare.log[6]' report
grep -qF 'counts pass 3 (troll) as lost' report
grep -qF 'archived: 37 portions' report
cmp "$examples/logs/plasma.csv" got/complete/plasma.csv

code=0
"$PROGRAM" "$examples/campaign.json" --summary > report || code=$?
test "$code" = 1
grep -qF '600 bytes for priority 2, ordered at 1000s: in force from 2000s' report
grep -qE '^ +2 +9 +9 +0 +0 +0 +0 +600$' report
grep -qE '^ +0 +16 +11 +0 +0 +5 +0 +700$' report

# A report that can't be written isn't passed off as a finished run.
if [ -w /dev/full ]; then
  code=0
  "$PROGRAM" "$examples/storm.json" --logs "$examples/logs" > /dev/full 2> errors || code=$?
  test "$code" = 3
  grep -qF 'the output is incomplete' errors
fi
