#!/bin/sh
# Tests the output and exit codes of the built program, $PROGRAM. It runs in an empty folder.
set -eu

"$PROGRAM" --scale 1..1 --slack 0..10ms -o map.ppm --target 150 4ms,10ms,25ms > out
grep -q '^4ms,10ms,25ms  *1  *100ms  *320/s  *4ms  *150/s$' out

code=0
"$PROGRAM" --scale 1..1 --slack 0..10ms -o map.ppm --target 150 4.5ns 2> err || code=$?
test "$code" = 2
grep -q 'whole nanoseconds' err
