#!/bin/sh
# Tests the output and exit codes of the built program, $PROGRAM. It runs in an empty folder.
# Nothing here is timed. A check of speed goes in speed.py, and an early refusal in refusals.py.
set -eu

"$PROGRAM" --scale 1..1 --slack 0..10ms -o map.ppm --target 150 4ms,10ms,25ms > out
grep -q '^4ms,10ms,25ms  *1  *100ms  *320/s  *4ms  *150/s$' out

code=0
"$PROGRAM" --scale 1..1 --slack 0..10ms -o map.ppm --target 150 4.5ns 2> err || code=$?
test "$code" = 2
grep -q 'whole nanoseconds' err

# A device can't be tried ahead of the work, and still gets the picture.
"$PROGRAM" --scale 1..1 --slack 0..10ms -o /dev/stdout --target 150 4ms,10ms,25ms | cat > both
cat map.ppm out | cmp both -

# The largest picture.
"$PROGRAM" --scale 0.5..2 --slack 0..10ms --target 150 --width 4096 --height 4096 -o big.ppm 4ms,6ms
test "$(wc -c < big.ppm)" -gt $((4096 * 4096 * 3))

# The longest horizon and the most slack.
longest=1000000000s
"$PROGRAM" --scale 1..1 --slack "0..$longest" --cap $longest --target 0.000001 -o long.ppm \
  "$longest,500000000s" > out
grep -q " $longest  *0.000000002/s  *0  *0.000000002/s$" out

# The longest period, offset and limit.
"$PROGRAM" --scale 1..1 --slack "0..$longest" --cap $longest --target 0.000001 -o long.ppm \
  "$longest+999999999.999999999s~$longest,500000000s~0" > out
grep -q " $longest  *0.000000003/s  *0  *0.000000003/s$" out
