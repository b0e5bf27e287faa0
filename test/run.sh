#!/bin/sh
# Tests the output and exit codes of the built program, $PROGRAM. It runs in an empty folder.
set -eu

"$PROGRAM" --scale 1..1 --slack 0..10ms -o map.ppm --target 150 4ms,10ms,25ms > out
grep -q '^4ms,10ms,25ms  *1  *100ms  *320/s  *4ms  *150/s$' out

code=0
"$PROGRAM" --scale 1..1 --slack 0..10ms -o map.ppm --target 150 4.5ns 2> err || code=$?
test "$code" = 2
grep -q 'whole nanoseconds' err

# A device can't be tried ahead of the work, and still gets the picture.
"$PROGRAM" --scale 1..1 --slack 0..10ms -o /dev/stdout --target 150 4ms,10ms,25ms | cat > both
cat map.ppm out | cmp both -

# The largest picture.
"$PROGRAM" --scale 0.5..2 --slack 0..10ms --target 150 --width 4096 --height 4096 -o big.ppm 4ms,6ms
test "$(wc -c < big.ppm)" -gt $((4096 * 4096 * 3))

# The longest horizon and the most slack.
longest=1000000000s
"$PROGRAM" --scale 1..1 --slack "0..$longest" --cap $longest --target 0.000001 -o long.ppm \
  "$longest,500000000s" > out
grep -q " $longest  *0.000000002/s  *0  *0.000000002/s$" out

# A fast tick beside a slow watchdog, at the default size. It needs under a second of processor time.
(ulimit -t 20; "$PROGRAM" --scale 0.5..2 --slack 0..100us --target 5000 -o tick.ppm 100us,1ms,30s > out)
grep -q '^100us,1ms,30s  *1  *30s  *10000/s  *100us  *5000/s$' out

# Slacks of many periods, at the default size. Each gets ten seconds of processor time.
for set in 100us,1ms,30s 10us,30s 1ms,16.667ms; do
  (ulimit -t 10; "$PROGRAM" --scale 0.5..2 --slack 0..10ms --target 150 -o slack.ppm $set > out)
done
grep -q '^1ms,16.667ms  *1  *16.667s  *1059.939/s  *6ms  *144.997/s$' out

# The same watchdog with a limit, beside a timer with an offset. It has to take under ten
# seconds, so it gets less processor time than four cores have in that.
(ulimit -t 30; "$PROGRAM" --scale 0.5..2 --slack 0..10ms --target 150 -o limit.ppm \
  100us,1ms+250us,30s~1ms > out)
grep -q '^100us,1ms+250us,30s~1ms  *1  *30s  *11000/s  *6.6ms  *150/s$' out

# A limit that no slack in the map reaches. It needs about a second of processor time.
(ulimit -t 10; "$PROGRAM" --scale 0.5..2 --slack 0..10ms --target 150 -o loose.ppm \
  20us,1ms,30s~1s > out)
cmp out - <<END
target 150 wakeups/s, horizon cap 60s
set              scale  horizon  with no slack  least slack  with that slack
20us,1ms,30s~1s  0.5    15s      100000/s       6.66ms       149.925/s
20us,1ms,30s~1s  1      30s      50000/s        6.66ms       149.701/s
20us,1ms,30s~1s  2      60s      25000/s        6.64ms       149.701/s
END

# A 48 kHz timer beside a 1 ms tick, whose rounded periods share no simulations. It has to take well
# under a minute, so it gets less processor time than four cores have in that.
(ulimit -t 180; "$PROGRAM" --scale 0.5..2 --slack 0..10ms --target 150 -o audio.ppm \
  20.833us,1ms > out)
cmp out - <<END
target 150 wakeups/s, horizon cap 60s
set           scale  horizon  with no slack  least slack  with that slack
20.833us,1ms  0.5    5.2085s  97996.736/s    6.656463ms   150/s
20.833us,1ms  1      20.833s  49000.72/s     6.66656ms    149.536/s
20.833us,1ms  2      41.666s  24500.36/s     6.66656ms    149.123/s
END

# The longest period, offset and limit.
"$PROGRAM" --scale 1..1 --slack "0..$longest" --cap $longest --target 0.000001 -o long.ppm \
  "$longest+999999999.999999999s~$longest,500000000s~0" > out
grep -q " $longest  *0.000000003/s  *0  *0.000000003/s$" out

# An overall slack tries every thousandth in the range: first with many due times in each horizon,
# and then with a million scales. Each needs about a second of processor time.
small="--slack 0..10ms --width 2 --height 2 -o overall.ppm"
(ulimit -t 20; "$PROGRAM" $small --scale 0.5..2 --target 150 --overall 1ms,16.667ms \
  100us,1ms+250us,30s~1ms > out)
grep -q '^1ms,16.667ms  *0.5\.\.2  *-  *-  *6.666ms  *-$' out
grep -q '^100us,1ms+250us,30s~1ms  *0.5\.\.2  *-  *-  *6.6675ms  *-$' out
(ulimit -t 20; "$PROGRAM" $small --scale 0.001..1000 --target 150 --overall 4ms,6ms > out)
grep -q '^4ms,6ms  *0.001\.\.1000  *-  *-  *6.666ms  *-$' out

# Without the option no scale between is tried, even in the widest range.
(ulimit -t 5; "$PROGRAM" $small --scale 1..1000000000000000 --cap $longest --target 150 1us > out)
grep -q "^1us  *1000000000000000  *$longest " out

# A missing folder is reported before the work, which for this set would take many seconds.
code=0
(ulimit -t 2; "$PROGRAM" --scale 0.5..2 --slack 0..10ms --target 150 -o no/map.ppm \
  100us,1ms~100us,33.333ms > out 2> err) || code=$?
test "$code" = 1
test ! -s out
echo 'slack-map: "no/map.ppm": no such file or folder' | cmp err -
