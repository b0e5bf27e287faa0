# Slack Phase Map

This command is for kernel and firmware developers who batch timers to save wakeups. *Slack* is how long a timer may be delayed after it's due. With more slack, one wakeup can serve several timers, so the processor wakes less often.

You give it some sets of periodic timers, and a target in wakeups per second. It prints the least slack that *reaches* the target, which means that it brings the rate down to the target or below. It also draws a map of the rate as the slack and the *scale* vary. The scale multiplies every period, so at scale 2 the timers are due half as often.

## Running it
These commands build the program and compare two sets, at scales from 0.5 to 2 and slacks up to 10ms:

    stet build -o tmp/slack-map
    tmp/slack-map --scale 0.5..2 --slack 0..10ms --target 150 -o map.ppm 4ms,10ms,25ms 5ms,8ms,33ms,41ms

That saves map.ppm, with a panel for each of the two sets, and prints:

    target 150 wakeups/s, horizon cap 60s
    set                scale  horizon  with no slack  least slack   with that slack
    4ms,10ms,25ms      0.5    50ms     640/s          6ms           133.333/s
    4ms,10ms,25ms      1      100ms    320/s          4ms           150/s
    4ms,10ms,25ms      2      200ms    160/s          2ms           150/s
    5ms,8ms,33ms,41ms  0.5    27.06s   675.536/s      5.5ms         150/s
    5ms,8ms,33ms,41ms  1      54.12s   337.768/s      5ms           125.259/s
    5ms,8ms,33ms,41ms  2      108.24s  -              over the cap  -

The sets are alternatives, and never run together. The second row says that timers of 4, 10 and 25ms wake 320 times a second with no slack, and that 4ms of slack brings that down to 150. The least slack is exact to the nanosecond, and may lie outside the range that the map shows.

A set's *horizon* is the time after which its due times repeat, which is the least common multiple of its periods. A long horizon is slow to simulate, so if it exceeds the *cap*, its row says `over the cap` and its column of the map is hatched.

Rates are rounded to three decimals, or to four significant digits if they're below 1. If that would put one on the wrong side of the target, it gets the fewest more decimals that don't, with a half going up. So with `--target 333.333`, a 3ms timer's rate is `333.3333/s`.

The example's four options are required, and these are optional:

| Option | Meaning |
|-|-|
| `--overall` | Adds a row for each set, with the least slack that's enough for the whole range of scales. |
| `--levels 50,100,200` | The contours, in wakeups per second. By default, round ones are chosen to suit the picture. |
| `--cap 60s` | The longest horizon to simulate. Columns with a longer one are hatched. |
| `--width 600`, `--height 400` | How many scales and slacks to simulate, from 2 to 4096. Each pair is one pixel. |

Times are in `s`, `ms`, `us` or `ns`, and a bare number is in nanoseconds. Each must be a whole number of nanoseconds, up to 10^18.

## Reading the map
The picture is a PPM file, with scale across and slack up. Brighter means more wakeups. Dark lines are contours, and the cyan line is where the target is just reached. A title that doesn't fit begins with its set's place on the command line, as in `set 2: 2ms,4ms,5ms,..`.

Scales are whole thousandths, and scaled periods are rounded to the nearest nanosecond. Periods of whole microseconds never need rounding. With others, the horizon can jump from one column to the next, which shows as hatched stripes. To be rid of them, give whole microseconds, such as `122us,976us` for `122.07us,976.56us`.

## Offsets and limits
A timer is `PERIOD`, `PERIOD+OFFSET`, `PERIOD~LIMIT` or `PERIOD+OFFSET~LIMIT`, as in `4ms,10ms~1ms,25ms+3ms~0`.

- The *offset* is when it's first due. That's 0 by default, and must be below the period. The scale multiplies it.
- The *limit* is the most that it may be delayed, whatever the slack. It's never scaled. A timer with no limit takes all the slack.

Without limits, enough slack reaches any target. With them, a target can be out of reach. The row then gives the lowest rate that any slack gives. With the first example's options, `4ms,10ms~1ms,25ms` prints:

    set                scale  horizon  with no slack  least slack   with that slack
    4ms,10ms~1ms,25ms  0.5    50ms     640/s          out of reach  at best 200/s
    4ms,10ms~1ms,25ms  1      100ms    320/s          6ms           150/s
    4ms,10ms~1ms,25ms  2      200ms    160/s          2ms           150/s

## One slack for the whole range
A system has one slack setting, however its periods are scaled. With `--overall`, each set gets one more row, with the least slack that reaches the target at every scale in the range. That's every whole thousandth, whatever the picture's width, so it can be more than any other row says. With `--scale 1..1.2 --target 100 --overall`, scale 1.199 needs the most:

    set        scale   horizon  with no slack  least slack  with that slack
    10ms,25ms  1       50ms     120/s          5ms          100/s
    10ms,25ms  1.2     60ms     100/s          0            100/s
    10ms,25ms  1..1.2  -        -              5.995ms      -

If another of the set's rows says `out of reach`, so does this one. Failing that, if one says `over the cap`, so does this one, and the scales between aren't tried, so the target may also be out of reach. Failing both, the scales between the rows are treated in the same way, and the row names the highest scale that its verdict is true of, with that scale's horizon. Rounding can take one of them over the cap, if a period isn't whole microseconds. With `--scale 1..2 --target 100 --overall`:

    set                      scale  horizon             with no slack  least slack   with that slack
    16.666667ms,33.333334ms  1      33.333334ms         60/s           0             60/s
    16.666667ms,33.333334ms  2      66.666668ms         30/s           0             30/s
    16.666667ms,33.333334ms  1..2   2220000.633294445s  -              over the cap  at scale 1.999

## What can mislead
- A bare number is in nanoseconds. So `--slack 1..10ms` starts at 1ns, and `--levels 50 100 200` gives one level and adds the two sets `100ns` and `200ns`.
- The column at a tick is the nearest one. So the column at "1" may be scale 1.001, and may be hatched though the table's row for scale 1 is within the cap.
- A small panel's axis may show only one number.
- With `-o /dev/stdout`, the table follows the picture's bytes.

## Speed
Sets of whole microseconds with no offsets or limits usually take under a second, because most of their pixels share a simulation. Other sets are slower if their horizons have many due times, and some take minutes, such as rounded periods of similar length, or nanoseconds beside seconds. A smaller picture or a lower `--cap` helps. These times are for four cores, with the first example's options:

| Set | What slows it | Seconds |
|-|-|-:|
| `1ms,16.667ms` | Nothing | 0.2 |
| `1ms,16.667ms+1ns` | An offset that's finer than the periods | 1.3 |
| `1ms,16.667ms` with `--slack 0..1s` | Slacks of many periods | 3 |
| `100us,1ms~100us,33.333ms` | A limit below the map's top slack | 7 |
| `20.833us,1ms` | A period that has to be rounded | 13 |
| `22.676us,1ms,1ms+300us` | A rounded period beside two other timers | 40 |

`--overall` tries every scale, and gets through several million a second at best. It adds under a second for the table's first set.

## How a rate is found
Each rate comes from an exact simulation. Each timer is due at its offset and every period after that, and never stops. A due time's *deadline* is that time plus the slack, or plus its timer's limit if that's smaller. A wakeup comes at the earliest deadline of anything not yet served, and serves everything that's due by then. Sooner or later the wakeups repeat, after a whole number of horizons, and the rate is the wakeups in one repeat divided by its length. For `4ms,6ms` with 6ms of slack, they come at 6, 14 and 22ms and repeat every 24ms, which is 125/s.

## What's proved
`stet prove` checks these for every input. A rate here is the long-run rate of timers that start at their offsets and never stop. A slack is any from 0 to 10^18 ns, and a scale is any whole thousandth.

For any periods, offsets, limits and slack:
- No timer ever fires early, or later than the slack or its own limit allows.
- Each wakeup is at the earliest deadline of anything not yet served.
- No other schedule that's on time wakes less often, and more slack never raises the rate.
- The rate is exact: once the wakeups settle, every repeat has the number that was counted, forever.
- With zero slack, there's one wakeup for each distinct due time.
- Skipping from event to event, and over runs of evenly spaced wakeups, gives the same count as stepping through every nanosecond.
- Two sets have the same rate if they have the same due times, and the same tightest limit at each.
- With no offsets and a slack below the shortest period, every horizon has the same number of wakeups, so only one is simulated.
- The horizon is the periods' least common multiple.
- Nothing overflows in finding the horizon, counting the wakeups or looking for their repeat.

For scaling:
- Each scaled period and offset is the nearest nanosecond, and an offset that then equals its period is 0. Limits don't change.
- A scale is refused if it takes a period outside 1 to 10^18 ns.

For the table:
- Each set has a row for both ends of the scale's range, and for scale 1 if that's in the range. No other scale has its own row.
- A row says "over the cap" exactly when its horizon exceeds the cap. Otherwise it says "out of reach" exactly when no slack reaches the target.
- If it says neither, its slack reaches the target, and no smaller slack does.
- Its rates come from the exact counts with no slack and with that slack. "At best" is the lowest rate that any slack gives.
- The table is printed only once the picture has been saved.

For `--overall`:
- Each set gets one more row, after its others. Without the option there's no such row, and the range isn't searched.
- The row says "out of reach" if another of the set's rows does, and failing that "over the cap" if one does. If none says either, the same rule is applied to every scale in the range.
- If a refusal comes from those scales, the row names the highest one that it's true of. That scale's own row would have the same verdict and the same horizon. Every other overall row has dashes there.
- Otherwise its slack reaches the target at every scale in the range, and no smaller slack does. So it's never less than the slack in another of the set's rows.

For each panel:
- The columns' scales and the rows' slacks are evenly spaced, to the nearest thousandth and nanosecond.
- A column is hatched exactly when its horizon exceeds the cap.
- Every other pixel has the rate for its own scale and slack, even if it shares a simulation with others.
- A rate is in the band between the levels on either side of it, or in the band below a level that it equals. Sorting the levels loses none.
- A pixel is on a level's contour exactly when its rate is at or below that level and a neighbor's is above it. The target's line follows the same rule, and covers any contour. A pixel on neither gets its own rate's color.
- Each pixel is painted in its own place, with scale across and slack up.

## What's only tested
The proofs say that an answer is right, and not that you get one. They also stop short of the table's text and the finished picture. `stet test --scripts`, which needs python3, tests the rest:

- The command line is read correctly, including each timer's offset and limit, and its options are passed on to the picture. The tests in src/command run the whole command.
- A repeat is always found. Small sets are compared with a model that runs the timers on, and knows nothing of horizons.
- Each printed rate per second follows from its count, and has no decimal that could be spared.
- Each number is written correctly, including the horizon in a row that's over the cap, and the rows are laid out correctly. Generated tables are compared with trying each slack in turn.
- `--overall` only adds rows, and widens columns to fit them. It leaves the picture and the exit code as they are.
- The PPM file has each panel in its place with nothing drawn over it, and the right colors, automatic levels and range of rates. test/picture.py matches each pixel of a saved picture with its place in the legend strip, by the levels written there and a separate model's rates.
- The titles, ticks and labels are right. test/labels.py reads all the text in a saved picture, and checks what each label says and where it stands.
- The picture is saved whole or not at all, under simulated crashes, power cuts and disk failures.
- A missing folder, or a scale that's out of range, is refused before any work. test/refusals.py checks that.
- An answer comes in good time. test/speed.py limits the time for plain sets of whole microseconds, for the same with limits at or above the top slack, for sample clocks beside a tick, for `100us,1ms+250us,30s~1ms`, and for `--overall` with a million scales.

Two rules are checked on every call. The drawing stays inside the picture, and uses only the font's characters. A printed rate is above the target exactly when the exact rate is, though the code that reads the number back for that check is only tested.
