# Notes

## Open questions
None.

## Rules that must always hold
1. No timer fires before its due time, or later than the slack or its own limit allows, and no schedule that keeps to that wakes less often.
2. The simulator wakes at the earliest deadline of anything not yet served, and serves all that's due by then. A due time's deadline is that time plus the smaller of the slack and its timer's limit. This outranks SPEC.md where that speaks of the earliest pending timer.
3. With zero slack, the count equals the number of distinct due times in the horizon.
4. Skipping from event to event, or over a run of wakeups, gives the same count as stepping through every nanosecond.
5. The horizon is the least common multiple of the periods, and never overflows. A set is hatched exactly when its horizon exceeds the cap. Offsets and limits play no part in either.
6. The slack that's printed reaches the target rate in a system that keeps running, and no smaller slack does. A row says "out of reach" exactly when no slack reaches it.
7. Each pixel shows the rate for its own scale and slack, in the color that the legend gives that rate, unless a contour or the target's line runs through it.
8. Each label is true of where it stands: a title names its own panel's set and no other, an axis's tick is on the pixel nearest to its value, and a level is written where its band ends.
9. For a set without offsets, with a slack below the shortest period, the rate over one horizon is the rate over any number of them.
10. Sharing a simulation between pixels never changes a rate.
11. Every rate, printed or drawn, is exactly the long-run rate of timers that are due at their offsets and every period after that, forever. More slack never raises it. This outranks SPEC.md where that speaks of one horizon.
12. Two sets that have the same due times, each with the same tightest limit in both, have the same rate at every slack, wherever both are within the cap.
13. A set's overall slack reaches the target at every scale in the range, and no smaller slack does. That's every whole thousandth, whether or not it has a row or a column of the picture.
14. A set's overall slack is never less than the slack in any of its other rows.
15. `--overall` only adds rows, and widens columns to fit them. Without it, none of its work is done.
16. The scale that an overall row names, asked for alone, gets the same verdict and the same horizon.
17. A printed rate is above the target exactly when the exact rate is.

## Other rules
- Sets are alternatives, and never run together. Each has its own horizon and its own panel.
- A rate reaches the target if it's at or below it, and a rate that equals a level is in the band below that level. Both are decided without rounding.
- The least slack is exact to the nanosecond, and may lie outside the range that the picture shows.
- A row that's out of reach gives the lowest rate that any slack gives, as in `at best 250/s`. A target that equals that rate is reached.
- The least slack is printed for both ends of the scale's range, and for scale 1 if that lies between them.
- The overall row says "out of reach" if one of its set's other rows does, and failing that "over the cap" if one does. In that last case the scales between aren't tried, so as in any row that's over the cap, the target may also be out of reach.
- A horizon that equals the cap is simulated. Only the horizon is printed and compared with the cap. A repeat of the wakeups may be longer than the cap, or than 10^18 ns, and is still counted exactly.
- All the panels share one legend, in which every band is the same width. Its outer bands end at the lowest and highest rates in any panel, and within a band the shade follows the rate's logarithm.
- The panels are in the order that the sets were given, from left to right and then down.
- A title that's too long for its panel begins with its set's place on the command line, counted from 1, instead of the word "periods", as in `set 2: 2ms,4ms,5ms,..`. It ends in ".." if the set still doesn't fit. The number and its colon are never cut, so with 100 sets or more, the narrowest panels get a wider margin.
- Scaled periods are rounded to whole nanoseconds, as real timers' are, even if that breaks their ratios. When a scale, a slack or a scaled period is rounded, a half goes up.
- A timer is `PERIOD`, `PERIOD+OFFSET`, `PERIOD~LIMIT` or `PERIOD+OFFSET~LIMIT`, with no spaces inside it. An offset must be below its period. A limit is from 0 to 10^18 ns, and may exceed the period. Anything else is refused, with a message that shows the forms.
- The table and the titles spell a set as it was given, before scaling. They leave out an offset of 0, and keep every limit, even one of 0.
- The scale multiplies an offset, which is rounded as a period is. One that then equals its scaled period counts as 0. A limit is never scaled.
- Rates that the user gives have at most six decimals, and levels may come in any order.
- A range has exactly two dots between its ends, so `0.25...4` is refused.
- A scale that rounds a period to 0, or takes it past 10^18 ns, is refused.
- The picture is saved whole or not at all, and replaces any file of that name. The table then goes to standard output, so the picture shouldn't be sent there.
- A picture that can't be saved is refused before anything is simulated, if that can be known then, as when its folder doesn't exist. A wrong command line is reported first, even if it's a scale that takes a later set's period out of range.
- A pipe is refused as the picture's file, with exit code 1.
- The exit code is 2 for a wrong command line, and 1 if the picture can't be saved. A hatched set isn't an error, and nor is a target that's out of reach.
