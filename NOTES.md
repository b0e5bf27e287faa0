# Notes

## Rules that must always hold
1. No timer fires before its due time, or later than the slack or its own limit allows, and no schedule that keeps to that wakes less often.
2. The simulator wakes at the earliest deadline of anything not yet served, and serves all that's due by then. A due time's deadline is that time plus the smaller of the slack and its timer's limit. This outranks SPEC.md where that speaks of the earliest pending timer.
3. With zero slack, the count equals the number of distinct due times in the horizon.
4. Skipping from event to event, or over a run of wakeups, gives the same count as stepping through every nanosecond.
5. The horizon is the least common multiple of the periods, and never overflows. A set is hatched exactly when its horizon exceeds the cap.
6. Every rate, printed or drawn, is exactly the long-run rate of timers that are due at their offsets and every period after that, forever. More slack never raises it. This outranks SPEC.md where that speaks of one horizon, though one is enough for a set without offsets whose slack is below its shortest period.
7. Two sets that have the same due times, each with the same tightest limit in both, have the same rate at every slack, wherever both are within the cap.
8. The slack that's printed reaches the target rate, and no smaller slack does. A row says "out of reach" exactly when no slack reaches it, unless the row is over the cap.
9. A set's overall slack reaches the target at every whole thousandth in the range of scales, and no smaller slack does. So it's never less than the slack in any of the set's other rows.
10. The scale that an overall row names, asked for alone, gets the same verdict and the same horizon.
11. A printed rate is above the target exactly when the exact rate is.
12. Each pixel shows the rate for its own scale and slack, even if it shares a simulation with others. It has the color that the legend gives that rate, unless a contour or the target's line runs through it.
13. Each label is true of where it stands: a title names its own panel's set and no other, an axis's tick is on the pixel nearest to its value, and a level is written where its band ends.

## Other rules
- A timer has no spaces inside it, and its limit may exceed its period. One that's written wrongly is refused, with a message that shows the forms.
- A range has exactly two dots between its ends, so `0.25...4` is refused.
- Rates that the user gives have at most six decimals, and levels may come in any order.
- When a scale, a slack, or a scaled period or offset is rounded, a half goes up.
- A rate is compared with the target and the levels without rounding. When it's printed with the usual decimals, an exact half may go either way.
- A repeat of the wakeups may be longer than the cap, or than 10^18 ns, and is still counted exactly.
- The table and the titles spell a set as it was given, before scaling. They leave out an offset of 0, and keep every limit, even one of 0.
- The panels are in the order that the sets were given, from left to right and then down.
- All the panels share one legend, in which every band is the same width. Its outer bands end at the lowest and highest rates in any panel, and within a band the shade follows the rate's logarithm.
- In a title that's too long, the set's place is counted from 1 and replaces the word "periods". The title ends in ".." if the set still doesn't fit. The number and its colon are never cut, so with 100 sets or more, the narrowest panels get a wider margin.
- The picture replaces any file of that name. If it can't be saved, as to a named pipe or a missing folder, the exit code is 1, and it's refused before anything is simulated if that can be known then. A wrong command line has exit code 2 and is reported first, even if it's a scale that takes a later set's period out of range. A hatched set isn't an error, and nor is a target that's out of reach.
