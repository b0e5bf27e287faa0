# Notes

## Open questions
- **What if the slack is as long as a period?** One wakeup then serves several ticks of the same timer, and the last wakeup of a horizon could serve ticks of the next. The spec asks for one horizon, so each horizon is counted by itself, and no rate is below one wakeup per horizon. A system that batches across horizons could wake less often than the map says: for `4ms,6ms` and a target of 125, the table asks for 8ms where 6ms would do. Adding a timer can even lower the rate, since `10ms` can't reach 50 and `10ms,1s` can. The alternative is to simulate on until the wakeups repeat. With a slack below the shortest period, the two agree.
- **Do several sets run together?** The spec speaks of both "the sets' full common repeat horizon" and "the set's periods". Each set is taken as an alternative, with its own horizon and its own panel.
- **What if a scaled period isn't a whole number of nanoseconds?** It's rounded to the nearest, as a real timer's would be. That can make the horizon much longer, and so hatch the column, or make it slow to simulate. From scale 0.5 to 2, half the map for `16.666667ms,33.333334ms` is hatched, though one period is twice the other. The alternative is to scale without rounding, which keeps the periods' ratios but gives periods that aren't whole nanoseconds.
- **At which scale is the least slack wanted?** It's printed for both ends of the scale's range, and for scale 1 if that lies between them.
- **Should a long title be kept whole?** It's cut, so at the default width, two sets that share their first 50 or so characters get the same title, and only their order tells them apart. The alternative is to number the panels, or to wrap the title.
- **Should the picture go to a pipe?** A named pipe or `-o >(pnmtopng)` is refused with exit code 1, since it can't be written whole or not at all. The alternative is to write to it anyway.

## Rules that must always hold
1. No timer fires before its due time, or later than its due time plus its slack.
2. The simulator wakes at the latest moment that still serves the earliest pending timer.
3. With zero slack, the count equals the number of distinct due times in the horizon.
4. Skipping from event to event gives the same count as stepping through every nanosecond.
5. The horizon is the least common multiple of the periods, and never overflows. A set is hatched exactly when its horizon exceeds the cap.
6. The slack that's printed reaches the target rate, and no smaller slack does.
7. Each pixel shows the rate for its own scale and slack, in the color that the legend gives that rate, unless a contour or the target's line runs through it.
8. Each label is true of where it stands: a title names its own panel's set, an axis's tick is on the pixel nearest to its value, and a level is written where its band ends.
9. With a slack below the shortest period, the rate over one horizon is the rate over any number of them.
10. Sharing a simulation between pixels never changes a rate.

## Other rules
- A rate reaches the target if it's at or below it, and a rate that equals a level is in the band below that level. Both are decided without rounding, though printed rates are rounded.
- The least slack is exact to the nanosecond, and may lie outside the range that the picture shows.
- A horizon that equals the cap is simulated.
- All the panels share one legend, in which every band is the same width. Its outer bands end at the lowest and highest rates in any panel, and within a band the shade follows the rate's logarithm.
- The panels are in the order that the sets were given, from left to right and then down.
- A title that's too long for its panel is cut, and ends in "..".
- When a scale, a slack or a scaled period is rounded, a half goes up.
- Rates that the user gives have at most six decimals, and levels may come in any order.
- A range has exactly two dots between its ends, so `0.25...4` is refused.
- A scale that rounds a period to 0, or takes it past 10^18 ns, is refused.
- The picture is saved whole or not at all, and replaces any file of that name. The table then goes to standard output, so the picture shouldn't be sent there.
- The exit code is 2 for a wrong command line, and 1 if the picture can't be saved. A hatched set or a target that's out of reach isn't an error.
