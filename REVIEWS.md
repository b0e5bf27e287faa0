# Reviews

## 2027-01-07, at fff2076
I found one bug, which is about speed. I found no wrong answer, panic or lost file. Times are for the build from `stet build`, on four cores.

### Bug: a 48 kHz timer beside a 1 ms tick takes six minutes
    slack-map --scale 0.5..2 --slack 0..10ms --target 150 -o map.ppm 20.833us,1ms

- **The right answer** is this map in seconds. These are two ordinary timers in whole nanoseconds, with the README's own ranges and the default size and cap. A short C program, written for two timers with no offsets or limits, found all 223,200 unhatched rates exactly in 18 s on the same cores. They agree with every pixel of the saved picture.
- **The program** took 365 s, and printed nothing until the end. Its picture was right. I stopped `22.676us,1ms` (44.1 kHz) at 40 s.
- README.md warns that rounded periods are slow, but its example is 40 s. Its two remedies change the answer: other periods, or more hatching.

### Known gaps, for the owner to decide
1. **`--overall` often gives no slack if the periods aren't whole microseconds.** With `--scale 1..2 --target 100`, both rows for `16.666667ms,33.333334ms` say 0, and the overall row says `over the cap`. Those timers can't wake more than 90 times a second in that range, so 0 is enough. The row doesn't say which scale is over the cap, or what cap would do. This is the open question in NOTES.md.
2. **A limit can cost a minute, even with whole microseconds.** With the bug's options, `100us,1ms~100us,33.333ms` takes 54 s. A plain model of mine took about as long on one core.
3. **A slip shows only after all the work.** With the same options, `1ms~100us,16.667ms -o no/x.ppm` ran for 13 s, then reported the missing folder and printed no table. `4,10,25ms` is read as `4ns,10ns,25ms`, which the table would show, but it had printed nothing when I stopped it at 45 s.
4. **A rounded rate can seem to contradict its row.** `3ms~0` with `--scale 1..1 --target 333.333` says `out of reach` and `at best 333.333/s`.
5. **`-o /dev/stdout` into a pipe isn't refused,** as other pipes are. It exits with 0, and the table follows the picture's bytes. NOTES.md says not to do this, but README.md and the help don't.

### What I tried
- About 13,000 random tables with `--overall`, against a separate model. They had offsets, limits, repeated timers, rounded periods, times from 1 ns to 10^18 ns, and targets at or a millionth from an exact rate. All agreed.
- About 700 random pictures, read back by the project's own checks of pixels and labels. They included one-value ranges, and levels outside the picture's rates. All agreed.
- About 50 odd or wrong spellings of timers, ranges and rates, and options given twice.
- The largest inputs: 4096 by 4096 pixels, 100 sets, 2,000 timers in a set, 1,000 levels, and horizons past 2^128 ns. None took over 10 s.
- Saving through a link, a dangling link and a loop of links, to a folder and to pipes, by six runs at once, and with the write cut short, which left the old file as it was.
- The time taken by about 20 sets of the kind that kernels and firmware have.
