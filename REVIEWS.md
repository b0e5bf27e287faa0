# Reviews

## 2027-01-07, at fff2076
I found one bug, which is about speed. I found no wrong answer, panic or lost file. Times are for the build from `stet build`, on four cores.

### Bug: a 48 kHz timer beside a 1 ms tick takes six minutes
    slack-map --scale 0.5..2 --slack 0..10ms --target 150 -o map.ppm 20.833us,1ms

- **The right answer** is this map in seconds. These are two ordinary timers in whole nanoseconds, with the README's own ranges and the default size and cap. A short C program, written for two timers with no offsets or limits, found all 223,200 unhatched rates exactly in 18 s on the same cores. They agree with every pixel of the saved picture.
- **The program** took 365 s, and printed nothing until the end. Its picture was right. I stopped `22.676us,1ms` (44.1 kHz) at 40 s.
- README.md warns that rounded periods are slow, but its example is 40 s. Its two remedies change the answer: other periods, or more hatching.

### Known gaps, for the owner to decide
1. **`--overall` often gives no slack if the periods aren't whole microseconds.** With `--scale 1..2 --target 100`, both rows for `16.666667ms,33.333334ms` say 0, and the overall row says `over the cap`. Those timers can't wake more than 90 times a second in that range, so 0 is enough. The row doesn't say which scale is over the cap, or what cap would do. This is the open question in NOTES.md.
2. **A limit can cost a minute, even with whole microseconds.** With the bug's options, `100us,1ms~100us,33.333ms` takes 54 s. A plain model of mine took about as long on one core.
3. **A slip shows only after all the work.** With the same options, `1ms~100us,16.667ms -o no/x.ppm` ran for 13 s, then reported the missing folder and printed no table. `4,10,25ms` is read as `4ns,10ns,25ms`, which the table would show, but it had printed nothing when I stopped it at 45 s.
4. **A rounded rate can seem to contradict its row.** `3ms~0` with `--scale 1..1 --target 333.333` says `out of reach` and `at best 333.333/s`.
5. **`-o /dev/stdout` into a pipe isn't refused,** as other pipes are. It exits with 0, and the table follows the picture's bytes. NOTES.md says not to do this, but README.md and the help don't.

### What I tried
- About 13,000 random tables with `--overall`, against a separate model. They had offsets, limits, repeated timers, rounded periods, times from 1 ns to 10^18 ns, and targets at or a millionth from an exact rate. All agreed.
- About 700 random pictures, read back by the project's own checks of pixels and labels. They included one-value ranges, and levels outside the picture's rates. All agreed.
- About 50 odd or wrong spellings of timers, ranges and rates, and options given twice.
- The largest inputs: 4096 by 4096 pixels, 100 sets, 2,000 timers in a set, 1,000 levels, and horizons past 2^128 ns. None took over 10 s.
- Saving through a link, a dangling link and a loop of links, to a folder and to pipes, by six runs at once, and with the write cut short, which left the old file as it was.
- The time taken by about 20 sets of the kind that kernels and firmware have.

## 2027-01-07, at ed4e7b8
This second review looked where the first didn't. The code is the same, so the first one's bug and gaps are still open. I found one more bug, also about speed, and no wrong answer, panic or lost file. Times are for the build from `stet build`, on four cores.

### Bug: a limit that changes nothing turns a tenth of a second into eleven minutes
    slack-map --scale 0.5..2 --slack 0..10ms --target 150 -o map.ppm 20us,1ms,30s~1s

- **The right answer** is this map in seconds. The set is a 50 kHz loop, a 1 ms tick and a watchdog that may be a second late, all in whole microseconds, at the default size and cap. No slack in the map is above 10ms, so the limit of 1s can't affect any pixel. The program draws that very map for `20us,1ms,30s` in 0.1 s.
- **The program** took 653 s, and printed nothing until the end. Its picture differed from the quick one only in the title. The table isn't the slow part: with `--width 2 --height 2` it takes under 2 s, and has the same numbers for both sets.
- Other sets do the same. Each pair below has the same options, and I compared the pictures of the first two pairs, which again differed only in the title.

  | Set | Seconds | Without its limit |
  |-|-:|-:|
  | `50us,1ms,30s~1s` | 137 | 0.1 |
  | `20us,33.333ms~20ms` | 25 | 2.1 |
  | `125us,1ms,30s~1s` | 21 | 0.1 |

- README.md warns that limits can be slow, as does the first review's gap 2. But their limits are all below the map's top slack, and the worst takes 92 s. README.md's remedies, a smaller picture or a lower cap, both lose some of the map.

### More gaps, for the owner to decide
6. **The column at the tick "1" may not be scale 1, so it can seem to contradict the table.** With `--scale 0.5..2` at the default width, that column is scale 1.001, and the periods as given are drawn nowhere. For `4ms,60s` and for `16.666667ms,33.333334ms` it's hatched, while the table's row for scale 1 is within the cap and has a rate. With `--width 601` they agree. NOTES.md's rule 8 allows this.
7. **A small panel's axis can have just one number, so it can't be read.** `--height 100 --slack 0..4.8ms` shows only `0`, and `--width 150 --scale 1.1..1.9` shows only `1.5`. The picture gives its ranges nowhere else.
8. **A bare number is taken for nanoseconds without a word, even where a unit was clearly meant.** `--slack 1..10ms` starts at 1ns, and the table doesn't show that range. `--levels 50 100 200` gives one level, and adds the sets `100ns` and `200ns`. This widens gap 3.
9. **A refused set isn't named.** With `4ms,6ms 10ms,25ms 4ms,10ms+10ms 5ms`, the message gives the forms of a timer, but not which set or timer is wrong.

### What I tried
- Looking at three pictures by eye, and reading back the ticks of others to compare them with the table.
- 1,500 random sets, each changed in ways whose effect is known: reordering the timers, giving them twice, adding copies with no limit, adding limits at or above the top slack, adding `--overall`, and changing options that only the picture uses. Each table and picture that should have stayed the same did.
- About 14,000 runs with extreme scales, slacks, targets, levels and caps, looking only for panics. About 9,900 finished, 4,400 were refused for a scaled period out of range, and I stopped 400 at 1.5 s.
- SIGINT, SIGTERM and SIGKILL during the save. The old file stayed, and the next run removed the hidden one that was left.
- Standard output full, closed, appended to a log, and sent to the picture's own file. Saving over a file that has a hard link and its own mode, through `link/..`, and to names of 255 bytes or that aren't UTF-8.
- About 25 more timings, with low targets, higher caps and slacks up to a second. Seven of README.md's measured times held to within a third. Four sets at 4096 by 4096 took 24 s and 1.8 GB.
