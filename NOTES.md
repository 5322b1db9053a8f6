# Notes

## Open questions about the spec
None.

## Rules that must always hold
1. No average spans a gap in my recording. That includes any that my time stamps show, with or
   without `--rate`.
2. Each point tells me exactly how many pairs it used, and it used every pair there was.
3. A point with too few pairs is left off, and no other is.
4. A noise figure is quoted only where the curve holds its slope over a sustained stretch.
5. The numbers are the standard ones: a sensor whose noise I know gets that noise back.
6. My recordings are never overwritten, and a damaged one is refused and not guessed at.
7. The same readings get the same figures, whether the column's name or `--unit` gives their unit.
8. Wherever my logger is stopped within a row, I get the results of the whole rows before it. But a
   file that's cut after a line break inside a quoted cell is refused, under rule 6.
9. A sensor passes only where its own curve shows that it's within my limit. Missing evidence or a
   stuck sensor never passes, and exit code 0 means that every verdict is a pass.
10. Limits change no point, figure or ceiling, and raising one never makes a verdict worse.
11. The list, the report and the plot agree on every figure, ceiling and verdict.
12. The value of a skipped reading changes no point, figure or verdict.
13. No reading outside my ranges is skipped, and without `--skip` none is, and no output mentions it.
14. `-o` never destroys what I keep before or after a result.
15. A sensor with more than 1 in 100 of its readings in streaks never passes.
16. Stamps that are good to a millisecond show the same gaps in seconds as in milliseconds.

## Other rules
- "Several units" are several sensors, and not several units of measure.
- A column of row numbers or temperatures is a sensor like any other.
- A gap is a missing reading, or a time step that's more than 40% off the usual one. Nothing is
  filled in. A step that's exactly 40% off is never one, in any unit.
- Unless its stamps are whole milliseconds apart, a file's step may be past that 40%, or the factor of
  1.6 below, by as much as rounding could explain. That's under a microsecond for Unix times, and
  never more than a tenth of the usual step.
- The time column is the first whose name has "time" or the word "seconds" in it, is `t`, or starts
  with a small `t` and then `_`, a space, `(` or `[`. So `t (°C)` before `time` needs `--time time`.
  A small `t` with only a unit of time counts too if a space or mark that isn't ASCII follows the `t`,
  as in `t（ms）`. Time stamps are plain numbers.
- A letter of any alphabet beside `rad` makes it another word, so `µrad/s` is read as deg/s.
- The time's unit is the one in its name, from nanoseconds to hours, as in `TimeUS` or
  `time (milliseconds)`. Anything but a letter or an accent, of any alphabet, sets it apart. A name
  with no known unit means seconds. One with two needs `--time-unit`, unless they're seconds and a
  smaller unit, which wins.
- The usual time step is the mean of the steps that are within a factor of 1.6 of their median.
- With `--rate`, it's one over that rate. Any time stamps still show the gaps, and have to advance.
- Without `--rate`, a file is refused if its stamps show more than 10 gaps that are also more than 1
  in 100 of its steps. Missing readings don't count toward that. With `--rate`, there's no limit.
- `NA` is a missing reading too, and so is a blank line in a file without time stamps.
- A file is refused, with its line, if a cell isn't a number, a row has the wrong number of cells or
  the time doesn't advance. Then nothing is saved, and the exit code is 1. A bad option exits with 2.
- A line ends with LF or CR LF, so a last line that ends with only a CR is left out too. The warning
  isn't reached if an earlier line gets the file refused.
- Numbers over 1e100, and time steps under 1e-100 s, are refused so that nothing overflows.
- Missing readings at the start or the end of a recording don't count as gaps.
- `--skip FROM:TO` leaves out every sensor's readings from FROM seconds up to, but not including, TO.
  Seconds count from each file's first row, even if its readings are missing. The whole file is still
  checked, and still gives the rate.
- A range needs one colon, at least one number, only finite numbers that aren't negative, and TO
  above FROM. So `:0` is a bad option, and `0:` skips everything.
- Without time stamps, each row comes one over `--rate` after the one before. Every blank line after
  the header is a row there, even one before the first reading.
- A row within a hundredth of the usual step of FROM or TO counts as on it. That's stretched by a
  millionth, and by up to a microsecond for large stamps, so that rounding doesn't lose a row that's
  exactly so far off. One that's on both is kept.
- A skipped reading is treated as a missing one. So no average spans it, and a skip between readings
  that remain counts as one gap, with any gaps that it covers or touches. A range with no row is no gap.
- With `--skip`, a sensor's heading counts the readings that remain, and ends with how many were
  skipped, even 0. Missing readings are in neither count.
- Averaging lengths are round numbers of readings, about ten to a decade.
- A point reports every pair that it used, but is kept only if 5 of them share no reading.
- A stretch covers a factor of 5 in averaging time, or 10 if it's flat. It's within 0.1 of its slope
  from end to end, and within 0.15 over every doubling or more. So a curve with only a narrow valley
  gets no bias instability.
- Each kind of noise is read from the earliest stretch that holds its slope. A flat or rising stretch
  that starts before the white noise is taken for the sensor's filter, and isn't quoted.
- A random walk is not seen if the bottom of its figure's scatter is more than twice the value read
  through the top of any later point's band, leaving out points of zero. It then gets its usual
  ceiling, and no later stretch is tried.
- With no white stretch, flat and rising ones are sought only among the points at 1 s or later. That
  goes by the four digits of the report's τ column, so 0.99995 s counts and 0.9996 s doesn't.
- A kind of noise with no figure gets a ceiling: the lowest value read from a line of its slope
  through the top of one point's band. The points that count are those where drift is sought, for
  white noise too, less any with a deviation of zero. With none left, there's no ceiling.
- A ceiling gets no guide, and never looks like a figure. It's rounded to the nearest, as a figure is.
- Each limit gives each sensor the first verdict that applies, by unrounded numbers: `fail` if the
  report says that its readings never change, `fail` if the bottom of the figure's scatter is above
  the limit, `unsure` if it has too many readings in streaks, `pass` if the top of that scatter or
  the ceiling is at or under the limit, and else `unsure`. So a stuck sensor with no points is
  `unsure`.
- Readings are equal if they're the same number, as `0`, `-0` and `0.0` are. A sensor that has no
  points, or never changes, is warned of for its streaks too. `points` gives no such warning.
- The exit code is 3 if any verdict is `fail`, else 4 if any is `unsure`, and the whole output is
  still printed or saved. A refusal or a bad option still exits with 1 or 2, and gives no verdicts.
- A limit has to be a finite number above zero, and `points` takes none. If one is given twice, the
  last counts.
- The bands assume the least favorable of the three kinds of noise, so they're a little wide.
- The best averaging time is that of the point whose band has the lowest top. It says "or more"
  unless a later point's whole band is above that. A filter makes a curve start low, so it's never
  before the white noise, and if some bands are wholly below an earlier one, it's one of those.
- A deviation of zero is listed but not drawn. `plot` fails if there's no point to draw.
- A figure's label that has no room on the plot is left off. The table below still has its value.
- A limit is a gray, dotted line where it crosses the plot, and doesn't move the axes. Its label is
  never left off, and covers curves if it has to. The table has every limit and verdict.
- A sensor is named by its file, by its column, or by both where it takes both to tell them apart.
  The plot's table has each name in full, on as many lines as it takes.
- `--out` replaces only an empty file or one whole result of `plot`, `report`, `points` or `figures`,
  from this version or an earlier one. So a result that's cut short, or has even a blank line after
  it, is refused. A file that a program has open for writing is refused too, where the system can
  tell: on Linux, for the user's own file on a local disk.
- Rule 6 has one exception, which the owner accepts: a recording that takes the place of such a file
  between the last check and the end of the save is replaced.
