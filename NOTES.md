# Notes

## Open questions about the spec
None.

## Rules that must always hold
1. No average spans a gap in my recording. That includes any that my time stamps show, with or
   without `--rate`.
2. Each point tells me exactly how many pairs it used, and it used every pair there was.
3. A point with too few pairs is left off, and no other is.
4. A noise figure is quoted only where the curve holds its slope over a sustained stretch.
5. The numbers are the standard ones: a sensor whose noise I know gets that noise back.
6. My recordings are never overwritten, and nor is anything that I keep before or after a result. I
   accept one exception: a recording that takes the place of a replaceable file between the last
   check and the end of the save.
7. A damaged recording is refused, and not guessed at. Wherever my logger is stopped within a row, I
   get the results of the whole rows before it, but a file that's cut after a line break inside a
   quoted cell counts as damaged.
8. The same readings get the same figures, whether the column's name or `--unit` gives their unit.
9. Stamps that are good to a millisecond show the same gaps in seconds as in milliseconds.
10. A sensor passes only where its own curve shows that it's within my limit. It never passes on
    missing evidence, if its readings never change, or if more than 1 in 100 of them are in streaks.
    Exit code 0 means that every verdict is a pass.
11. Limits change no point, figure or ceiling, and raising one never makes a verdict worse.
12. The list, the report and the plot agree on every figure, ceiling and verdict.
13. No reading outside my ranges is skipped, and the value of one that's skipped changes no point,
    figure or verdict.

## Other rules

### Columns and their names
- The spec's "several units" are several sensors, and not several units of measure.
- A small `t` with only a unit of time names the time column if a space or mark that isn't ASCII
  follows the `t`. So `t（ms）` is the time and `t（°C）` is a sensor, but `t (°C)` is taken for the time
  if it comes first.
- A time's unit goes from nanoseconds to hours, and may be short or spelled out, as in `TimeUS` or
  `time (milliseconds)`. A name with two units needs `--time-unit`, unless they're seconds and a
  smaller unit, which wins.
- A letter of any alphabet beside a unit makes it part of another word, so `µrad/s` is read as deg/s.
  Beside a time's unit, so does an accent.
- A sensor is named by its file, by its column, or by both where it takes both to tell them apart.

### Rows
- `NA` is a missing reading, and so is a blank line in a file without time stamps. Missing readings
  at the start or the end of a recording don't count as gaps.
- A file is refused, with its line, if a cell or a time stamp isn't a plain number, a row has the
  wrong number of cells or the time doesn't advance. Then nothing is saved.
- Numbers over 1e100, and time steps under 1e-100 s, are refused so that nothing overflows.
- A line ends with LF or CR LF, so a last line that ends with only a CR is left out. The warning
  isn't reached if an earlier line gets the file refused.

### Time stamps
- Without `--rate`, the usual step is the mean of the steps that are within a factor of 1.6 of their
  median.
- The allowance for rounding applies to that factor, as it does to the 40% that makes a gap. It's
  never more than a tenth of the usual step.
- Missing readings don't count toward the number of gaps that gets a file refused.

### Skipping
- A range needs one colon, at least one number, only finite numbers that aren't negative, and TO
  above FROM. So `:0` is a bad option, and `0:` skips everything.
- A file's first row starts the count of seconds even if its readings are missing. Without time
  stamps, that may be a blank line just after the header.
- The hundredth of a step that puts a row on FROM or TO is stretched by a millionth, and by up to a
  microsecond for large stamps, so that rounding doesn't lose a row that's exactly so far off. A row
  that's on both ends is kept.
- A skip between readings that remain counts as one gap, with any gaps that it covers or touches. A
  range with no row is no gap.
- A sensor's heading says how many readings were skipped just when `--skip` is given, even if it's 0.

### Curves and figures
- Averaging lengths are round numbers of readings, about ten to a decade.
- The bands assume the least favorable of the three kinds of noise, so they're a little wide.
- A stretch is within 0.1 of its slope from end to end, and within 0.15 over every doubling or more.
  So a curve with only a narrow valley gets no bias instability.
- Whether a point is at 1 s or later goes by the four digits of the report's τ column, so 0.99995 s
  counts and 0.9996 s doesn't.
- A later point of zero doesn't rule out a random walk.
- A ceiling gets no guide, and never looks like a figure. It's rounded to the nearest, as a figure is.
- The best averaging time is that of the point whose band has the lowest top. It says "or more"
  unless a later point's whole band is above that. A filter makes a curve start low, so it's never
  before the white noise, and if some bands are wholly below an earlier one, it's one of those.

### Verdicts
- A limit has to be a finite number above zero, and `points` takes none. If one is given twice, the
  last counts.
- Verdicts go by unrounded numbers.
- It takes a point to show that the readings never change, so a sensor with no points is `unsure`
  even if they're all the same.
- Readings in a streak are equal if they're the same number, as `0`, `-0` and `0.0` are. A sensor that
  has no points, or never changes, is warned of for its streaks too. `points` gives no such warning.

### The plot
- A deviation of zero is listed but not drawn.
- A figure's label that has no room on the plot is left off. The table below still has its value.
- A limit is drawn only where it crosses the plot, and doesn't move the axes. Its label is never left
  off, and covers curves if it has to. The table has every limit and verdict.
- The table has each sensor's name in full, on as many lines as it takes.

### Saving
- `-o` replaces a result from an earlier version too. It refuses one that's cut short, or has even a
  blank line after it.
- It refuses a file that a program has open for writing, where the system can tell: on Linux, for the
  user's own file on a local disk.
