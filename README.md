# Sensor Noise Over Time

`allan` plots the overlapping Allan deviation of motionless gyroscopes. It shows how long averaging
helps each one, and reads its white noise, bias instability and random walk from the curve's slopes.
It can also judge each one against a data sheet's limits.

## Try it

    stet build && cp tmp/main tmp/allan && cd tmp

    ./allan simulate --hours 8 --white 0.05 --bias 5 --walk 60 --seed 1 -o unit-a.csv
    ./allan simulate --hours 8 --white 0.15 --bias 12 --walk 30 --seed 2 -o unit-b.csv
    ./allan simulate --hours 8 --white 0.4 --bias 0 --walk 600 --seed 3 -o unit-c.csv

    ./allan plot unit-a.csv unit-b.csv unit-c.csv -o noise.svg
    ./allan report unit-a.csv
    ./allan points unit-a.csv -o points.csv

`plot` overlays the sensors, with 95% bands, fitted guides and their values. Hover over a point in a
browser to see its pairs. `report` prints the points and the figures, and `points` and `figures`
list them as CSV. `./allan plot --help` lists the options.

`-o` only replaces an empty file, or one whole plot, report or list of points or figures with nothing
before or after it. Any other file may be a recording, so you have to remove it yourself, even if
`simulate` made it. These edits within a result go unnoticed, and are lost with it:

- **In a plot,** anything between its title and the note that ends it, except another `<svg>`.
- **In a report or a list,** a change to a name, a number, a verdict or the spacing, and rows, lines
  or sections that are added or removed, so long as it still looks like one that `allan` wrote. Text
  that's put at the start of a report's first line passes for a part of the sensor's name.

## Judging a lot

    $ ./allan figures unit-a.csv unit-b.csv unit-c.csv --max-white 0.2 --max-bias 13
    sensor,noise,unit,value,low,high,from_s,to_s,at_most,limit,verdict
    unit-a,white,deg/sqrt(h),0.05166523,0.05157091,0.05175992,0.02,0.4,,0.2,pass
    unit-a,bias,deg/h,5.676481,5.563509,5.794213,1.28,20,,13,pass
    unit-a,walk,deg/h/sqrt(h),55.07322,46.60886,67.54241,160,1280,,,
    unit-b,white,deg/sqrt(h),0.1533989,0.1531115,0.1536873,0.02,0.64,,0.2,pass
    unit-b,bias,deg/h,12.90797,12.31134,13.57433,2,400,,13,unsure
    unit-b,walk,deg/h/sqrt(h),43.03688,33.6171,60.30686,500,2500,,,
    unit-c,white,deg/sqrt(h),0.3998218,0.398864,0.4007844,0.02,2.5,,0.2,fail
    unit-c,bias,deg/h,,,,,,25.69636,13,unsure
    unit-c,walk,deg/h/sqrt(h),605.7193,572.864,643.0655,8,640,,,
    $ echo $?
    3

`figures`, `report` and `plot` take `--max-white` in °/√h, `--max-bias` in °/h and `--max-walk` in
°/h/√h, whatever the readings' unit. The report ends each sensor's section with its verdicts. The
plot has them in its table, and draws each limit as a gray, dotted line.

| Verdict | When | Exit code, if it's the worst |
|-|-|-|
| `fail` | The readings never change, or the bottom of the figure's scatter is above the limit. | 3 |
| `pass` | Otherwise, the top of that scatter, or the ceiling (`at_most`), is at or under the limit, and at most 1 in 100 of the readings are in streaks. | 0 |
| `unsure` | The limit is within the scatter or under the ceiling, there's no evidence, or too many readings are in streaks. | 4 |

The whole output is printed or saved whatever the verdicts are. A refusal exits with 1 and a bad
option with 2, with no verdicts. That includes a `plot` with no point to draw.

### Stuck or coarse readings

A sensor that sticks looks quieter than it is. A *streak* is 100 or more equal readings in a row.
Gaps don't end one, and missing or skipped readings aren't counted. If more than 1 in 100 of a
sensor's readings are in streaks, each `pass` becomes `unsure`, and its numbers and other verdicts
stay. With or without limits, the report and the plot's table then have a line like this, and
`figures` says the same on standard error:

    It may be stuck or too coarse: 1,296,000 readings are in streaks.

The rule can't tell a stuck sensor from a good one whose readings are coarse, or are logged 100 times
as fast as they're updated. It misses a sensor that sticks for under 100 readings at a time, or for at
most 1% of them, or whose last digit still flickers. Coarse readings with shorter streaks can still
read too low, and pass.

### Where a verdict can mislead

- **A figure reads high where noises overlap,** so a good sensor can fail. `unit-a` has a true bias
  instability of 5 °/h, and fails a limit of 5.5.
- **Scatter can put a ceiling too low,** since it's the lowest of many. In 100 eight-hour runs with
  a random walk of 10 °/h/√h, 5 got a ceiling under 10, and one got 6.6.
- **So can a slow filter.** With a time constant of 10 s, white noise of 0.3 °/√h got a ceiling of
  0.03, and passed a limit of 0.2. A filter can lower a figure too, so record without one if you can.

## Skipping a warm-up or a bump

This gives `unit-a` a warm-up, which makes its random walk read 81 and not 55. Skipping the first half
hour mends that:

    $ awk -F, -v OFS=, 'NR > 1 { $2 += 0.1 * exp(-$1 / 300) } 1' unit-a.csv > warm.csv
    $ ./allan report warm.csv | grep -E 'readings|random'
    warm: 1,440,000 readings at 50 Hz, 0 gaps
    random walk       80.6 °/h/√h  (scatter 73.5 to 89.3)      from τ = 32 to 320 s
    $ ./allan report warm.csv --skip :1800 | grep -E 'readings|random'
    warm: 1,350,000 readings at 50 Hz, 0 gaps, 90,000 skipped
    random walk       55.7 °/h/√h  (scatter 46.4 to 70.1)      from τ = 128 to 2500 s

`plot`, `report`, `points` and `figures` take `--skip FROM:TO`, any number of times. It leaves out
every sensor's readings from FROM seconds up to, but not including, TO. `:1800` starts at 0, and
`7200:` goes on to the end. Ranges may overlap, come in any order, or hold no row.

- Seconds count from each file's own first row, whatever the stamps' unit. Without stamps, each row
  comes one over `--rate` after the one before, and a blank line counts as a row.
- A row within a hundredth of the usual step of FROM or TO counts as on it.
- No average spans a skipped reading, so a bump that's skipped in the middle counts as a gap.
- The whole file is still checked, and still gives the rate. A sensor with nothing left is like one
  with no readings.
- The report's heading and the plot's table count the readings that remain, and those that were
  skipped. Missing readings are in neither count.

## Your own recordings

A recording is a CSV file with a header. One column is the time in seconds, and each other column is
a sensor.

    time,x,y
    0.00,0.0121,-0.0040
    0.02,0.0087,
    0.04,0.0102,-0.0031

- `--column` picks sensors.
- Each sensor's unit goes by its column's name, in either letter case. It's rad/s if the name has
  `rad` with no letter on either side, else deg/h if it has `deg/h` or `°/h`, and else deg/s.
  Nothing else is recognized, so `mrad/s` and `radians` are read as deg/s, and `rad/h` as rad/s.
- `--unit` takes `deg/s`, `rad/s` or `deg/h`, and overrides every name.
- The time column is the first with "time" or the word "seconds" in its name, or with a small `t`
  that's alone or starts the name before `_`, a space, `(` or `[`. `t（ms）` counts too. `--time` and
  `--time-unit` describe any other. If there's none, give `--rate`.
- Any space or punctuation sets the time's unit apart, as in `time_ms`, `Time（ms）` or `time–µs`.
- Beside a time column, `--rate` says what step to expect. The stamps still show the gaps.
- An empty or NaN cell, or a skip in the time, is a gap.
- A last line with no line ending is left out, since a stopped logger may have cut it short. Unless
  it's blank, a warning gives its number. Some editors and tools, such as `cut`, add the missing
  ending, so remove that line if you use one. A file that's cut after a line break inside a quoted
  cell is refused.

Twelve hours at 1 kHz, which is 43 million rows, takes about 9 seconds and 1.4 GB of memory.

### Poor time stamps

A time step is a gap if it's more than 40% off the usual one. That's one over `--rate` if you give
it, and otherwise comes from the stamps. Without `--rate`, a file is refused if its stamps show more
than 10 gaps, and those are also more than 1 in 100 of its steps.

A step that's exactly 40% off is never a gap, and stamps that are good to a millisecond show the same
gaps in any unit. With finer stamps, a step also gets the benefit of any rounding, which is under a
microsecond for Unix times.

- **If rows were lost,** give `--rate`. Only the unbroken runs of rows are averaged.
- **If the stamps are coarse or bursty, and no row was lost,** remove the time column and give
  `--rate`. While the column is there, its false gaps still cut the averages short, and a stamp that
  repeats gets the file refused. Whole milliseconds make false gaps from about 470 Hz up.

Stamps can't always be judged, so check the rate and the number of gaps that are printed:
- Bursts of 100 rows or more, or fewer than 12 bursts, make too few gaps to be refused. The file
  gets the rate within a burst, and wrong figures.
- A slight change of rate, even from 100 to 66 Hz, may make no gap. Unequal steps are then
  averaged together.
- A log that lost every other row looks like a whole one at half the rate.
- `--rate` is believed. If it's a little off, so are the figures, and if it's far too low, a step
  that lost a row passes for a usual one.

## Reading the results

| Noise | Slope | Has to last for a factor of | Its figure is the guide's height |
|-|-|-|-|
| White noise (angle random walk) | −½ | 5 | at 1 s, in °/√h |
| Bias instability | 0 | 10 | divided by 0.664, in °/h |
| Random walk (of the rate) | +½ | 5 | at 3 s, in °/h/√h |

"Not seen" means that the curve has no such stretch, or that a random walk's may be a cycle (see
below), and not that the sensor has no such noise. A figure's ± only covers scatter. Where another
kind of noise overlaps its stretch, it reads high: the first unit above gets 5.68 °/h for a true 5.

A kind of noise that's not seen gets a *ceiling*, as in `(at most 25.7 °/h)`. That's the lowest value
read from a line of its slope through the top of one point's band. It isn't a figure, and the true
noise may be far less. Only points where drift is sought count (see below), and none that's zero. If
that leaves no point, there's no ceiling.

A sensor's filter makes a rise or a shelf at the start of the curve. So flat and rising stretches are
sought only from the start of the white one or, if there's none, among the points at 1 s or later. A
slower filter can still pass for drift. Scatter in the tail can pass for white noise too, and then
hides any drift before it.

A slow cycle, such as an air conditioner makes, rises as a random walk does and then falls back. So a
value is read through the top of each later band, as for a ceiling. If the bottom of the figure's
scatter is more than twice any of those, random walk is not seen, and no later stretch is tried.
- **A slower or weaker cycle can still pass for random walk.** In eight hours with a true 20 °/h/√h, a
  sine of 0.004 °/s is caught if its period is 10 minutes. At 30 minutes it's quoted as 47.7.
- **A low `--min-pairs` can cost a true figure,** since the last points then scatter more. With
  `--min-pairs 1`, 7 of 481 true figures in 67-minute runs were lost. With the default, none was.

A *pair* is two neighboring averages. Pairs overlap, so a point also says how many are *disjoint*,
sharing no reading. It's left off if that's under 5, or under `--min-pairs`.

## What's proved, and what's tested

These rules are proved. Where a proof covers only part of a rule, the last column has the rest.

| About | Proved | Only tested |
|-|-|-|
| Gaps | A time step is a gap exactly when it's more than 40% off the usual one, by more than is allowed for rounding. One that's more than 50% off always is. Without time stamps, no step is. | Working out each step, the usual one and the allowance. So that includes getting the same gaps in any unit. |
| Poor stamps | Without `--rate`, stamps with too many gaps are refused. With it, any number of gaps is allowed, and your rate is used. | That nothing is saved after a refusal. |
| Skipping | Just the readings in your ranges are taken out, with up to a microsecond allowed for rounding. Their values leave no trace, and each is counted as skipped. The rate and the stamps' gaps stay the same. With no range, nothing changes. | Which line is a file's first row, and that the allowance is enough. |
| Pairs | A point counts every pair that spans no gap, and no other. Its count of disjoint pairs is the most that could be chosen from those. | |
| Deviations | A point's deviation comes from just those pairs, each used once. No reading across a gap affects a pair. | That what's worked out for a pair is the difference of its two averages. |
| Points | An averaging length that's tried gets a point exactly when it has enough disjoint pairs. | Which lengths are tried. |
| Figures | A kind of noise gets a figure exactly when a stretch is long enough and holds its slope, where "Reading the results" says that it's sought, except for a random walk that a later band rules out. The figure is read only from the earliest such stretch, at its full length. | The fit that turns a stretch into a value. |
| Ceilings | Only a kind of noise with no figure gets a ceiling. It's the lowest value read through the top of a band, among the points that count. There's none only if no point counts. | That the formula is the textbook's. |
| Verdicts | Each verdict follows the table in "Judging a lot". A pass needs the sensor's own figure, or one of its own bands, to be within the limit, and at most 1 in 100 of its readings to be counted as in streaks. Raising a limit never makes a verdict worse. | Counting the readings in streaks. Telling that the readings never change, which goes by a first point of zero. |
| Exit code | The verdicts give 3 if any is `fail`, else 4 if any is `unsure`, and else 0. | That each command exits with that, after its whole output is written. |
| Your files | Only saving the output can change a file. Saving to a new name never replaces anything. A file that's already there is checked before it's replaced. | That the check tells a whole result from a file with anything else in it, or one that's being written, and is made again when the output is ready. |

For all of them, these steps are only tested: reading the options and the file, converting units,
working out the bands, handing the right readings to the proved code, and printing or drawing its
answers. So is the rule that the list, the report and the plot agree, and that limits change none of
their numbers.

The proofs don't rule these out:
- **A bad sensor can pass.** What's proved is that a verdict follows the curve, and not that the curve
  shows the sensor's true noise. See "Where a verdict can mislead".
- **A recording can be replaced at the last moment.** That takes a name that already held a file or a
  link, and a recording that takes its place between the last check and the end of the save.
  `/dev/stdout`, `/dev/fd/1` and `/dev/stderr` are written with no check.

The tests compare:
- the deviations with NIST's published test sets, and with a model that tries every pair, from the
  CSV file to what `points` prints, with and without `--skip`
- what each command prints with `--skip`, before and after the skipped values are changed, and with
  what it prints once they're erased from the file
- the gaps with a model in whole numbers, in each unit of time and from starts up to a Unix time
- the streaks with a model that tries every 100 readings in a row
- the bands, the figures and the ceilings with simulated sensors whose noise is known
- the ceilings and the verdicts with a model that works from what `points` and `figures` print
- the plot with its own axes. It's read back from the SVG, and each dot, curve, band and guide has to
  be within half a pixel of its place, in its sensor's color. So does each limit, in gray. The labels
  and the table are read too.

Refusing a damaged recording, leaving out a cut last line and choosing the best averaging time are
only tested too. The program hasn't been tried on a real gyroscope's recording.
