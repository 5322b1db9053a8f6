# Sensor Noise Over Time

`allan` tells you how noisy a gyroscope is, and how long it pays to average its readings. You record
the sensor for some hours while it sits still, and give `allan` the recording as a CSV file.

It works out the overlapping *Allan deviation*, which says how much two neighboring averages differ,
for many averaging times. It plots that curve, and reads three kinds of noise from its slopes: white
noise, bias instability and random walk. It can also judge each sensor against a data sheet's limits.

## Try it

These commands build the program, and make up eight-hour recordings of three sensors whose noise is
known. Run them from the top of the project.

    stet build && cp tmp/main tmp/allan && cd tmp

    ./allan simulate --hours 8 --white 0.05 --bias 5 --walk 60 --seed 1 -o unit-a.csv
    ./allan simulate --hours 8 --white 0.15 --bias 12 --walk 30 --seed 2 -o unit-b.csv
    ./allan simulate --hours 8 --white 0.4 --bias 0 --walk 600 --seed 3 -o unit-c.csv

Now plot all three, and open `noise.svg` in a browser. It has a curve for each sensor, a dashed guide
for each kind of noise that was found, and a table of their values.

    ./allan plot unit-a.csv unit-b.csv unit-c.csv -o noise.svg

`report` gives the results as text. It lists the points of the curve, and ends like this:

    $ ./allan report unit-a.csv | tail -n 6
    white noise       0.0517 °/√h  (scatter 0.0516 to 0.0518)  from τ = 0.02 to 0.4 s
    bias instability  5.68 °/h     (scatter 5.56 to 5.79)      from τ = 1.28 to 20 s
    random walk       55.1 °/h/√h  (scatter 46.6 to 67.5)      from τ = 160 to 1280 s

    Averaging helps up to about 5 s, where the deviation is 3.76 °/h.
    Longer averages get worse.

Those values are near the 0.05, 5 and 60 that the sensor was made with. Each comes with its
*scatter*, which is how far chance could have moved it, and the averaging times, τ, that it was read
from.

For a spreadsheet, `points` lists the curve as CSV, and `figures` lists the noise values.
`./allan plot --help` describes the options.

## Reading the results

Each *point* of a curve is the deviation at one averaging time. It's worked out from *pairs* of
neighboring averages, and no pair spans a gap in the recording. Pairs overlap, so a point also says
how many are *disjoint*, sharing no reading. It's left off if that's under 5, or under `--min-pairs`
if you give that. To see a point's pairs in the plot, hover over it.

A point's *band* is the range that holds the true deviation 95% of the time. It's shaded in the plot.

A *figure* is the value of one kind of noise. It's read from a guide that's fitted to the earliest
stretch of the curve that holds that noise's slope for long enough. Its scatter is read in the same
way from the edges of the bands, and the plot gives that as ±.

| Noise | Slope | Has to last for a factor of | Its figure is the guide's height |
|-|-|-|-|
| White noise (angle random walk) | −½ | 5 | at 1 s, in °/√h |
| Bias instability | 0 | 10 | divided by 0.664, in °/h |
| Random walk (of the rate) | +½ | 5 | at 3 s, in °/h/√h |

Bias instability and random walk are both *drift*. A sensor's filter makes a rise or a shelf at the
start of the curve, which would look like drift. So drift is sought only from the start of the white
stretch or, if there's none, among the points at 1 s or later.

A kind of noise with no figure is *not seen*, which doesn't mean that the sensor has none. It gets a
*ceiling* instead, as in `(at most 25.7 °/h)`. That's the lowest value read from a line of its slope
through the top of one point's band, and the true noise may be far less. Only points where drift is
sought count, and none that's zero. If that leaves no point, there's no ceiling.

A slow cycle, such as an air conditioner makes, rises as a random walk does and then falls back. So a
value is read through the top of each band after the rise, as for a ceiling. If the bottom of the
figure's scatter is more than twice any of those, the random walk is ruled out. It's then not seen,
and no later stretch is tried.

## Your own recordings

A recording is a CSV file with a header. One column is the time, and each other column is a sensor,
unless you pick some with `--column`. A gap is an empty or NaN cell, or a jump in the time, and
nothing is filled in.

    time,x,y
    0.00,0.0121,-0.0040
    0.02,0.0087,
    0.04,0.0102,-0.0031

A sensor's unit goes by its column's name, in either letter case. It's rad/s if the name has `rad`
with no letter on either side, else deg/h if it has `deg/h` or `°/h`, and else deg/s. `--unit` takes
one of those three, and overrides every name.

The time column is the first with "time" or the word "seconds" in its name, or with a small `t`
that's alone or starts the name before `_`, a space, `(` or `[`. `t（ms）` counts too. Name any other
with `--time`. If there's no time column, give the readings a second with `--rate`.

Times are in seconds unless `--time-unit` or the column's name gives another unit. Any space or
punctuation sets that apart, as in `time_ms`, `Time（ms）` or `time–µs`. A plural name with minutes or
hours, such as `timestamps (h)` or `times (min)`, is refused until you give `--time-unit`.

A last line with no line ending is left out, since a stopped logger may have cut it short. Unless
it's blank, a warning gives its number. A file that's cut after a line break inside a quoted cell is
refused, and so is one with a damaged row.

Twelve hours at 1 kHz, which is 43 million rows, takes under 5 seconds and about 1.4 GB of memory.

### Poor time stamps

A time step is a gap if it's more than 40% off the usual one. That's one over `--rate` if you give
it, and otherwise comes from the stamps. Without `--rate`, a file is refused if its stamps show more
than 10 gaps, and those are also more than 1 in 100 of its steps.

A step that's exactly 40% off is never a gap, and stamps that are good to a millisecond show the same
gaps in any unit. With finer stamps, a step also gets an allowance for rounding, which is under a
microsecond for Unix times.

- **If rows were lost,** give `--rate`. The stamps still show the gaps, and only the unbroken runs of
  rows are averaged.
- **If the stamps are coarse or bursty, and no row was lost,** remove the time column and give
  `--rate`. While the column is there, its false gaps still cut the averages short, and a stamp that
  repeats gets the file refused.

## Judging a lot

`figures`, `report` and `plot` can judge each sensor against your limits. They take `--max-white` in
°/√h, `--max-bias` in °/h and `--max-walk` in °/h/√h, whatever the readings' unit.

    $ ./allan figures unit-a.csv unit-b.csv unit-c.csv --max-white 0.2 --max-bias 13
    sensor,noise,unit,value,low,high,from_s,to_s,at_most,limit,verdict
    unit-a,white,deg/sqrt(h),0.05166523,0.05157091,0.05175992,0.02,0.4,,0.2,pass
    unit-a,bias,deg/h,5.676481,5.563509,5.794213,1.28,20,,13,pass
    unit-a,walk,deg/h/sqrt(h),55.07322,46.60886,67.54241,160,1280,,,
    unit-b,white,deg/sqrt(h),0.1533989,0.1531115,0.1536873,0.02,0.64,,0.2,pass
    unit-b,bias,deg/h,12.90797,12.31134,13.57433,2,400,,13,unsure
    unit-b,walk,deg/h/sqrt(h),43.03688,33.6171,60.30686,500,2500,,,
    unit-c,white,deg/sqrt(h),0.3998218,0.398864,0.4007844,0.02,2.5,,0.2,fail
    unit-c,bias,deg/h,,,,,,25.69636,13,unsure
    unit-c,walk,deg/h/sqrt(h),605.7193,572.864,643.0655,8,640,,,
    $ echo $?
    3

The report ends each sensor's section with its verdicts. The plot has them in its table, and draws
each limit as a gray, dotted line.

A sensor that sticks looks quieter than it is, so a verdict also goes by *streaks*. A streak is 100
or more equal readings in a row. Gaps don't end one, and missing or skipped readings aren't counted.

| Verdict | When | Exit code, if it's the worst |
|-|-|-|
| `fail` | The readings never change, or the bottom of the figure's scatter is above the limit. | 3 |
| `pass` | Otherwise, the top of that scatter, or the ceiling (`at_most`), is at or under the limit, and at most 1 in 100 of the readings are in streaks. | 0 |
| `unsure` | The limit is within the scatter or under the ceiling, there's no evidence, or too many readings are in streaks. | 4 |

The whole output is printed or saved whatever the verdicts are. A refusal exits with 1 and a bad
option with 2, with no verdicts. That includes a `plot` with no point to draw.

If more than 1 in 100 of a sensor's readings are in streaks, each `pass` becomes `unsure`, and its
numbers and other verdicts stay. With or without limits, the report and the plot's table then have a
line like this, and `figures` says the same on standard error:

    It may be stuck or too coarse: 1,296,000 readings are in streaks.

## Skipping a warm-up or a bump

The first command below gives `unit-a` a warm-up, which makes its random walk read 81 and not 55.
Skipping the first half hour mends that:

    $ awk -F, -v OFS=, 'NR > 1 { $2 += 0.1 * exp(-$1 / 300) } 1' unit-a.csv > warm.csv
    $ ./allan report warm.csv | grep -E 'readings|random'
    warm: 1,440,000 readings at 50 Hz, 0 gaps
    random walk       80.6 °/h/√h  (scatter 73.5 to 89.3)      from τ = 32 to 320 s
    $ ./allan report warm.csv --skip :1800 | grep -E 'readings|random'
    warm: 1,350,000 readings at 50 Hz, 0 gaps, 90,000 skipped
    random walk       55.7 °/h/√h  (scatter 46.4 to 70.1)      from τ = 128 to 2500 s

`plot`, `report`, `points` and `figures` take `--skip FROM:TO`, any number of times. It leaves out
every sensor's readings from FROM seconds up to, but not including, TO. `:1800` starts at 0, and
`7200:` goes on to the end. Ranges may overlap, come in any order, or hold no row.

- Seconds count from each file's own first row, whatever the stamps' unit. Without stamps, each row
  comes one over `--rate` after the one before, and a blank line counts as a row.
- A row within a hundredth of the usual step of FROM or TO counts as on it.
- No average spans a skipped reading, so a bump that's skipped in the middle counts as a gap.
- The whole file is still checked, and still gives the rate. A sensor with nothing left is like one
  with no readings.
- The report's heading and the plot's table count the readings that remain, and those that were
  skipped. Missing readings are in neither count.

## Saving a result

Each command prints what it makes, unless you name a file with `-o`. That only replaces an empty
file, or one whole plot, report or list of points or figures with nothing before or after it. Any
other file may be a recording, so you have to remove it yourself, even if `simulate` made it.

These edits within a result go unnoticed, and are lost when it's replaced:

- **In a plot,** anything between its title and the note that ends it, except another `<svg>`.
- **In a report or a list,** a change to a name, a number, a verdict or the spacing, and rows, lines
  or sections that are added or removed, so long as it still looks like one that `allan` wrote. Text
  that's put at the start of a report's first line passes for a part of the sensor's name.

A save that's interrupted can leave a hidden file whose name ends in `.saving~`. The next save to the
same name removes it.

## How an answer can mislead

Most of these give no warning. So check the rate and the number of gaps, which the report and the
plot show and the lists don't. The program hasn't been tried on a real gyroscope's recording.

### A column's name can be misread

- **A sensor's unit that isn't recognized is taken for deg/s,** and no output says which unit was
  used. So `radians/s` reads far too low, and can pass, while `degrees/hour`, `deg / h` and `mdps`
  read far too high. `mrad/s` is taken for deg/s too, and `rad/h` and `rad1 (deg/s)` for rad/s. Give
  `--unit`, or convert the readings.
- **A time with no known unit is taken for seconds.** That includes milliseconds under a plain
  `timestamp`, and `ｍｓ` in full-width letters. Give `--time-unit`.
- **A factor in the time's unit is ignored,** so `time (10 ms)` is read as milliseconds.
- **With `--rate`, stamps under a name that isn't recognized show no gaps,** so lost time is averaged
  over. `t/s`, `# t`, `T` and `milliseconds` are such names. Give `--time`.

### The rate or the gaps can be wrong

- **`--rate` is believed over the stamps.** If it's a little off, so are the figures, and if it's far
  too low, a step that lost a row passes for a usual one.
- **Bursts of 100 rows or more, or fewer than 12 bursts, make too few gaps to be refused.** The file
  gets the rate within a burst, and wrong figures that can pass a bad sensor.
- **A slight change of rate may make no gap,** even from 100 to 66 Hz. Unequal steps are then
  averaged together.
- **A part that's skipped still sets the rate.** After a first half at 33 Hz is skipped, a second
  half at 50 Hz is taken for 40 Hz.
- **A log that lost every other row looks like a whole one** at half the rate.
- **Stamps in whole milliseconds make false gaps** from about 470 Hz up. Without `--rate`, a few
  steps of 7 and 3 ms can still make gaps at 200 Hz, since the usual step then reads slightly over 5
  ms.
- **A last line that was cut short is believed if it has a line ending.** Some editors and tools,
  such as `cut`, add the missing ending, so remove that line if you use one.

### The curve can hide the true noise

- **A figure reads high where noises overlap,** and its scatter doesn't cover that. So a good sensor
  can fail: `unit-a` gets a bias instability of 5.68 °/h for a true 5, and fails a limit of 5.5.
- **Scatter can put a ceiling too low,** since it's the lowest of many. In 100 eight-hour runs with
  a random walk of 10 °/h/√h, 5 got a ceiling under 10, and one got 6.6.
- **A filter can lower a ceiling or a figure,** so record without one if you can. With a time
  constant of 10 s, white noise of 0.3 °/√h got a ceiling of 0.03, and passed a limit of 0.2. Even
  with a bandwidth of 1 Hz, it got a ceiling of 0.273, and passed 0.295.
- **A filter that takes over 1 s to settle can pass for drift.**
- **Scatter in the tail can pass for white noise,** and then hides any drift before it. With
  `--min-pairs 1`, that happened to 2 of 200 sensors that had only bias instability. With the
  default, it happened to none of 1,700.
- **A slow or weak cycle can pass for random walk.** In eight hours with a true 20 °/h/√h, a sine of
  0.004 °/s is caught if its period is 10 minutes. At 30 minutes it's quoted as 47.7.
- **A cycle can make the best averaging time worse than no averaging.** One sensor with a 10-minute
  cycle is told to average for 1250 s, for 0.736 °/h, though its first point has 0.396 °/h.
- **A low `--min-pairs` can rule out a true random walk,** since the last points then scatter more.
  With `--min-pairs 1`, 7 of 481 true figures in 67-minute runs were lost. With the default, none
  was.

### Streaks don't always show a stuck sensor

- **A good sensor can have streaks,** if its readings are coarse, or are logged 100 times as fast as
  they're updated.
- **A stuck sensor is missed** if it sticks for under 100 readings at a time, or for at most 1% of
  them, or if its last digit still flickers.
- **Coarse readings with shorter streaks can still read too low,** and pass.

## What's proved, and what's tested

`stet prove` shows that a proved rule holds for every input that gets an answer. A rule that's only
tested is known to hold for the cases that `stet test --scripts` tries. Where a proof covers only
part of a rule, the last column has the rest.

| About | Proved | Only tested |
|-|-|-|
| Gaps | A time step is a gap exactly when it's more than 40% off the usual one, by more than is allowed for rounding. One that's more than 50% off always is. Without time stamps, no step is. | Working out each step, the usual one and the allowance. So that includes getting the same gaps in any unit. |
| Poor stamps | Without `--rate`, stamps with too many gaps are refused. With it, any number of gaps is allowed, and your rate is used. | That nothing is saved after a refusal. |
| Skipping | Just the readings in your ranges are taken out, with up to a microsecond allowed for rounding. Their values leave no trace, and each is counted as skipped. The rate and the stamps' gaps stay the same. With no range, nothing changes. | Which line is a file's first row, and that the allowance is enough. |
| Pairs | A point counts every pair that spans no gap, and no other. Its count of disjoint pairs is the most that could be chosen from those. | |
| Deviations | A point's deviation comes from just those pairs, each used once. No reading across a gap affects a pair. | That what's worked out for a pair is the difference of its two averages. |
| Points | An averaging length that's tried gets a point exactly when it has enough disjoint pairs. | Which lengths are tried. |
| Figures | A kind of noise gets a figure exactly when a stretch is long enough and holds its slope, where "Reading the results" says that it's sought, except for a random walk that a later band rules out. The figure is read only from the earliest such stretch, at its full length. | The fit that turns a stretch into a value. |
| Ceilings | Only a kind of noise with no figure gets a ceiling. It's the lowest value read through the top of a band, among the points that count. There's none only if no point counts. | That the formula is the textbook's. |
| Verdicts | Each verdict follows the table in "Judging a lot". A pass needs the sensor's own figure, or one of its own bands, to be within the limit, and at most 1 in 100 of its readings to be counted as in streaks. Raising a limit never makes a verdict worse. | Counting the readings in streaks. Telling that the readings never change, which goes by a first point of zero. |
| Exit code | The verdicts give 3 if any is `fail`, else 4 if any is `unsure`, and else 0. | That each command exits with that, after its whole output is written. |
| Your files | Only saving the output can change a file. Saving to a new name never replaces anything. A file that's already there is checked before it's replaced. | That the check tells a whole result from a file with anything else in it, or one that's being written, and is made again when the output is ready. |

For all of them, these steps are only tested: reading the options and the file, converting units,
working out the bands, handing the right readings to the proved code, and printing or drawing its
answers. So is the rule that the list, the report and the plot agree, and that limits change none of
their numbers.

The proofs don't rule these out:
- **A bad sensor can pass.** What's proved is that a verdict follows the curve, and not that the
  curve shows the sensor's true noise. See "How an answer can mislead".
- **A recording can be replaced at the last moment.** That takes a name that already held a file or a
  link, and a recording that takes its place between the last check and the end of the save.
  `/dev/stdout`, `/dev/fd/1` and `/dev/stderr` are written with no check.

The tests compare:
- the deviations with NIST's published test sets, and with a model that tries every pair, from the
  CSV file to what `points` prints, with and without `--skip`
- what each command prints with `--skip`, before and after the skipped values are changed, and with
  what it prints once they're erased from the file
- the gaps with a model in whole numbers, in each unit of time and from starts up to a Unix time
- the streaks with a model that tries every 100 readings in a row
- the bands, the figures and the ceilings with simulated sensors whose noise is known
- the ceilings and the verdicts with a model that works from what `points` and `figures` print
- the plot with its own axes. It's read back from the SVG, and each dot, curve, band and guide has to
  be within half a pixel of its place, in its sensor's color. So does each limit, in gray. The labels
  and the table are read too.

Refusing a damaged recording, leaving out a cut last line and choosing the best averaging time are
only tested too.
