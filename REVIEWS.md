# Reviews

## 2027-01-09, after `--skip`

Two bugs, both on the edge of a rule about time stamps. The program wasn't changed.

### Tried

- 1,500 random files with `--skip`, against a separate model in exact fractions: every time unit,
  Unix times, jitter, lost rows, missing readings and no stamps. All points and counts agreed.
- Some 25 spellings of a range, some 50 odd headers, and README.md's examples of judging and
  skipping. A plot with skips and limits was looked at in a browser.
- `-o` to a recording, links to one, its descriptors, a file being written, a pipe and a full disk.
  Input that was cut short, doubled, replaced while being read, or the program's own output. No
  recording was harmed, and the damaged ones were refused.
- 2,400 simulated sensors of known noise, and filtered, quantized, vibrating and stuck ones.
- Twelve hours at 1 kHz with skips (5 s), and a plot of 500 sensors with limits (4 s).

### Bugs

**1. With stamps in seconds, a step that's exactly 40% off is often taken for a gap.** That loses
figures and changes verdicts. At 200 Hz, stamps that are good to a millisecond make such steps, of 3
and 7 ms, all the time. Here every thousandth stamp is 2 ms late, and no row is lost:

    allan simulate --hours 2 --rate 200 --white 0.05 --bias 5 --walk 60 -o s.csv
    awk -F, 'NR == 1 { print "time_ms,z"; next }
      { i = NR - 2; print 5 * i + 2 * (i % 1000 == 500) "," $2 }' s.csv > ms.csv
    awk -F, 'NR == 1 { print "time,z"; next } { printf "%.3f,%s\n", $1 / 1000, $2 }' ms.csv > sec.csv
    allan report ms.csv sec.csv --rate 200 --max-walk 100

The two files hold the same times and readings, so both should get the first row below. README.md
and NOTES.md make a gap only of a step that's *more* than 40% off, and rule 2 uses every pair.

| File | Gaps | Bias instability (true 5) | Random walk (true 60) | Verdict |
|-|-|-|-|-|
| `ms.csv` | 0 | 5.66 | 57.9 | `pass` |
| `sec.csv` | 2,016 | not seen | 104 | `unsure` |

With a third of the stamps 1 ms early or late at random, the file in seconds got 46,382 gaps, lost
both figures, and was told to average for 0.4 s and not 4 s. The one in milliseconds got no gap.
A small case: the stamps 0.100, 0.105, 0.112, 0.115 and 0.120 with `--rate 200` get 1 gap, and not 0.

**2. With Unix times, `--skip` can misplace a row that's exactly a hundredth of a step from FROM or
TO.** It costs at most one reading at each end of a range. Here the row at 5 s is 1 ms early, at
10 Hz, and holds a bump:

    awk 'BEGIN { print "time,z"; for (i = 0; i <= 100; i++)
      printf "%.3f,%d\n", 1800000000.2 + i / 10 - (i == 50) / 1000, i == 50 ? 1000 : i % 2 }' > e.csv
    allan report e.csv --skip 5:6
    allan report e.csv --skip :5

That row counts as on 5 s, by the ticket, and NOTES.md says that rounding doesn't lose it. So `5:6`
should skip 10 readings, for a first deviation of 2546 °/h, and `:5` should skip 50. The same file
gets just that if its stamps start at 0.2. As it is, `5:6` skips 9 and keeps the bump, for
268100 °/h, and `:5` skips 51, one of them outside the range. `--rate 10` doesn't help.

### For the owner to decide

README.md or NOTES.md allows each of these, so none is counted as a bug, but each gives a wrong
answer with no warning. Unless it says otherwise, the sensor has white noise of 0.3 °/√h, and is
recorded for an hour at 50 Hz.

- **A sensor that sticks partway passes.** This is the known fault, and it goes as far as a dead
  sensor: one that reads 0 once, and then 0.01 for eight hours, passes all three limits with exit
  code 0. A stuck sensor with one bump passes `--max-white 0.2` too.
- **A unit that isn't recognized is taken for deg/s.** Under `z (radians/s)` the sensor reads 0.005
  and passes 0.2. `degrees/hour`, `deg / h` and `mdps` read far too high. `rad1 (deg/s)` is read as
  rad/s. No output says which unit was used. Should it?
- **A time column with no unit is taken for seconds.** With milliseconds under `timestamp`, the
  ceiling on random walk falls from 11.5 to 0.36. `figures` doesn't print the rate that would show it.
- **Stamps that come in bursts of 100 rows aren't refused.** The sensor reads 0.067, and passes 0.2.
  The report shows 1000 Hz and 1,799 gaps, but `figures` shows neither.
- **`--rate` is believed over the stamps.** With `--rate 65`, the sensor reads 0.264, and passes 0.28.
- **A skipped part still sets the rate,** as the ticket asks. After a first half at 33 Hz is skipped,
  the rest is taken for 40 Hz, reads 0.336, and fails 0.32.
- **A slow filter lets a noisy sensor pass.** With a time constant of 30 s, it gets a ceiling of
  0.006, and a random walk of 36 that it doesn't have.
- **So do coarse readings,** which README.md doesn't warn of. Rounded to steps of 0.25 °/s, seven
  times its noise, the sensor nearly always reads 0. It gets 0.049, and passes 0.2.
- **Scatter and overlap move verdicts both ways.** In 200 four-hour runs at 10 Hz, with white noise
  of 0.1, bias instability of 5 and a random walk of 50, six got a ceiling under 50, and all 129 that
  got a figure for bias instability would fail a limit of 5.
- **Scatter in the tail can pass for white noise.** With `--min-pairs 1`, 2 of 200 sensors that had
  only bias instability got a white noise of about 1.4 °/√h, and lost their real figure. With the
  default, none of 1,700 got a white noise.

## 2027-01-09, a second look

Three more bugs: one in what `-o` replaces, and two in reading the time's unit from its name. The
program wasn't changed, so the two above are still open.

### Tried

- `-o` to a file that holds a result and something else, a dangling link, a folder and a 255-byte
  name. Six saves to one name at once. A save that was interrupted or killed left only a hidden
  `.saving~` file, which the next save to that name removed.
- Some 75 headers, and 35 small files with odd line endings, quotes, encodings and numbers.
- 3,660 sensors from a separate generator, whose 1/f noise is made by FFT and not as `simulate` makes
  it. For pure noise the middle figure was within 1% of the truth, and at every averaging length
  that was checked the 95% band held the true deviation in at least 93.8% of 500 runs.
- 72 sensors with a slow cycle, such as an air conditioner makes.
- 4,000 random files with readings from 5e-324 to 1e100, a quarter of them damaged, through `plot`,
  `report` and `figures`. There was no panic, NaN or invalid SVG, and the exit codes agreed but for
  plots with nothing to draw.
- A plot of 11 sensors with markup, control characters and other alphabets in their names, looked at
  in a browser. 20,000 columns, and 1.3 million gaps, each in under a second.

### Bugs

The first two use this recording:

    allan simulate --hours 8 --white 0.05 --bias 5 --walk 60 -o s.csv

**1. `-o` destroys a file that has a result near its start, whatever else it holds, even a
recording.** Here one file keeps a unit's report above its readings, and a data sheet has a plot
inside it:

    { allan report s.csv; cat s.csv; } > unit7.txt
    allan report s.csv -o unit7.txt

    { echo '<svg xmlns="http://www.w3.org/2000/svg"><title>Data sheet</title><text>Mine</text>'
      allan plot s.csv; echo '</svg>'; } > sheet.svg
    allan plot s.csv -o sheet.svg

Both saves should be refused, with exit code 1. README.md and NOTES.md let `-o` replace only an empty
file or an earlier result, and neither of these is one or can be made again. Rule 6 protects the
recording too, and its one exception is another case. Both exit with 0 and no warning. `unit7.txt`
goes from 1,440,060 lines to 59, and `sheet.svg` loses all that the user drew. The same happens to a
list from `figures` with a recording after it.

**2. A time unit in full-width brackets is ignored, so a bad sensor passes.** Chinese and Japanese
keyboards type such brackets, and they look much like plain ones:

    awk -F, 'NR == 1 { print "Time（ms）,z"; next } { print 20 * (NR - 2) "," $2 }' s.csv > wide.csv
    sed '1s/.*/Time(ms),z/' wide.csv > plain.csv
    allan figures plain.csv --max-walk 20
    allan figures wide.csv --max-walk 20

Both should get the first row below. NOTES.md says that the time's unit is the one in its name, and
`ms` is a known one. A sensor's unit is found in the same brackets, as in `z（rad/s）`.

| File | Rate | White noise (true 0.05) | Random walk (true 60) | Verdict | Exit code |
|-|-|-|-|-|-|
| `plain.csv` | 50 Hz | 0.0517 | 55.1 | `fail` | 3 |
| `wide.csv` | 0.05 Hz | 1.63 | 1.74 | `pass` | 0 |

There's no warning, and `figures` doesn't print the rate. `time【ms】`, `time–ms` with an en dash, and
`time ms` with a no-break space are taken for seconds too.

**3. A plural name with minutes or hours is refused.** This is minor, since the message says to give
`--time-unit`.

    printf 'timestamps (h),z\n0,1\n1,2\n' > h.csv
    allan report h.csv

It should be read in hours, as `timestamp (h)` is. By NOTES.md only a name with two units needs
`--time-unit`, and this has one. It exits with 1, saying that the unit "isn't clear". So do
`times (min)` and `Timestamps_min`.

### For the owner to decide

README.md or NOTES.md allows each of these, or doesn't say, but each misleads with no warning.

- **A slow cycle is quoted as random walk, and fails a good sensor.** Add a sine of 0.004 °/s with a
  period of 60 s to `simulate --hours 8 --walk 20`. Its ceiling of 27 becomes a figure of 245 (scatter
  239 to 251), which fails a limit of 100. Yet the later points of that same curve still allow at
  most 27. Should a figure be quoted if its line runs far above the curve's own bands?
- **A cycle can make the best averaging time worse than no averaging.** Add a sine of 0.02 °/s with a
  period of 600 s to `simulate --hours 8 --rate 1 --white 0.002 --bias 0.01 --walk 0`. The report says
  that averaging helps up to 1250 s, for 0.736 °/h, though its first point has 0.396 °/h at 1 s.
- **A factor in the time's unit is ignored.** `time (10 ms)` is read as milliseconds, so `s.csv` is
  taken for 500 Hz, reads 0.0163 for a true 0.05, and passes `--max-white 0.02`. `time (100 ns)` and
  `time (0.1 s)` lose their factors too. Should such a name be refused?
- **With `--rate`, stamps under a name that isn't recognized hide their gaps.** A file with `t/s`,
  `# t`, `T` or `milliseconds` is told to "give --time or --rate". Under `t/s`, with `--rate 50 -c z`,
  ten lost minutes were reported as 0 gaps and averaged over. `--time t/s` found them.
- **An ordinary filter can let a sensor pass,** and not only a slow one. With a bandwidth of 1 Hz,
  white noise of 0.3 °/√h got a ceiling of 0.273, and passed 0.295.
