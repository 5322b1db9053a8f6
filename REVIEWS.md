# Reviews

## 2027-01-09, after `--skip`

Two bugs, both on the edge of a rule about time stamps. The program wasn't changed.

### Tried

- 1,500 random files with `--skip`, against a separate model in exact fractions: every time unit,
  Unix times, jitter, lost rows, missing readings and no stamps. All points and counts agreed.
- Some 25 spellings of a range, some 50 odd headers, and README.md's examples of judging and
  skipping. A plot with skips and limits was looked at in a browser.
- `-o` to a recording, links to one, its descriptors, a file being written, a pipe and a full disk.
  Input that was cut short, doubled, replaced while being read, or the program's own output. No
  recording was harmed, and the damaged ones were refused.
- 2,400 simulated sensors of known noise, and filtered, quantized, vibrating and stuck ones.
- Twelve hours at 1 kHz with skips (5 s), and a plot of 500 sensors with limits (4 s).

### Bugs

**1. With stamps in seconds, a step that's exactly 40% off is often taken for a gap.** That loses
figures and changes verdicts. At 200 Hz, stamps that are good to a millisecond make such steps, of 3
and 7 ms, all the time. Here every thousandth stamp is 2 ms late, and no row is lost:

    allan simulate --hours 2 --rate 200 --white 0.05 --bias 5 --walk 60 -o s.csv
    awk -F, 'NR == 1 { print "time_ms,z"; next }
      { i = NR - 2; print 5 * i + 2 * (i % 1000 == 500) "," $2 }' s.csv > ms.csv
    awk -F, 'NR == 1 { print "time,z"; next } { printf "%.3f,%s\n", $1 / 1000, $2 }' ms.csv > sec.csv
    allan report ms.csv sec.csv --rate 200 --max-walk 100

The two files hold the same times and readings, so both should get the first row below. README.md
and NOTES.md make a gap only of a step that's *more* than 40% off, and rule 2 uses every pair.

| File | Gaps | Bias instability (true 5) | Random walk (true 60) | Verdict |
|-|-|-|-|-|
| `ms.csv` | 0 | 5.66 | 57.9 | `pass` |
| `sec.csv` | 2,016 | not seen | 104 | `unsure` |

With a third of the stamps 1 ms early or late at random, the file in seconds got 46,382 gaps, lost
both figures, and was told to average for 0.4 s and not 4 s. The one in milliseconds got no gap.
A small case: the stamps 0.100, 0.105, 0.112, 0.115 and 0.120 with `--rate 200` get 1 gap, and not 0.

**2. With Unix times, `--skip` can misplace a row that's exactly a hundredth of a step from FROM or
TO.** It costs at most one reading at each end of a range. Here the row at 5 s is 1 ms early, at
10 Hz, and holds a bump:

    awk 'BEGIN { print "time,z"; for (i = 0; i <= 100; i++)
      printf "%.3f,%d\n", 1800000000.2 + i / 10 - (i == 50) / 1000, i == 50 ? 1000 : i % 2 }' > e.csv
    allan report e.csv --skip 5:6
    allan report e.csv --skip :5

That row counts as on 5 s, by the ticket, and NOTES.md says that rounding doesn't lose it. So `5:6`
should skip 10 readings, for a first deviation of 2546 °/h, and `:5` should skip 50. The same file
gets just that if its stamps start at 0.2. As it is, `5:6` skips 9 and keeps the bump, for
268100 °/h, and `:5` skips 51, one of them outside the range. `--rate 10` doesn't help.

### For the owner to decide

README.md or NOTES.md allows each of these, so none is counted as a bug, but each gives a wrong
answer with no warning. Unless it says otherwise, the sensor has white noise of 0.3 °/√h, and is
recorded for an hour at 50 Hz.

- **A sensor that sticks partway passes.** This is the known fault, and it goes as far as a dead
  sensor: one that reads 0 once, and then 0.01 for eight hours, passes all three limits with exit
  code 0. A stuck sensor with one bump passes `--max-white 0.2` too.
- **A unit that isn't recognized is taken for deg/s.** Under `z (radians/s)` the sensor reads 0.005
  and passes 0.2. `degrees/hour`, `deg / h` and `mdps` read far too high. `rad1 (deg/s)` is read as
  rad/s. No output says which unit was used. Should it?
- **A time column with no unit is taken for seconds.** With milliseconds under `timestamp`, the
  ceiling on random walk falls from 11.5 to 0.36. `figures` doesn't print the rate that would show it.
- **Stamps that come in bursts of 100 rows aren't refused.** The sensor reads 0.067, and passes 0.2.
  The report shows 1000 Hz and 1,799 gaps, but `figures` shows neither.
- **`--rate` is believed over the stamps.** With `--rate 65`, the sensor reads 0.264, and passes 0.28.
- **A skipped part still sets the rate,** as the ticket asks. After a first half at 33 Hz is skipped,
  the rest is taken for 40 Hz, reads 0.336, and fails 0.32.
- **A slow filter lets a noisy sensor pass.** With a time constant of 30 s, it gets a ceiling of
  0.006, and a random walk of 36 that it doesn't have.
- **So do coarse readings,** which README.md doesn't warn of. Rounded to steps of 0.25 °/s, seven
  times its noise, the sensor nearly always reads 0. It gets 0.049, and passes 0.2.
- **Scatter and overlap move verdicts both ways.** In 200 four-hour runs at 10 Hz, with white noise
  of 0.1, bias instability of 5 and a random walk of 50, six got a ceiling under 50, and all 129 that
  got a figure for bias instability would fail a limit of 5.
- **Scatter in the tail can pass for white noise.** With `--min-pairs 1`, 2 of 200 sensors that had
  only bias instability got a white noise of about 1.4 °/√h, and lost their real figure. With the
  default, none of 1,700 got a white noise.
