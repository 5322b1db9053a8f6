# Sensor Noise Over Time

`allan` plots the overlapping Allan deviation of motionless gyroscopes. It shows how long averaging
helps each one, and reads its white noise, bias instability and random walk from the curve's slopes.

## Try it

    stet build && cp tmp/main tmp/allan && cd tmp

    ./allan simulate --hours 8 --white 0.05 --bias 5 --walk 60 --seed 1 -o unit-a.csv
    ./allan simulate --hours 8 --white 0.15 --bias 12 --walk 30 --seed 2 -o unit-b.csv
    ./allan simulate --hours 8 --white 0.4 --bias 0 --walk 600 --seed 3 -o unit-c.csv

    ./allan plot unit-a.csv unit-b.csv unit-c.csv -o noise.svg
    ./allan report unit-a.csv
    ./allan points unit-a.csv -o points.csv

`plot` overlays the sensors, with 95% bands, fitted guides and their values. Hover over a point in a
browser to see its pairs. `report` prints the points and the figures, and `points` lists the points
as CSV. `./allan plot --help` lists the options.

## Your own recordings

A recording is a CSV file with a header. One column is the time in seconds, and each other column is
a sensor, in deg/s.

    time,x,y
    0.00,0.0121,-0.0040
    0.02,0.0087,
    0.04,0.0102,-0.0031

- `--column` picks sensors, and `--unit` takes `rad/s` or `deg/h`.
- `--time` and `--time-unit` describe the time column. If there's none, give `--rate`.
- An empty or NaN cell, or a skip in the time, is a gap.

Twelve hours at 1 kHz, which is 43 million rows, takes about 9 seconds and 1.4 GB of memory.

## Reading the results

| Noise | Slope | Has to last for a factor of | Its figure is the guide's height |
|-|-|-|-|
| White noise (angle random walk) | −½ | 5 | at 1 s, in °/√h |
| Bias instability | 0 | 10 | divided by 0.664, in °/h |
| Random walk (of the rate) | +½ | 5 | at 3 s, in °/h/√h |

"Not seen" means that the curve has no such stretch, and not that the sensor has no such noise. A
figure's ± only covers scatter. Where another kind of noise overlaps its stretch, it reads high: the
first unit above gets 5.68 °/h for a true 5.

A *pair* is two neighboring averages. Pairs overlap, so a point also says how many are *disjoint*,
sharing no reading. It's left off if that's under 5, or under `--min-pairs`.

## What's proved, and what's tested

Proved:
- A recording is cut into runs that hold no gap, and that have each reading exactly once. Spotting
  gaps in the time stamps is only tested.
- A point's count of pairs is exactly the number that fit inside those runs, and so is its count of
  disjoint pairs. That the deviation is made of just those pairs is tested, against a model that
  tries every pair.
- Of the averaging lengths that are tried, one gets a point exactly when it has enough disjoint pairs.
- A noise figure comes only from a stretch that's long enough and holds its slope. The formula for
  the slope between two points, and the figure's value, are only tested.

Everything else is only tested: the deviations against NIST's published test sets, the bands and
figures against simulated sensors with known noise, reading CSV, writing the results, and refusing
to overwrite a recording. It hasn't been tried on a real gyroscope's recording.
