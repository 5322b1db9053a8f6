import ./helpers { filtered, ideal, simulated, stepped }
import ./results
import ./synthetic { Noise }

test "white noise alone never stops gaining from averaging" {
  report = text([simulated(Noise { white: 0.5 }, 100_000, 1)])
  expect report.starts_with("seed 1: 100,000 readings at 10 Hz, 0 gaps\n")
  expect report.contains("white noise       0.50")
  expect report.contains("\nbias instability  not seen    (at most ")
  expect report.contains(" °/h)\nrandom walk       not seen    (at most ")
  expect report.ends_with("The curve doesn't turn up within this recording.\n")
}

// The two kinds of noise cross at √3 × 0.5 / 300 hours, which is 10.4 seconds.
test "averaging helps until a random walk takes over" {
  sensor = simulated(Noise { white: 0.5, walk: 300.0 }, 100_000, 1)
  best = sensor.best_point() else panic("the curve has points")
  expect 8.0 <= best.tau <= 12.5
  expect text([sensor]).ends_with("Longer averages get worse.\n")
}

test "a sensor's filter doesn't hide that averaging helps" {
  report = text([filtered(Noise { white: 0.5 }, 100_000, 2, 50.0)])
  expect report.contains("white noise       0.4")
  expect not report.contains("helps up to about 0.1 s")
  expect report.ends_with("The curve doesn't turn up within this recording.\n")
}

// The two kinds of noise cross at 104 seconds. The slowest filters leave no white stretch.
test "the best time is the bottom of the valley, whatever the filter" {
  (stages, memory) = (each(1..=3), each(1.0, 3.0, 10.0, 30.0, 60.0))
  sensor = filtered(Noise { white: 0.5, walk: 30.0 }, 300_000, stages, memory)
  best = sensor.best_point() else panic("the curve has points")

  // These filters are so slow that they fill the valley in, and the curve never falls.
  if stages > 1 and memory == 60.0 {
    expect best.tau == 0.1
  } else {
    expect 50.0 <= best.tau <= 160.0
  }
}

// Rounding the filtered readings adds noise of its own, which falls before the filter's hump.
test "a dip before the white noise isn't the best time" {
  rounding = each(0.0, 0.001, 0.003, 0.01)
  points = ideal(tau => min(tau / 100.0, 1.0 / tau.sqrt()) + rounding / tau.sqrt())
  expect Sensor { ..stepped(), points }.best_point()?.tau == 10_000.0
}

test "averaging never helps a random walk, whatever its scatter" {
  for seed in 0..1000 {
    expect simulated(Noise { walk: 1.0 }, 1000, seed).best_point()?.tau == 0.1
  }
}

test "a sensor that never changes gets no advice on averaging" {
  expect text([simulated(Noise {}, 100, 1)]).ends_with("not seen\n\nThe readings never change.\n")
}

test "one deviation of zero doesn't mean that the readings never change" {
  var sensor = stepped()
  sensor.points[1] = analysis.Point { ..sensor.points[1], deviation: 0.0, low: 0.0, high: 0.0 }
  expect not text([sensor]).contains("never change")
}

test "a recording that's too short says so" {
  expect text([simulated(Noise {}, 1, 1)])
    == "seed 1: 1 reading at 10 Hz, 0 gaps\n\nNo averaging time has enough pairs.\n"
}

test "each figure is printed with its scatter and its own stretch" {
  expect text([stepped()]).lines().last_items(6)[..3] == [
    "white noise       0.500 °/√h  (scatter 0.400 to 0.625)  from τ = 0.4 to 5 s",
    "bias instability  5.00 °/h    (scatter 4.00 to 6.25)    from τ = 6.4 to 100 s",
    "random walk       300 °/h/√h  (scatter 240 to 375)      from τ = 125 to 2000 s",
  ]
}

test "the advice names the lowest point of the curve" {
  expect text([stepped()]).ends_with(
    "Averaging helps up to about 6.4 s, where the deviation is 3.32 °/h.\nLonger averages get worse.\n"
  )
}

// The best point's band is from 2.656 to 4.15.
test "a dip or a rise within the scatter doesn't change the advice" {
  var sensor = stepped()
  sensor.points.retain(point => point.tau <= 100.0)
  last = sensor.points.size - 1
  (deviation, low, high, outlook) = each(
    (2.0, 1.0, 4.2, "The curve doesn't turn up within this recording."),
    (5.0, 4.1, 6.0, "The curve doesn't turn up within this recording."),
    (5.0, 4.2, 6.0, "Longer averages get worse."),
  )
  sensor.points[last] = analysis.Point { ..sensor.points[last], deviation, low, high }
  expect text([sensor]).ends_with(" about 6.4 s, where the deviation is 3.32 °/h.\n{outlook}\n")
}

test "a point's numbers are each under their own heading" {
  expect points_csv([stepped()]).lines()[..5].last()
    == "stepped,0.4,4,47.43416,37.94733,59.29271,199993,25000"
  expect text([stepped()]).lines()[6].words().list()
    == ["0.4", "47.43", "37.95", "59.29", "199,993", "25,000"]
}

test "every sensor has a section of its own" {
  sensors = [stepped(), simulated(Noise { white: 0.5 }, 100, 1, 30)]
  expect text(sensors) == text(sensors[..1]) + "\n" + text(sensors[1..])
  expect text(sensors).contains("\nseed 1: 100 readings at 10 Hz, 3 gaps\n")
}

test "every section ends with its verdicts, even one with no points, and is still a report" {
  (sensor, bias, walk) = each(
    (stepped(), "pass", "fail"),
    (simulated(Noise {}, 100, 1), "fail", "fail"),
    (simulated(Noise {}, 1, 1), "unsure", "unsure"),
  )
  limits = Limits { max_bias: 12.3456789, max_walk: 2e-6 }
  judged = text([sensor], limits)
  expect judged == text([sensor]) + """

    {bias}: bias instability, limit 12.34568 °/h
    {walk}: random walk, limit 2.000000e-06 °/h/√h

    """
  expect text([sensor, sensor], limits) == "{judged}\n{judged}"
  expect results.is_whole(judged.bytes)
}
