import ./helpers { simulated }
import ./synthetic { Noise }

test "white noise alone never stops gaining from averaging" {
  report = text([simulated(Noise { white: 0.5 }, 100_000, 1)])
  expect report.starts_with("seed 1: 100,000 readings at 10 Hz, 0 gaps\n")
  expect report.contains("white noise       0.50")
  expect report.contains("bias instability  not seen\nrandom walk       not seen\n")
  expect report.ends_with("The curve doesn't turn up within this recording.\n")
}

// The two kinds of noise cross at √3 × 0.5 / 300 hours, which is 10.4 seconds.
test "averaging helps until a random walk takes over" {
  sensor = simulated(Noise { white: 0.5, walk: 300.0 }, 100_000, 1)
  best = sensor.best_point() else panic("the curve has points")
  expect 8.0 <= best.tau <= 12.5
  expect text([sensor]).ends_with("Longer averages get worse.\n")
}

test "a stuck sensor gets no advice on averaging" {
  expect text([simulated(Noise {}, 100, 1)]).ends_with("not seen\n\nThe readings never change.\n")
}

test "a recording that's too short says so" {
  expect text([simulated(Noise {}, 1, 1)])
    == "seed 1: 1 reading at 10 Hz, 0 gaps\n\nNo averaging time has enough pairs.\n"
}
