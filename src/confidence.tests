import ./helpers { simulated }
import ./synthetic { Noise }

test "the quantiles match a printed table" {
  (degrees, lower, upper) = each(
    (1.0, 0.000982, 5.024),
    (5.0, 0.8312, 12.833),
    (100.0, 74.222, 129.561),
    (200.0, 162.728, 241.058),
  )
  expect (chi_squared_quantile(degrees, :lower) / lower).is_near(1.0, 2e-4)
  expect (chi_squared_quantile(degrees, :upper) / upper).is_near(1.0, 2e-4)
}

test "a run with one pair is one degree of freedom, and a shorter one is none" {
  all_runs = [Run { start: 0, end: 20 }, Run { start: 20, end: 39 }, Run { start: 40, end: 60 }]
  expect degrees_of_freedom(all_runs, 10) == 2.0
}

// NIST Special Publication 1065, table 5, whose `n` is one more than the number of readings.
test "a long run has slightly fewer degrees of freedom than NIST gives for a random walk" {
  (n, m) = (100_001.0, each(10.0, 100.0, 1000.0))
  nist = (n - 2.0) / m * ((n - 1.0).powi(2) - 3.0 * m * (n - 1.0) + 4.0 * m * m) / (n - 3.0).powi(2)
  degrees = degrees_of_freedom([Run { start: 0, end: 100_000 }], m.to_int_clamped(1, 1000))
  expect 0.9 <= degrees / nist <= 0.96
}

// The share of points, over many recordings, whose band holds the true deviation.
fn coverage(noise: Noise, rows_between_gaps: Int?, truth: fn(F64) -> F64) -> F64 {
  points = List
    .filled_by(200, seed => simulated(noise, 1000, seed, rows_between_gaps))
    .flat_map(sensor => sensor.points)
  F64(points.count(point => point.low <= truth(point.tau) <= point.high)) / F64(points.size)
}

test "the bands hold the truth about 95% of the time, or a little more" {
  period: Int? = each(none, 130)
  expect 0.95 <= coverage(Noise { white: 1.0 }, period, tau => 60.0 / tau.sqrt()) <= 0.99

  // The second term is there because the walk moves in steps of a tenth of a second.
  walk = coverage(Noise { walk: 60.0 }, period, tau => (tau / 3.0 + 0.01 / (6.0 * tau)).sqrt())
  expect 0.94 <= walk <= 0.98
}
