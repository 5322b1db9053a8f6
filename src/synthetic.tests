import ./helpers { simulated }

// Whether the curve is within 6% of `theory` from 1 to 10 seconds.
fn follows(noise: Noise, theory: fn(F64) -> F64) -> Bool {
  points = simulated(noise, 200_000, 1).points.filter(point => 1.0 <= point.tau <= 10.0)
  points.size == 11
    and points.all(point => (point.deviation / theory(point.tau)).is_near(1.0, 0.06))
}

// These are the curves of IEEE Std 952, annex C, with τ in hours.
test "each kind of noise has its textbook curve" {
  expect follows(Noise { white: 0.2 }, tau => 0.2 / (tau / 3600.0).sqrt())
  expect follows(Noise { bias: 5.0 }, _ => 0.664 * 5.0)
  expect follows(Noise { walk: 30.0 }, tau => 30.0 * (tau / 3600.0 / 3.0).sqrt())
}
