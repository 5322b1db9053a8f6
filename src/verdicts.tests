import ./helpers { ideal, simulated, stepped }
import ./synthetic { Noise }

// The float that's next below this one.
fn just_under(number: F64) -> F64 { F64.from_bits(number.bits() - 1) }

test "a figure fails above its scatter and passes under it, to the last bit" {
  (sensor, kind) = (stepped(), each(Kind.all))
  :figure(figure) = noise.evidence(sensor.points, kind) else panic("it has all three")
  limits = [just_under(figure.low), figure.low, figure.value, just_under(figure.high), figure.high]
  expect limits.map(limit => judge(sensor, kind, limit).word).join(" ")
    == "fail unsure unsure unsure pass"
}

test "a ceiling passes at the limit, and never fails" {
  (sensor, kind) = (Sensor { ..stepped(), points: ideal(tau => tau) }, each(Kind.all))
  :ceiling(ceiling) = noise.evidence(sensor.points, kind) else panic("it's too steep for a figure")
  expect [1e-300, just_under(ceiling), ceiling].map(limit => judge(sensor, kind, limit))
    == [:unsure, :unsure, :passed]
}

test "whatever the limit, a sensor that never changes fails and one with no evidence is unsure" {
  (kind, limit) = (each(Kind.all), each(5e-324, 1.0, F64.max_value()))
  expect judge(simulated(Noise {}, 1000, 1), kind, limit) is :failed

  // These have no point, no point from 1 s on, and too few readings to show that they never change.
  for (white, rows) in [(0.5, 5), (0.5, 30), (0.0, 5)] {
    expect judge(simulated(Noise { white }, rows, 1), kind, limit) is :unsure
  }
}

test "the exit code is that of the worst verdict, wherever it is" {
  (good, brief, dead) = (stepped(), simulated(Noise {}, 5, 1), simulated(Noise {}, 100, 1))
  loose = Limits { max_walk: 1000.0 }
  expect exit_code([good, good], loose) == 0
  expect exit_code([good, brief, good], loose) == 4
  expect exit_code([brief, dead], loose) == 3 and exit_code([dead, brief, good], loose) == 3
  expect exit_code([good], Limits { ..loose, max_bias: 5.0 }) == 4
  expect exit_code([good], Limits { max_white: 0.1, max_bias: 5.0, max_walk: 1000.0 }) == 3
  expect exit_code([brief, dead], Limits {}) == 0
}
