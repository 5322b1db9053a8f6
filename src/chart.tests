import ./helpers { simulated }
import ./synthetic { Noise }

fn white_sensor(seed: Int) -> Sensor { simulated(Noise { white: 0.5 }, 10_000, seed) }

test "each sensor has a band and a curve, and each point tells its pairs" {
  sensors = [white_sensor(1), white_sensor(2)]
  picture = svg(sensors)
  expect picture.count("class='band'") == 2 and picture.count("class=\"curve\"") == 2
  expect picture.count("<circle") == sensors.sum(sensor => sensor.points.size)
  expect picture.count(" at 100 s; pairs: 8,001 (5 disjoint)</title>") == 2
}

test "a point of zero is left out, and the curve isn't drawn across it" {
  var sensor = white_sensor(1)
  sensor.points[3] = Point { ..sensor.points[3], deviation: 0.0, low: 0.0, high: 0.0 }
  picture = svg([sensor])
  expect picture.count("class=\"curve\"") == 2
  expect picture.count("<circle") == sensor.points.size - 1
  expect not picture.contains("NaN") and not picture.contains("inf")
}

test "a stuck sensor alone can't be plotted" {
  expect svg([simulated(Noise {}, 100, 1)]) fails NothingToPlot {}
}

test "the legend says why a stuck sensor has no curve" {
  expect svg([white_sensor(1), simulated(Noise {}, 100, 2)]).count(">the readings never change<")
    == 1
}

test "a name can't add markup" {
  picture = svg([Sensor { ..white_sensor(1), name: "<script>&\u{1}" }])
  expect not picture.contains("<script") and not picture.contains("\u{1}")
}

test "no two of many sensors share a color" {
  expect Set.of(List.filled_by(100, i => color_of(i))).size == 100
}

test "only a figure that was found gets a guide and a label" {
  picture = svg([white_sensor(1), simulated(Noise { walk: 300.0 }, 10_000, 1)])
  expect picture.count("class=\"guide\"") == 2 and picture.count("class=\"label\"") == 2
  expect picture.contains(" °/√h</text>") and picture.contains(" °/h/√h</text>")
  expect picture.count(">bias instability<") == 1  // That's the legend's heading.
}

test "the legend has every sensor, even one with no curve" {
  brief = simulated(Noise { white: 0.5 }, 5, 2)
  picture = svg([white_sensor(1), brief])
  expect picture.contains(">seed 1<") and picture.contains(">10,000 readings at 10 Hz, 0 gaps<")
  expect picture.count(">not seen<") == 2 and picture.contains(" s or more<")
  expect picture.count(" s, ±") == 1
  expect picture.contains(">seed 2<") and picture.contains(">too few pairs for any point<")
}

test "a long name keeps its end" {
  expect shortened("é".repeat(60) + "z") == "…" + "é".repeat(40) + "z"
}

test "scatter is half the band, rounded up" {
  stretch = noise.Stretch { first: 0, last: 9 }
  expect scatter(Figure { kind: :walk, stretch, value: 50.0, low: 45.0, high: 57.5 }) == "±13%"
}
