import ./helpers { simulated, stepped }
import ./picture { Picture, Pixel }
import ./synthetic { Noise }

fn white_sensor(seed: Int) -> Sensor { simulated(Noise { white: 0.5 }, 10_000, seed) }

test "each sensor has a band and a curve, and each point tells its pairs" {
  sensors = [white_sensor(1), white_sensor(2)]
  picture = svg(sensors)
  expect picture.count("class='band'") == 2 and picture.count("class=\"curve\"") == 2
  expect picture.count("<circle") == sensors.sum(sensor => sensor.points.size)
  expect picture.count(" at 100 s; pairs: 8,001 (5 disjoint)</title>") == 2
}

test "a point of zero is left out, and the curve isn't drawn across it" {
  var sensor = white_sensor(1)
  sensor.points[3] = Point { ..sensor.points[3], deviation: 0.0, low: 0.0, high: 0.0 }
  picture = svg([sensor])
  expect picture.count("class=\"curve\"") == 2
  expect picture.count("<circle") == sensor.points.size - 1
  expect not picture.contains("NaN") and not picture.contains("inf")
}

test "a stuck sensor alone can't be plotted" {
  expect svg([simulated(Noise {}, 100, 1)]) fails NothingToPlot {}
}

test "the legend says why a stuck sensor has no curve" {
  expect svg([white_sensor(1), simulated(Noise {}, 100, 2)]).count(">the readings never change<")
    == 1
}

test "a name can't add markup" {
  picture = svg([Sensor { ..white_sensor(1), name: "<script>&\u{1}" }])
  expect not picture.contains("<script") and not picture.contains("\u{1}")
}

test "no two of many sensors share a color" {
  expect Set.of(List.filled_by(100, i => color_of(i))).size == 100
}

test "only a figure that was found gets a guide and a label" {
  picture = svg([white_sensor(1), simulated(Noise { walk: 300.0 }, 10_000, 1)])
  expect picture.count("class=\"guide\"") == 2 and picture.count("class=\"label\"") == 2
  expect picture.contains(" °/√h</text>") and picture.contains(" °/h/√h</text>")
  expect picture.count(">bias instability<") == 1  // That's the legend's heading.
}

test "the legend has every sensor, even one with no curve" {
  brief = simulated(Noise { white: 0.5 }, 5, 2)
  picture = svg([white_sensor(1), brief])
  expect picture.contains(">seed 1<") and picture.contains(">10,000 readings at 10 Hz, 0 gaps<")
  expect picture.count(">not seen<") == 2 and picture.contains(" s or more<")
  expect picture.count(" s, ±") == 1
  expect picture.contains(">seed 2<") and picture.contains(">too few pairs for any point<")
}

test "a long name keeps its end" {
  expect shortened("é".repeat(60) + "z") == "…" + "é".repeat(40) + "z"
}

test "scatter is half the band, rounded up" {
  stretch = noise.Stretch { first: 0, last: 9 }
  expect scatter(Figure { kind: :walk, stretch, value: 50.0, low: 45.0, high: 57.5 }) == "±13%"
}

// A short axis, curves of different lengths, and more sensors than the palette has colors.
fn each_scene() -> List<Sensor> {
  match each(0..4) {
    0 => [simulated(Noise { white: 0.5 }, 10, 1)]
    1 => [stepped()]
    2 => [
      simulated(Noise { white: 0.5, walk: 300.0 }, 20_000, 1),
      simulated(Noise { bias: 40.0 }, 3000, 2, 700),
      stepped(),
    ]
    else => List.filled_by(10, i => simulated(Noise { white: 0.01 * 9.0.powi(i) }, 300, i))
  }
}

fn are_at(drawn: [Pixel], expected: [Pixel]) -> Bool {
  drawn.size == expected.size and every i in 0..drawn.size { drawn[i].is_at(expected[i]) }
}

test "both axes are logarithmic, and grow to the right and upward" {
  picture = Picture(svg(each_scene()))
  for scale in [picture.x, picture.y] {
    for mark in scale.marks { expect scale.pixel(mark.value).is_near(mark.pixel, 0.5) }
    round_numbers = List.filled_by(9 * 20, i => scale.pixel(F64.from_decimal(i % 9 + 1, i / 9 - 5)))
    for line in scale.lines {
      expect round_numbers.any(pixel => (pixel - line).abs() <= 0.5)
    }
  }

  expect picture.at(2.0, 2.0).x > picture.at(1.0, 1.0).x
  expect picture.at(2.0, 2.0).y < picture.at(1.0, 1.0).y
  expect picture.text("Averaging time τ (s)").number("y") > picture.bottom_right.y
  expect picture.text("Allan deviation (°/h)").get("transform").ends_with("rotate(-90)")
}

test "a curve goes through its sensor's points" {
  sensors = each_scene()
  picture = Picture(svg(sensors))
  for sensor in sensors {
    [curve] = picture.drawn_for(sensor.name, "curve") else panic("it has one curve")
    expect are_at(
      curve.corners(),
      sensor.points.map(point => picture.at(point.tau, point.deviation)),
    )
  }
}

test "a dot is where its point is, and tells that point's numbers" {
  sensors = each_scene()
  picture = Picture(svg(sensors))
  var next =
    picture.elements.find_where(element => element.name == "circle") else panic("there are dots")
  for sensor in sensors {
    for point in sensor.points {
      while picture.elements[next].name != "circle" { next += 1 }
      (dot, tip) = (picture.elements[next], picture.elements[next + 1].text)
      next += 1

      center = Pixel { x: dot.number("cx"), y: dot.number("cy") }
      expect center.is_at(picture.at(point.tau, point.deviation))
      expect dot.get("fill") == picture.text(sensor.name).get("fill")

      [deviation, "°/h", "at", tau, "s;", "pairs:", pairs, disjoint, "disjoint)"] =
        tip.trim_prefix("{sensor.name}: ").words().list() else panic("{tip} isn't a point's")
      expect ((deviation.to_float() else 0.0) / point.deviation).is_near(1.0, 5e-4)
      expect ((tau.to_float() else 0.0) / point.tau).is_near(1.0, 5e-4)
      expect pairs.replace(",", "") == "{point.pairs}"
      expect disjoint.replace(",", "") == "({point.disjoint_pairs}"
    }
  }
}

test "a band goes out along the top of the intervals and back along the bottom, inside the frame" {
  sensors = each_scene()
  picture = Picture(svg(sensors))
  for sensor in sensors {
    [band] = picture.drawn_for(sensor.name, "band") else panic("it has one band")
    highs = sensor.points.map(point => picture.at(point.tau, point.high))
    lows = sensor.points.map(point => picture.at(point.tau, point.low))
    expect are_at(band.corners(), highs + lows.reversed())
    expect band.corners().all(corner => picture.is_in_frame(corner))
    expect band.get("fill") == band.get("stroke") and 0.1 <= band.number("opacity") <= 0.3
  }
}
