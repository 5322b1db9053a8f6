import ./helpers { simulated, stepped }
import ./picture { Element, Picture, Pixel }
import ./synthetic { Noise }

fn white_sensor(seed: Int) -> Sensor { simulated(Noise { white: 0.5 }, 10_000, seed) }

test "each sensor has a band and a curve, and each point tells its pairs" {
  sensors = [white_sensor(1), white_sensor(2)]
  picture = svg(sensors)
  expect picture.count("class='band'") == 2 and picture.count("class=\"curve\"") == 2
  expect picture.count("<circle") == sensors.sum(sensor => sensor.points.size)
  expect picture.count(" at 100 s; pairs: 8,001 (5 disjoint)</title>") == 2
}

test "a point of zero is left out, and the curve isn't drawn across it" {
  var sensor = white_sensor(1)
  sensor.points[3] = Point { ..sensor.points[3], deviation: 0.0, low: 0.0, high: 0.0 }
  picture = svg([sensor])
  expect picture.count("class=\"curve\"") == 2
  expect picture.count("<circle") == sensor.points.size - 1
  expect not picture.contains("NaN") and not picture.contains("inf")
}

test "a sensor that never changes can't be plotted alone" {
  expect svg([simulated(Noise {}, 100, 1)]) fails NothingToPlot {}
}

test "the legend says why a sensor that never changes has no curve" {
  expect svg([white_sensor(1), simulated(Noise {}, 100, 2)]).count(">the readings never change<")
    == 1
}

test "a name can't add markup" {
  picture = svg([Sensor { ..white_sensor(1), name: "<script>&\u{1}" }])
  expect not picture.contains("<script") and not picture.contains("\u{1}")
}

test "no two of many sensors share a color" {
  expect Set.of(List.filled_by(100, i => color_of(i))).size == 100
}

test "only a figure that was found gets a guide and a label" {
  picture = svg([white_sensor(1), simulated(Noise { walk: 300.0 }, 10_000, 1)])
  expect picture.count("class=\"guide\"") == 2 and picture.count("class=\"label\"") == 2
  expect picture.contains(" °/√h</text>") and picture.contains(" °/h/√h</text>")
  expect picture.count(">bias instability<") == 1  // That's the legend's heading.
}

test "the legend has every sensor, even one with no curve" {
  brief = simulated(Noise { white: 0.5 }, 5, 2)
  picture = svg([white_sensor(1), brief])
  expect picture.contains(">seed 1<") and picture.contains(">10,000 readings at 10 Hz, 0 gaps<")
  expect picture.count(">not seen<") == 2 and picture.contains(" s or more<")
  expect picture.count(" s, ±") == 1
  expect picture.contains(">seed 2<") and picture.contains(">too few pairs for any point<")
}

test "units whose paths differ only at the start can be told apart" {
  picture = svg([1, 2].map(unit => Sensor {
    ..white_sensor(unit),
    name: "unit-{unit}/2027-01-08/STATIC_ROOM_TEMPERATURE_OVERNIGHT/GYRO",
  }))

  expect picture.count("unit-1/") > picture.count("<title>unit-1/")
}

// The widths are Helvetica's, in thousandths of the font's size.
test "any name is in the table in full, clear of the figures and of the next row" {
  (letter, thousandths) = each(
    ("é", 556),
    ("8", 556),
    ("_", 556),
    ("w", 722),
    ("m", 833),
    ("O", 778),
    ("W", 944),
    ("陀", 1000),
  )
  name = "first" + letter.repeat(each(0, 20, 37, 38, 200)) + "last"
  picture = Picture(svg([Sensor { ..stepped(), name }, stepped()]))
  next = picture.text("stepped")
  lines = picture.elements.filter(
    element => element.get("x") == next.get("x")
      and legend_top < element.number("y") <= next.number("y")
  )

  expect lines.map(line => line.text).join("") == "{name}200,000 readings at 10 Hz, 0 gapsstepped"
  for i in 1..lines.size {
    expect lines[i].number("y") - lines[i - 1].number("y") >= 13.0
  }

  for line in lines {
    expect line.number("x") + 0.013 * F64(thousandths * line.text.count(letter)) < first_column
  }

  note = picture.elements.last() else panic("there's a note")
  expect next.number("y") + 26.0 <= note.number("y") < picture.elements[0].number("height")
}

test "scatter is half the band, rounded up" {
  stretch = noise.Stretch { first: 0, last: 9 }
  expect scatter(Figure { kind: :walk, stretch, value: 50.0, low: 45.0, high: 57.5 }) == "±13%"
}

// A short axis, curves of different lengths, and more sensors than the palette has colors.
fn each_scene() -> List<Sensor> {
  match each(0..4) {
    0 => [simulated(Noise { white: 0.5 }, 10, 1)]
    1 => [stepped()]
    2 => [
      simulated(Noise { white: 0.5, walk: 300.0 }, 20_000, 1),
      simulated(Noise { bias: 40.0 }, 3000, 2, 700),
      stepped(),
    ]
    else => List.filled_by(10, i => simulated(Noise { white: 0.01 * 9.0.powi(i) }, 300, i))
  }
}

fn are_at(drawn: [Pixel], expected: [Pixel]) -> Bool {
  drawn.size == expected.size and every i in 0..drawn.size { drawn[i].is_at(expected[i]) }
}

test "both axes are logarithmic, and grow to the right and upward" {
  picture = Picture(svg(each_scene()))
  for scale in [picture.x, picture.y] {
    for mark in scale.marks { expect scale.pixel(mark.value).is_near(mark.pixel, 0.5) }
    round_numbers = List.filled_by(9 * 20, i => scale.pixel(F64.from_decimal(i % 9 + 1, i / 9 - 5)))
    for line in scale.lines {
      expect round_numbers.any(pixel => (pixel - line).abs() <= 0.5)
    }
  }

  expect picture.at(2.0, 2.0).x > picture.at(1.0, 1.0).x
  expect picture.at(2.0, 2.0).y < picture.at(1.0, 1.0).y
  expect picture.text("Averaging time τ (s)").number("y") > picture.bottom_right.y
  expect picture.text("Allan deviation (°/h)").get("transform").ends_with("rotate(-90)")
}

test "a curve goes through its sensor's points" {
  sensors = each_scene()
  picture = Picture(svg(sensors))
  for sensor in sensors {
    [curve] = picture.drawn_for(sensor.name, "curve") else panic("it has one curve")
    expect are_at(
      curve.corners(),
      sensor.points.map(point => picture.at(point.tau, point.deviation)),
    )
  }
}

test "a dot is where its point is, and tells that point's numbers" {
  sensors = each_scene()
  picture = Picture(svg(sensors))
  var next =
    picture.elements.find_where(element => element.name == "circle") else panic("there are dots")
  for sensor in sensors {
    for point in sensor.points {
      while picture.elements[next].name != "circle" { next += 1 }
      (dot, tip) = (picture.elements[next], picture.elements[next + 1].text)
      next += 1

      center = Pixel { x: dot.number("cx"), y: dot.number("cy") }
      expect center.is_at(picture.at(point.tau, point.deviation))
      expect dot.get("fill") == picture.text(sensor.name).get("fill")

      [deviation, "°/h", "at", tau, "s;", "pairs:", pairs, disjoint, "disjoint)"] =
        tip.trim_prefix("{sensor.name}: ").words().list() else panic("{tip} isn't a point's")
      expect ((deviation.to_float() else 0.0) / point.deviation).is_near(1.0, 5e-4)
      expect ((tau.to_float() else 0.0) / point.tau).is_near(1.0, 5e-4)
      expect pairs.replace(",", "") == "{point.pairs}"
      expect disjoint.replace(",", "") == "({point.disjoint_pairs}"
    }
  }
}

test "a band goes out along the top of the intervals and back along the bottom, inside the frame" {
  sensors = each_scene()
  picture = Picture(svg(sensors))
  for sensor in sensors {
    [band] = picture.drawn_for(sensor.name, "band") else panic("it has one band")
    highs = sensor.points.map(point => picture.at(point.tau, point.high))
    lows = sensor.points.map(point => picture.at(point.tau, point.low))
    expect are_at(band.corners(), highs + lows.reversed())
    expect band.corners().all(corner => picture.is_in_frame(corner))
    expect band.get("fill") == band.get("stroke") and 0.1 <= band.number("opacity") <= 0.3
  }
}

// The curve of one kind of noise, in °/h (IEEE Std 952, annex C).
fn textbook(figure: Figure, tau: F64) -> F64 {
  hours = tau / 3600.0
  match figure.kind {
    :white => figure.value / hours.sqrt()
    :bias => figure.value * 0.664
    :walk => figure.value * (hours / 3.0).sqrt()
  }
}

// Where the figure's stretch starts and ends, in seconds.
fn ends_of(sensor: Sensor, figure: Figure) -> (F64, F64) {
  (sensor.points[figure.stretch.first].tau, sensor.points[figure.stretch.last].tau)
}

test "a guide is the textbook line for its figure, with a tick at each end of its stretch" {
  sensors = each_scene()
  picture = Picture(svg(sensors))
  for sensor in sensors {
    figures = noise.figures(sensor.points)
    guides = picture.drawn_for(sensor.name, "guide")
    expect guides.size == figures.size
    for i, figure in figures {
      (first, last) = ends_of(sensor, figure)
      line = [first / 2.5, last * 2.5].map(tau => picture.at(tau, textbook(figure, tau)))
      expect are_at(guides[i].corners(), line)

      ticks = picture.beside(guides[i], 1)
      expect ticks.get("stroke") == guides[i].get("stroke")
      expect are_at(
        ticks.corners(),
        [first, last].flat_map(tau => {
          middle = picture.at(tau, textbook(figure, tau))
          [-8.0, 8.0].map(down => Pixel { x: middle.x, y: middle.y + down })
        }),
      )
    }
  }
}

test "a label names its guide's noise and value, and a line joins it to that guide" {
  sensors = [simulated(Noise { white: 5.0, walk: 3000.0 }, 20_000, 1), stepped()]
  picture = Picture(svg(sensors))
  for sensor in sensors {
    figures = noise.figures(sensor.points)
    titles = picture.drawn_for(sensor.name, "label")
    expect titles.size == figures.size >= 2
    for i, figure in figures {
      (box, title, value) = (picture.beside(titles[i], -1), titles[i], picture.beside(titles[i], 1))
      expect title.text == figure.kind.title and value.text == report.quote(figure)
      expect box.get("stroke") == title.get("fill") and value.get("fill") == title.get("fill")
      for text in [title, value] {
        expect box.depth_of(Pixel { x: text.number("x"), y: text.number("y") }) > 0.0
      }

      (first, last) = ends_of(sensor, figure)
      halfway = (first * last).sqrt()
      expect picture.elements.any(
        line => line.name == "path"
          and line.get("stroke") == title.get("fill")
          and line.corners() is [from, to]
          and from.is_at(picture.at(halfway, textbook(figure, halfway)))
          and box.depth_of(to).abs() <= 1.5
      )
    }
  }
}

// The pixels along a line, and none of them far from the next.
fn pixels_along(line: Element) -> List<Pixel> {
  corners = line.corners()
  List.filled_by((corners.size - 1) * 100, i => {
    (from, to, share) = (corners[i / 100], corners[i / 100 + 1], F64(i % 100) / 99.0)
    Pixel { x: from.x + (to.x - from.x) * share, y: from.y + (to.y - from.y) * share }
  })
}

test "a label is inside the frame, and hides no curve, guide or other label" {
  sensors =
    List.filled_by(4, i => simulated(Noise { white: 0.5 + 0.1 * F64(i), walk: 1200.0 }, 30_000, i))
  picture = Picture(svg(sensors))
  boxes = picture.elements
    .filter(element => element.get("class") == "label")
    .map(title => picture.beside(title, -1))
  lines = picture.elements
    .filter(element => element.get("class") is "curve" | "guide")
    .flat_map(line => pixels_along(line))
  expect boxes.size == 8
  for box in boxes {
    expect lines.all(pixel => box.depth_of(pixel) < 0.0)
    for (across, down) in [(0.0, 0.0), (0.0, 1.0), (1.0, 0.0), (1.0, 1.0)] {
      corner = Pixel {
        x: box.number("x") + across * box.number("width"),
        y: box.number("y") + down * box.number("height"),
      }

      expect picture.is_in_frame(corner)
      expect boxes.all(other => other == box or other.depth_of(corner) < 0.0)
    }
  }
}

test "each row of the table has a line in its sensor's color, and is on the page" {
  sensors = each_scene()
  picture = Picture(svg(sensors))
  swatches = picture.elements.filter(element => element.get("stroke-width") == "4")
  expect swatches.size == sensors.size
  var free_from = picture.text("best averaging time").number("y")
  expect free_from > picture.text("Averaging time τ (s)").number("y")
  for i, sensor in sensors {
    name = picture.text(sensor.name)
    expect swatches[i].get("stroke") == name.get("fill")
    expect swatches[i].corners().all(end => 0.0 < name.number("y") - end.y < 10.0)
    expect name.number("y") - 13.0 >= free_from
    free_from = name.number("y") + 15.0
  }

  expect free_from < picture.elements[0].number("height")
}

test "the table has each figure and its stretch, or a ceiling, under its own heading" {
  var walking = Sensor { ..stepped(), name: "walking", gaps: 2 }
  walking.points.retain(point => 200.0 <= point.tau <= 1600.0)
  picture = Picture(svg([stepped(), walking]))
  (heading, for_stepped, for_walking) = each(
    ("white noise", "0.500 °/√h | 0.4 to 5 s, ±23%", "not seen | (at most 12.0 °/√h)"),
    ("bias instability", "5.00 °/h | 6.4 to 100 s, ±23%", "not seen | (at most 76.9 °/h)"),
    ("random walk", "300 °/h/√h | 125 to 2000 s, ±23%", "300 °/h/√h | 200 to 1600 s, ±23%"),
    ("best averaging time", "6.4 s | down to 3.32 °/h", "200 s | down to 40.8 °/h"),
  )
  x = picture.column(heading)
  expect picture.cell("stepped", x).join(" | ") == for_stepped
  expect picture.cell("walking", x).join(" | ") == for_walking
  expect picture.cell("walking", picture.text("walking").number("x"))
    == ["walking", "200,000 readings at 10 Hz, 2 gaps"]
}

test "long counts are written smaller, so that they end before the first column" {
  // Each width is the text's in Helvetica, at a size of 11.
  (gaps, skipped, text, full_width) = each(
    (0, 0, "29,200,000 readings at 10 Hz, 0 gaps, 0 skipped", 237.0),
    (20_000, 14_000_000, "29,200,000 readings at 10 Hz, 20,000 gaps, 14,000,000 skipped", 314.0),
  )
  line = Picture(svg([Sensor { ..stepped(), readings: 29_200_000, gaps, skipped }])).text(text)
  expect 10.0 <= line.number("font-size") <= 11.0
  expect line.number("x") + full_width * line.number("font-size") / 11.0 <= first_column - 8.0
}

fn lot() -> List<Sensor> {
  [stepped(), simulated(Noise {}, 100, 1), simulated(Noise {}, 5, 2)]
}

test "the table has each limit under its heading, and each verdict, even with no curve" {
  picture = Picture(svg(lot(), Limits { max_white: 0.3, max_walk: 375.1234 }))
  names = ["stepped", "seed 1", "seed 2"]
  for (heading, limit, words) in [
    ("white noise", "limit 0.3 °/√h", ["fail", "fail", "unsure"]),
    ("random walk", "limit 375.1234 °/h/√h", ["pass", "fail", "unsure"]),
  ] {
    x = picture.column(heading)
    expect picture.text(limit).number("x") == x
    for i, name in names { expect picture.cell(name, x).last() == words[i] }
  }

  expect names.map(name => picture.cell(name, picture.column("bias instability")).size) == [2, 0, 0]
}

test "with limits, no line of the table runs into the next, or off the page" {
  name = "long".repeat(each(1, 12, 30))
  picture = Picture(svg([Sensor { ..stepped(), name }] + lot(), Limits { max_white: 0.3 }))
  for x in [name_left, first_column] {
    lines = picture.elements.filter(
      element => element.get("x").to_float() == x and element.number("y") >= legend_top
    )
    for i in 1..lines.size {
      expect lines[i].number("y") - lines[i - 1].number("y") >= 13.0
    }

    note = picture.elements.last() else panic("there's a note")
    expect lines.all(line => line.number("y") + 13.0 <= note.number("y"))
    expect note.number("y") < picture.elements[0].number("height")
  }
}

test "a warning of streaks is under its sensor's counts, clear of the figures and the next row" {
  name = "long".repeat(each(1, 12))
  sensor = Sensor { ..stepped(), name, readings: 43_200_000, in_streaks: 41_296_000 }
  picture = Picture(svg([sensor, stepped()], each(Limits {}, Limits { max_white: 0.3 })))
  warning = picture.text("It may be stuck or too coarse: 41,296,000 readings are in streaks.")
  counts = picture.text("43,200,000 readings at 10 Hz, 0 gaps")
  expect warning.number("x") == counts.number("x")
  expect warning.number("y") == counts.number("y") + 15.0
  expect warning.number("y") + 26.0 <= picture.text("stepped").number("y")

  // It's 320 pixels wide in Helvetica, at a size of 11.
  expect warning.number("x") + 320.0 * warning.number("font-size") / 11.0 <= first_column - 8.0
}

fn only(kind: Kind, limit: Limit) -> Limits {
  match kind {
    :white => Limits { max_white: limit }
    :bias => Limits { max_bias: limit }
    :walk => Limits { max_walk: limit }
  }
}

test "a limit is its textbook line, gray and dotted, from edge to edge, with a label joined to it" {
  (kind, limit) = (each(Kind.all), each(0.001, 0.04, 3.0, 20.0, 700.0, 5e4))
  picture = Picture(svg([stepped()], only(kind, limit)))
  figure = Figure { ..noise.figures(stepped().points)[0], kind, value: limit }
  ends = [1e-3, 1e6].map(tau => picture.at(tau, textbook(figure, tau)))
  along = List.filled_by(10_000, i => Pixel {
    x: ends[0].x + (ends[1].x - ends[0].x) * F64(i) / 1e4,
    y: ends[0].y + (ends[1].y - ends[0].y) * F64(i) / 1e4,
  })

  [first, .., last] = along.filter(pixel => picture.is_in_frame(pixel)) else {
    expect picture.all_of("limit").is_empty() and picture.all_of("limit-label").is_empty()
    return
  }

  [line] = picture.all_of("limit") else panic("it has one line")
  expect are_at(line.corners(), [first, last])
  expect line.get("stroke") == "#666" and line.get("stroke-dasharray") == "0.1 5"

  label = picture.text("{kind.title} limit {limit} {kind.unit}")
  [from, to] = picture.beside(label, -2).corners() else panic("a line leads to it")
  expect along.any(pixel => pixel.is_at(from))
  expect picture.beside(label, -1).depth_of(to).abs() <= 1.5
}

test "limits of any size move no axis, curve, band or guide" {
  (sensors, limit) = (each_scene(), each(5e-324, 0.3, 90.0, F64.max_value()))
  drawing = svg(sensors, Limits { max_white: limit, max_bias: limit, max_walk: limit })
  (plain, judged) = (Picture(svg(sensors)), Picture(drawing))
  expect judged.x == plain.x and judged.y == plain.y
  for class in ["curve", "band", "guide"] { expect judged.all_of(class) == plain.all_of(class) }
  expect not drawing.contains("NaN") and not drawing.contains("inf")
}

test "limits keep their labels in a crowd, and no label covers them" {
  set_time_limit(120s)
  count = each(1, 120)
  sensors = List.filled_by(count, i => simulated(Noise { white: 0.5 * 1.05.powi(i) }, 1000, i))
  picture = Picture(svg(sensors, Limits { max_white: 0.5, max_bias: 80.0, max_walk: 900.0 }))
  boxes = picture.all_of("limit-label").map(label => picture.beside(label, -1))
  others = boxes + picture.all_of("label").map(label => picture.beside(label, -1))
  expect boxes.size == 3
  for box in boxes {
    (x, y, box_width) = (box.number("x"), box.number("y"), box.number("width"))
    for step in 0..=20 {
      for down in [0.0, box.number("height")] {
        edge = Pixel { x: x + box_width * F64(step) / 20.0, y: y + down }
        expect picture.is_in_frame(edge)
        expect others.all(other => other == box or other.depth_of(edge) < 0.0)
      }
    }
  }
}
