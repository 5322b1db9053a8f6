import ./helpers { filtered, ideal, simulated }
import ./report
import ./synthetic { Noise }

fn kinds(points: [Point]) -> List<Kind> { figures(points).map(figure => figure.kind) }

fn quotes(points: [Point]) -> List<Text> {
  figures(points).map(figure => "{figure.value.to_fixed(3)} {figure.kind.unit}")
}

// The same curve, with each time multiplied by `scale`.
fn slowed(points: [Point], scale: F64) -> List<Point> {
  points.map(point => Point { ..point, tau: point.tau * scale })
}

test "a straight line gives its textbook figure, and no other" {
  expect quotes(ideal(tau => 0.2 / (tau / 3600.0).sqrt())) == ["0.200 °/√h"]
  expect quotes(ideal(_ => 0.664 * 5.0)) == ["5.000 °/h"]
  expect quotes(ideal(tau => 30.0 * (tau / 3600.0 / 3.0).sqrt())) == ["30.000 °/h/√h"]
}

test "a guide lies on the line that it was fitted to" {
  wanted = each(Kind.all).slope
  points = ideal(tau => 7.0 * tau.pow(wanted))
  expect figures(points)[0].guide_at(40.0).is_near(7.0 * 40.0.pow(wanted), 1e-9)
}

test "a flat guide lies on the floor, and isn't lifted by the ends of its stretch" {
  points = ideal(tau => (1.0 / tau + 1.0 + tau / 3000.0).sqrt())
  bias = figures(points).first_where(figure => figure.kind is :bias) else panic("it's flat")
  expect bias.guide_at(1.0).is_near(1.0, 0.03)
}

test "other slopes give no figure" {
  other = each(-1.0, -0.62, -0.38, -0.12, 0.12, 0.38, 0.62, 1.0)
  expect kinds(ideal(tau => tau.pow(other))).is_empty()
}

test "the bottom of a valley isn't bias instability" {
  expect kinds(ideal(tau => (30.0 / tau + tau / 30.0).sqrt())) == [:white, :walk]
}

test "a slope has to last for a factor of 5, and a flat stretch for a factor of 10" {
  falling = ideal(tau => 1.0 / tau.sqrt())
  expect kinds(falling[..4]).is_empty() and kinds(falling[..5]) == [:white]

  flat = slowed(ideal(_ => 1.0), 10.0)
  expect kinds(flat[..7]).is_empty() and kinds(flat[..8]) == [:bias]
  expect kinds([]).is_empty()
}

test "a spike ends a stretch" {
  points = ideal(tau => if tau == 100.0 { 2.0 } else { 1.0 })
  expect points[figures(points)[0].stretch.last].tau == 80.0
}

test "a filter's shelf before the white noise isn't bias instability" {
  expect kinds(ideal(tau => 1.0 / max(tau, 2.0).sqrt())) == [:white]
}

// At 1 kHz, from 16 Hz down to 2.5 Hz. The random walk takes over before any white stretch shows.
test "behind a filter, the only figure is the true random walk" {
  (stages, memory) = (each(1..=3), each(10.0, 32.0, 64.0))
  points = filtered(Noise { white: 0.01, walk: 600.0 }, 400_000, stages, memory, 0.001).points
  found = figures(points)
  expect found.map(figure => figure.kind) == [:walk]
  expect (found[0].value / 600.0).is_near(1.0, 0.15)
}

test "with no white stretch, drift is read from the first point that's printed as 1 s or more" {
  kind = each(Kind.bias, Kind.walk)
  (scale, first) =
    each((1.0, 7), (0.9999999, 7), (0.99995, 7), (0.9999499, 8), (0.9996, 8), (1.0004, 7))
  points = slowed(ideal(tau => tau.pow(kind.slope)), scale)
  expect figures(points).map(figure => (figure.kind, figure.stretch.first)) == [(kind, first)]

  sensor = analysis.Sensor { name: "z", interval: scale / 10.0, readings: 200_000, gaps: 0, points }
  printed = report.text([sensor]).lines()[3..].map(line => line.words().first()?.to_float())
  expect printed.find_where(tau => tau is some(seconds) and seconds >= 1.0) == first
}

test "after a white stretch, drift is read however early it starts" {
  kind = each(Kind.bias, Kind.walk)
  points = ideal(tau => tau.pow(if tau < 1.0 { -0.5 } else { kind.slope }))
  expect kinds(slowed(points, 1e-5)) == [:white, kind]
}

// A random walk of 60 °/h/√h from 1 to 100 s, whose scatter goes down to 48, and a cliff after it.
// The band of one later point has its top on the line of a random walk of `allowed`.
fn rise_and_dip(dip: Size, allowed: F64) -> List<Point> {
  var points = ideal(tau => if tau <= 100.0 { (tau / 3.0).sqrt() } else { 1e4 / tau.pow(0.25) })
    .map(point => Point { ..point, low: 0.8 * point.deviation, high: 1.25 * point.deviation })
  high = allowed / 60.0 * (points[dip].tau / 3.0).sqrt()
  points[dip] = Point { ..points[dip], deviation: 0.8 * high, low: 0.6 * high, high }
  points
}

test "a random walk is dropped if any later band allows under half the bottom of its scatter" {
  dip = each(28..48)
  expect kinds(rise_and_dip(dip, 24.001)) == [:walk]
  expect kinds(rise_and_dip(dip, 0.0)) == [:walk]
  expect kinds(rise_and_dip(dip, 23.999)).is_empty()
  expect has_ceiling(rise_and_dip(dip, 23.999), :walk, 23.999)
}

test "no later stretch replaces a random walk that's ruled out, and an earlier dip rules none out" {
  expect kinds(ideal(tau => tau.sqrt() * if tau <= 100.0 { 1.0 } else { 0.1 })).is_empty()
  expect kinds(ideal(tau => tau.sqrt() * if tau <= 2.0 { 0.1 } else { 1.0 })) == [:walk]
}

test "a later dip costs white noise and bias instability nothing" {
  kind = each(Kind.white, Kind.bias)
  expect kinds(ideal(tau => if tau <= 100.0 { tau.pow(kind.slope) } else { 1e-3 / tau })) == [kind]
}

test "a sensor that never changes gives no figure" { expect kinds(ideal(_ => 0.0)).is_empty() }

// The three are far enough apart that each has a stretch of its own, which takes a long recording.
// Each stretch has a little of its neighbors' noise in it, so the figures may read 20% high.
test "a sensor with all three kinds of noise gets each one back" {
  noise = Noise { white: 0.06, bias: 5.0, walk: 18.0 }
  found = figures(simulated(noise, 4_000_000, each(1..4)).points)
  expect found.map(figure => figure.kind) == [:white, :bias, :walk]
  for i, truth in [noise.white, noise.bias, noise.walk] {
    expect found[i].low < found[i].value < found[i].high < 2.0 * found[i].low
    expect found[i].low / 1.2 <= truth <= found[i].high
  }
}

// In how many of 300 short recordings a kind of noise is quoted, if they took `scale` times as
// long.
fn times_quoted(kind: Kind, noise: Noise, scale: F64 = 1.0) -> Int {
  List
    .filled_by(300, seed => kinds(slowed(simulated(noise, 10_000, seed).points, scale)))
    .count(found => found.has(kind))
}

test "one kind of noise is always found, and never taken for another" {
  (present, noise) = each(
    (Kind.white, Noise { white: 1.0 }),
    (Kind.bias, Noise { bias: 1.0 }),
    (Kind.walk, Noise { walk: 1.0 }),
  )
  for kind in Kind.all {
    // At one reading a second, no point is too early to count.
    expect times_quoted(kind, noise, 10.0) == if kind == present { 300 } else { 0 }
    if kind != present { expect times_quoted(kind, noise) == 0 }
  }
}

test "scatter turns a valley into bias instability in at most 1% of recordings" {
  expect times_quoted(:bias, Noise { white: 1.0, walk: each(120.0, 400.0, 1200.0) }) <= 3
}

// How far a point is off its line, in thousandths.
type Wobble = Int where -40 <= it <= 40

test "a figure is within what the points of its stretch give, whatever the others are" (
  wobbles: [Wobble; 11],
  kind: Kind,
  outside: u8,
  falls_after: Bool,
) {
  var points = ideal(tau => if 1.0 <= tau <= 10.0 {
    tau.pow(kind.slope)
  } else {
    F64(outside) * 1000.0 * tau.powi(if tau < 1.0 or falls_after { -2 } else { 2 })
  })

  for i, wobble in wobbles { points[7 + i].deviation *= 1.0 + F64(wobble) / 1000.0 }

  if kind is :walk and falls_after and outside > 0 {
    expect figures(points).is_empty()
    return
  }

  [figure] = figures(points) else panic("only one stretch is straight")
  expect figure.kind == kind and figure.stretch == Stretch { first: 7, last: 17 }
  lowest = 1.0 + F64(wobbles.min() else panic("there are 11")) / 1000.0
  highest = 1.0 + F64(wobbles.max() else panic("there are 11")) / 1000.0
  expect lowest - 1e-9 <= figure.guide_at(1.0) <= highest + 1e-9
}

test "a well-measured point counts for more than a poorly measured one" {
  var points = ideal(_ => 1.0)[7..18].map(point => Point { ..point, degrees_of_freedom: 1.0 })
  points[5] = Point { ..points[5], deviation: 1.05, degrees_of_freedom: 1e6 }
  expect figures(points)[0].guide_at(1.0).is_near(1.05, 1e-4)
}

fn ceiling_of(points: [Point], kind: Kind) -> F64? {
  :ceiling(value) = evidence(points, kind) else return none
  value
}

fn has_ceiling(points: [Point], kind: Kind, expected: F64) -> Bool {
  ceiling_of(points, kind) is some(value) and (value / expected).is_near(1.0, 1e-9)
}

// The bands' tops are 2 °/h at 1 s and 20,000 °/h at 10,000 s, or the other way around.
test "a ceiling is the lowest textbook line through the top of a band" {
  rising = ideal(tau => tau).map(point => Point { ..point, high: 2.0 * point.deviation })
  expect has_ceiling(rising, :white, 2.0 / 60.0)
  expect has_ceiling(rising, :bias, 2.0 / 0.664)
  expect has_ceiling(rising, :walk, 2.0 * (3.0 * 3600.0).sqrt())

  falling = ideal(tau => 1e4 / tau).map(point => Point { ..point, high: 2.0 * point.deviation })
  expect has_ceiling(falling, :white, 2.0 * (1e4 / 3600.0).sqrt())
  expect has_ceiling(falling, :bias, 2.0 / 0.664)
  expect has_ceiling(falling, :walk, 2.0 * (3.0 * 3600.0 / 1e4).sqrt())
}

test "a kind of noise that has a figure gets that, and no ceiling" {
  kind = each(Kind.all)
  points = ideal(tau => tau.pow(kind.slope))
  expect evidence(points, kind) == :figure(figures(points)[0])
}

test "with no white stretch, a ceiling is read from the first point that's printed as 1 s or more" {
  (scale, lowest) = each((1.0, 1.0), (0.99995, 1.0), (0.9999499, 1.2), (1.0004, 1.0))
  expect has_ceiling(slowed(ideal(tau => tau), scale), :bias, lowest / 0.664)
}

// The filter's rise ends at 10 s, or at 1 ms once the curve is sped up.
test "a ceiling is read from the start of the white stretch, whether that's before 1 s or after" {
  points = ideal(tau => if tau < 10.0 { 1e-6 * tau } else { 1.0 / tau.sqrt() })
  expect has_ceiling(slowed(points, each(1.0, 1e-4, 1e-6)), :bias, 0.01 / 0.664)
}

test "a deviation of zero sets no ceiling" {
  expect has_ceiling(ideal(tau => if tau == 1.0 { 0.0 } else { tau }), :bias, 1.2 / 0.664)
}

test "with no point left, there's no ceiling" {
  for points in [List<Point>(), ideal(_ => 0.0), ideal(tau => tau)[..7].map(point => point)] {
    expect evidence(points, each(Kind.all)) is :missing
  }
}

// Each is hidden by another kind of noise, but only just.
test "scatter puts a ceiling under the true noise in at most 5% of recordings" {
  (kind, truth, noise) = each(
    (Kind.white, 1.0, Noise { white: 1.0, walk: 12_000.0 }),
    (Kind.bias, 20.0, Noise { white: 1.0, bias: 20.0 }),
    (Kind.walk, 150.0, Noise { white: 1.0, walk: 150.0 }),
  )
  ceilings = List
    .filled_by(200, seed => ceiling_of(simulated(noise, 10_000, seed).points, kind))
    .filter_map(value => value)
  expect ceilings.size >= 150 and ceilings.count(value => value < truth) <= 10
  expect ceilings.count(value => value < 3.0 * truth) > ceilings.size / 2
}
