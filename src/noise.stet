// Finds the stretches of a curve that show one kind of noise, and reads a figure from each.
import ./analysis { Point }

// A stretch has to cover a factor of `span` in averaging time. A flat one needs more, since any
// curve is flat at its lowest point, and scatter can widen that to a factor of 5.
//
// A figure is its guide's height in °/h at `read_at` seconds, times `scale` (IEEE Std 952, annex
// C).
pub table Kind | title: Str         | slope: F64 | span: Int | read_at: F64 | scale: F64  | unit: Str {
  white        | "white noise"      | -0.5       | 5         | 1.0          | 1.0 / 60.0  | "°/√h"
  bias         | "bias instability" | 0.0        | 10        | 1.0          | 1.0 / 0.664 | "°/h"
  walk         | "random walk"      | 0.5        | 5         | 3.0          | 60.0        | "°/h/√h"
}

// The indexes of a stretch's end points, which are both in it.
pub data Stretch { first: Size, last: Size } where first < last

// `low` and `high` are read in the same way as `value`, from the edges of the curve's band.
pub data Figure { kind: Kind, stretch: Stretch, value: F64, low: F64, high: F64 }

// What a curve shows of one kind of noise. A ceiling is in the same unit as a figure.
pub type Evidence = figure(Figure) | ceiling(F64) | missing

// The slope between two points on logarithmic axes.
fn slope(from: Point, to: Point) -> F64 {
  (to.deviation / from.deviation).ln() / (F64(to.length) / F64(from.length)).ln()
}

// The claims have their own, so that a slip in `slope` doesn't change them too.
spec fn slope_between(from: Point, to: Point) -> F64 {
  rise = (to.deviation / from.deviation).ln()
  run = (F64(to.length) / F64(from.length)).ln()
  rise / run
}

spec fn textbook_slope(kind: Kind) -> F64 {
  match kind {
    :white => -0.5
    :bias => 0.0
    :walk => 0.5
  }
}

// The rule for quoting a figure. The slope from end to end isn't enough, because the valley between
// white noise and a random walk has level ends without being flat.
spec fn is_sustained(points: [Point], first: Int, last: Int, kind: Kind) -> Bool {
  0 <= first < last < points.size
    and points[last].length >= points[first].length * if kind is :bias { 10 } else { 5 }
    and (slope_between(points[first], points[last]) - textbook_slope(kind)).abs() <= 0.1
    and every j in first..last + 1 {
      every i in first..j {
        if points[j].length >= 2 * points[i].length {
          (slope_between(points[i], points[j]) - textbook_slope(kind)).abs() <= 0.15
        }
      }
    }
}

const end_to_end_tolerance = 0.1
const local_tolerance = 0.15

fn holds_slope(points: [Point], first: Size, last: Size, kind: Kind) -> Bool {
  require first < last < points.size

  claim result == is_sustained(points, first, last, kind)

  prove identical(kind.slope, textbook_slope(kind))

  if points[last].length < kind.span * points[first].length { return false }
  if not (slope(points[first], points[last]) - kind.slope).abs() <= end_to_end_tolerance {
    return false
  }

  for j in first..last + 1 {
    for i in first..j {
      // Between points that are closer than a doubling, the slope is mostly scatter.
      if points[j].length < 2 * points[i].length { continue }
      if not (slope(points[i], points[j]) - kind.slope).abs() <= local_tolerance { return false }
    }
  }

  true
}

// Whether no sustained stretch has its first point in `start..end`.
spec fn none_begins(points: [Point], start: Int, end: Int, kind: Kind) -> Bool {
  every first in start..end {
    every last in first + 1..points.size { not is_sustained(points, first, last, kind) }
  }
}

// Whether it's the earliest stretch from `start` on, since that's the best measured, taken as far
// as it holds.
spec fn is_earliest(points: [Point], start: Int, stretch: Stretch, kind: Kind) -> Bool {
  stretch.first >= start
    and none_begins(points, start, stretch.first, kind)
    and every last in stretch.last + 1..points.size {
      not is_sustained(points, stretch.first, last, kind)
    }
}

fn find_stretch(points: [Point], start: Size, kind: Kind) -> Stretch? {
  claim if result is some(found) {
    is_sustained(points, found.first, found.last, kind) and is_earliest(points, start, found, kind)
  }

  claim if result is none { none_begins(points, start, points.size, kind) }

  for first in start..points.size {
    for last in reverse first + 1..points.size {
      if holds_slope(points, first, last, kind) { return Stretch { first, last } }
    }
  }

  none
}

// Whether the figure is what its stretch gives when the rest of the curve is thrown away.
spec fn is_read_from_its_stretch(figure: Figure, points: [Point]) -> Bool {
  figure.stretch.last < points.size
    and identical(
      figure,
      read_figure(
        points[figure.stretch.first..figure.stretch.last + 1],
        figure.stretch,
        figure.kind,
      ),
    )
}

// Whether its time is under 1 s when it's rounded to the report's four digits.
spec fn is_early(point: Point) -> Bool { point.tau < 0.99995 }

// The first point that a kind of noise may be read from.
spec fn start_for(kind: Kind, found: [Figure], points: [Point]) -> Int {
  if kind is :white { return 0 }
  if found.size > 0 and found[0].kind is :white { return found[0].stretch.first }
  (points.find_last_where(point => is_early(point)) else -1) + 1
}

// What a curve shows of where a sensor's filter has settled: its white stretch, if it has one, and
// the first point where drift is sought.
pub data Settling { white: Stretch?, drift_start: Size }

// A rise or a shelf before the white noise comes from the filter, and isn't drift. With no white
// noise to go by, the filter is taken to have settled by 1 s.
pub fn find_settling(points: [Point]) -> Settling {
  white = find_stretch(points, 0, :white)
  Settling { white, drift_start: white?.first else start_at_one_second(points) }
}

// A rate from time stamps is seldom exact, so any time that the report prints as 1 s counts.
fn start_at_one_second(points: [Point]) -> Size {
  last_early = points.find_last_where(point => point.tau < 0.99995) else return 0
  last_early + 1
}

// Whether a later point shows that a figure is far too high to be a random walk. The claims
// have this, so that a slip in `rules_out_as_cycle` doesn't change them too.
spec fn is_ruled_out_as_cycle(figure: Figure, points: [Point]) -> Bool {
  figure.kind is :walk and any i in figure.stretch.last + 1..points.size {
    points[i].deviation > 0.0 and figure.low > 2.0 * read_through(points[i], :walk)
  }
}

// Whether the earliest rising stretch from `start` on gives such a figure.
spec fn first_rise_is_ruled_out_as_cycle(points: [Point], start: Size) -> Bool {
  find_stretch(points, start, :walk) is some(stretch)
    and is_ruled_out_as_cycle(
      read_figure(points[stretch.first..stretch.last + 1], stretch, :walk),
      points,
    )
}

pub fn figures(points: [Point]) -> List<Figure> {
  claim every figure in result {
    is_sustained(points, figure.stretch.first, figure.stretch.last, figure.kind)
  }

  claim every figure in result { is_read_from_its_stretch(figure, points) }
  claim every figure in result {
    is_earliest(points, start_for(figure.kind, result, points), figure.stretch, figure.kind)
  }

  claim every figure in result { not is_ruled_out_as_cycle(figure, points) }

  // Without white noise to show where a filter's rise ends, nothing is read from before 1 s.
  claim if every figure in result { figure.kind is not :white } {
    every figure in result {
      every i in figure.stretch.first..figure.stretch.last + 1 { not is_early(points[i]) }
    }
  }

  // Each kind has at most one figure, and it only goes without if it has no stretch, or if its
  // earliest one is ruled out.
  claim every i in 1..result.size { Int(result[i - 1].kind) < Int(result[i].kind) }
  claim every kind: Kind {
    (any figure in result { figure.kind == kind })
      or none_begins(points, start_for(kind, result, points), points.size, kind)
      or (kind is :walk
        and first_rise_is_ruled_out_as_cycle(points, start_for(kind, result, points)))
  }

  figures_from(points, find_settling(points))
}

fn figures_from(points: [Point], settling: Settling) -> List<Figure> {
  var found = List<Figure>()
  for kind in Kind.all {
    earliest = if kind is :white {
      settling.white
    } else {
      find_stretch(points, settling.drift_start, kind)
    }

    stretch = earliest else continue
    figure = read_figure(points[stretch.first..stretch.last + 1], stretch, kind)
    if not rules_out_as_cycle(points, figure) { found.push(figure) }
  }

  found
}

// A slow cycle rises as a random walk does, but then falls back. The factor leaves room for
// scatter.
fn rules_out_as_cycle(points: [Point], figure: Figure) -> Bool {
  require figure.stretch.last < points.size

  claim result == is_ruled_out_as_cycle(figure, points)

  figure.kind is :walk
    and points[figure.stretch.last + 1..].any(
      point => point.deviation > 0.0 and figure.low > 2.0 * most_allowed_by(point, :walk)
    )
}

// The value of the kind's line through the top of the point's band.
pub spec fn read_through(point: Point, kind: Kind) -> F64 {
  match kind {
    :white => point.high * (1.0 / point.tau).pow(-0.5) * (1.0 / 60.0)
    :bias => point.high * (1.0 / point.tau).pow(0.0) * (1.0 / 0.664)
    :walk => point.high * (3.0 / point.tau).pow(0.5) * 60.0
  }
}

// Whether the value is read from a point that isn't zero, and no such point gives a lower one.
spec fn is_lowest(value: F64, points: [Point], kind: Kind) -> Bool {
  (any point in points {
    point.deviation > 0.0 and identical(value, read_through(point, kind))
  })
    and every point in points {
      not (point.deviation > 0.0 and read_through(point, kind) < value)
    }
}

// The points that a ceiling may be read from, which are those where drift is sought.
pub spec fn settled_points(points: [Point]) -> [Point] {
  points[start_for(:bias, figures(points), points)..]
}

pub fn evidence(points: [Point], kind: Kind) -> Evidence {
  claim (result is :figure(_)) == any figure in figures(points) { figure.kind == kind }
  claim match result {
    :figure(shown) => shown.kind == kind
      and any figure in figures(points) { identical(figure, shown) }
    :ceiling(value) => is_lowest(value, settled_points(points), kind)
    :missing => every point in settled_points(points) { not point.deviation > 0.0 }
  }

  settling = find_settling(points)
  found = figures_from(points, settling)
  if found.first_where(figure => figure.kind == kind) is some(figure) { return :figure(figure) }

  // A filter makes the start of a curve low, so a ceiling is read only where drift is sought.
  lowest = ceiling(points[settling.drift_start..], kind) else return :missing
  :ceiling(lowest)
}

// Other noise can only add to a curve, so this kind's line has to pass under the top of every band.
fn ceiling(points: [Point], kind: Kind) -> F64? {
  claim if result is some(value) { is_lowest(value, points, kind) }
  claim if result is none {
    every point in points { not point.deviation > 0.0 }
  }

  points.filter(point => point.deviation > 0.0).map(point => most_allowed_by(point, kind)).min()
}

fn most_allowed_by(point: Point, kind: Kind) -> F64 {
  point.high * (kind.read_at / point.tau).pow(kind.slope) * kind.scale
}

fn read_figure(inside: [Point], stretch: Stretch, kind: Kind) -> Figure {
  Figure {
    kind,
    stretch,
    value: fit(inside, kind, point => point.deviation),
    low: fit(inside, kind, point => point.low),
    high: fit(inside, kind, point => point.high),
  }
}

// Fits a line of exactly the kind's slope.
fn fit(points: [Point], kind: Kind, height: fn(Point) -> F64) -> F64 {
  var total = 0.0, weight = 0.0
  for i, point in points {
    trust = trust_in(points, i, kind)
    total += trust * (height(point).ln() + kind.slope * (kind.read_at / point.tau).ln())
    weight += trust
  }

  (total / weight).exp() * kind.scale
}

// One over a point's expected squared error, as a share of its height. Some of that is scatter. The
// rest is other noise at the ends of the stretch, which lifts a point by about as much as it bends
// the slope there.
fn trust_in(points: [Point], index: Int, kind: Kind) -> F64 {
  bend = slope(points[max(index - 1, 0)], points[min(index + 1, points.size - 1)]) - kind.slope
  1.0 / (0.5 / points[index].degrees_of_freedom + bend * bend)
}

// The height of the figure's guide line, in °/h.
pub fn Figure.guide_at(self, tau: F64) -> F64 {
  @value / @kind.scale * (tau / @kind.read_at).pow(@kind.slope)
}
