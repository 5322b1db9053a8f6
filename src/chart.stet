// Draws the sensors' curves as SVG.
part guides, legend, limit_lines

import markup
import ./analysis { Point, Sensor }
import ./axis { Axis }
import ./labels { Area, Spot }
import ./noise { Figure, Kind }
import ./numbers { measured, significant }
import ./report
import ./verdicts { Limit, Limits }

// The edges of the plot, in pixels.
const width = 1000.0
const left = 84.0
const right = 968.0
const top = 76.0
const bottom = 576.0

// These stay apart for color-blind readers, and are dark enough for text.
const palette = [
  "#0068b0", "#cf5200", "#008560", "#a8438a", "#8f7400", "#4b3fa8", "#b3202c", "#4d5a66",
]

pub data NothingToPlot {}

data Plane { x: Axis, y: Axis }

pub fn svg(sensors: [Sensor], limits: Limits = Limits {}) -> Text {
  points = sensors.flat_map(sensor => sensor.points.filter(is_drawable))
  if points.is_empty() { fail NothingToPlot {} }

  plane = Plane {
    x: Axis.around(points.map(point => point.tau), 0.03, left, right),
    y: Axis.around(
      points.map(point => point.low) + points.map(point => point.high),
      0.1,
      bottom,
      top,
    ),
  }

  var bands = List<Html>(), curves = List<Html>()
  for i, sensor in sensors {
    for piece in sensor.points.split_where(point => not is_drawable(point)) {
      if piece.is_empty() { continue }
      bands.push(plane.band(piece, color_of(i)))
      curves.push(plane.curve(sensor.name, piece, color_of(i)))
    }
  }

  height = legend_bottom(sensors, limits) + 16.0

  // `-o` knows a plot by its first two lines and its ending. If you change those, add the new form
  // to results.stet and keep the old, or `-o` will refuse the program's own plots.
  picture: Html = """
    <svg xmlns="http://www.w3.org/2000/svg" width="{px(width)}" height="{px(height)}" viewBox="0 0 {px(width)} {px(height)}" font-family="Helvetica, Arial, sans-serif" font-size="13" fill="#222">
    <title>Sensor noise over time</title>
    <rect width="100%" height="100%" fill="#fff"/>
    <text x="{px(left)}" y="36" font-size="21" font-weight="bold">Sensor noise over time</text>
    <text x="{px(left)}" y="58" fill="#666">Overlapping Allan deviation, with 95% bands. Each dashed guide is fitted to the stretch between its ticks.</text>
    {plane.grid()}{bands}{curves}{plane.guides(sensors, limits)}{legend(sensors, limits)}</svg>

    """

  picture.xml()
}

// Zero has no place on a logarithmic axis.
fn is_drawable(point: Point) -> Bool { point.deviation > 0.0 }

// Past the palette, each hue is a golden angle from the last.
fn color_of(index: Int) -> Text {
  if index < palette.size { palette[index] } else { "hsl({index * 137 % 360}, 65%, 36%)" }
}

fn px(pixels: F64) -> Text { pixels.to_fixed(1).trim_suffix(".0") }

fn coordinates(spot: Spot) -> Text { "{px(spot.x)},{px(spot.y)}" }

fn Plane.spot(self, tau: F64, deviation: F64) -> Spot {
  Spot { x: @x.pixel(tau), y: @y.pixel(deviation) }
}

fn Plane.at(self, tau: F64, deviation: F64) -> Text { coordinates(@spot(tau, deviation)) }

fn Plane.grid(self) -> Html {
  var parts = List<Html>()
  for tick in @x.ticks() {
    x = px(@x.pixel(tick.value))
    parts.push("<path d='M{x},{px(top)}V{px(bottom)}' stroke='{grid_color(tick)}'/>\n")
    if tick.is_labeled {
      parts.push(
        "<text x='{x}' y='{px(bottom + 20.0)}' text-anchor='middle'>{significant(tick.value, 1)}</text>\n"
      )
    }
  }

  for tick in @y.ticks() {
    y = @y.pixel(tick.value)
    parts.push("<path d='M{px(left)},{px(y)}H{px(right)}' stroke='{grid_color(tick)}'/>\n")
    if tick.is_labeled {
      parts.push(
        "<text x='{px(left - 8.0)}' y='{px(y + 4.0)}' text-anchor='end'>{significant(tick.value, 1)}</text>\n"
      )
    }
  }

  """
    {parts}<path d="M{px(left)},{px(top)}H{px(right)}V{px(bottom)}H{px(left)}Z" fill="none" stroke="#777"/>
    <text x="{px((left + right) / 2.0)}" y="{px(bottom + 44.0)}" text-anchor="middle" font-size="14">Averaging time τ (s)</text>
    <text transform="translate(24 {px((top + bottom) / 2.0)}) rotate(-90)" text-anchor="middle" font-size="14">Allan deviation (°/h)</text>

    """
}

fn grid_color(tick: axis.Tick) -> Str {
  if tick.is_decade { "#d0d4d9" } else { "#eef0f2" }
}

// The outline keeps the band of a lone point visible.
fn Plane.band(self, points: [Point], color: Str) -> Html {
  upper = points.map(point => @at(point.tau, point.high))
  lower = points.reversed().map(point => @at(point.tau, point.low))
  "<polygon class='band' points='{(upper + lower).join(" ")}' fill='{color}' stroke='{color}' opacity='0.15'/>\n"
}

fn Plane.curve(self, name: Str, points: [Point], color: Str) -> Html {
  path = points.map(point => @at(point.tau, point.deviation)).join(" ")
  dots = points.map(point => @dot(name, point))
  """
    <polyline class="curve" points="{path}" fill="none" stroke="{color}" stroke-width="1.6"/>
    <g fill="{color}" stroke="transparent" stroke-width="8">
    {dots}</g>

    """
}

fn Plane.dot(self, name: Str, point: Point) -> Html {
  value = "{measured(point.deviation, 4)} °/h at {significant(point.tau, 4)} s"
  pairs = "pairs: {point.pairs.with_commas()} ({point.disjoint_pairs.with_commas()} disjoint)"
  "<circle cx='{px(@x.pixel(point.tau))}' cy='{px(@y.pixel(point.deviation))}' r='2.4'><title>{name}: {value}; {pairs}</title></circle>\n"
}
