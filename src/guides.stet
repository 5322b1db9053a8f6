// The fitted guides, and the labels that give their values.
part of chart

// A guide runs on past its stretch by this factor, so that it shows where the curve leaves it.
const overhang = 2.5
const label_height = 32.0

const frame = Area { left, top, right, bottom }

// A guide's stretch is from `first` to `last`, and its line is from `start` to `end`.
data Guide {
  start: Spot,
  first: Spot,
  last: Spot,
  end: Spot,
  title: Text,
  value: Text,
  color: Text,
}

fn Plane.guides(self, sensors: [Sensor], limits: Limits) -> Html {
  var guides = List<Guide>(), taken = List<Area>()
  for i, sensor in sensors {
    for figure in noise.figures(sensor.points) {
      guide = @guide(sensor, figure, color_of(i))
      taken.append(room_for_line(guide.start, guide.end))
      guides.push(guide)
    }

    spots = sensor.points.filter(is_drawable).map(point => @spot(point.tau, point.deviation))
    for j in 1..spots.size { taken.append(room_for_line(spots[j - 1], spots[j])) }
  }

  limit_lines = @limit_lines(limits, edit taken)
  lines = guides.map(guide => guide.line())
  var leaders = List<Html>(), texts = List<Html>()
  for guide in guides {
    anchor = between(guide.first, guide.last, 0.5)
    label_width = 6.2 * F64(max(guide.title.char_count(), guide.value.char_count())) + 6.0

    // The table below the plot still has the value of a label that there's no room for.
    area = labels.place(anchor, label_width, label_height, frame, taken) else continue
    taken.push(area)
    leaders.push(
      "<path d='M{coordinates(anchor)}L{coordinates(area.nearest(anchor))}' stroke='{guide.color}' stroke-width='0.8'/>\n"
    )
    texts.push(guide.label_in(area))
  }

  """
    <clipPath id="frame"><rect x="{px(left)}" y="{px(top)}" width="{px(right - left)}" height="{px(bottom - top)}"/></clipPath>
    <g clip-path="url(#frame)" fill="none">
    {lines}{leaders}</g>
    {limit_lines}{texts}
    """
}

fn Plane.guide(self, sensor: Sensor, figure: Figure, color: Str) -> Guide {
  first = sensor.points[figure.stretch.first].tau
  last = sensor.points[figure.stretch.last].tau
  Guide {
    start: @spot(first / overhang, figure.guide_at(first / overhang)),
    first: @spot(first, figure.guide_at(first)),
    last: @spot(last, figure.guide_at(last)),
    end: @spot(last * overhang, figure.guide_at(last * overhang)),
    title: figure.kind.title,
    value: report.quote(figure),
    color,
  }
}

fn Guide.line(self) -> Html {
  ticks = [@first, @last].map(spot => "M{px(spot.x)},{px(spot.y - 8.0)}v16").join("")
  """
    <path class="guide" d="M{coordinates(@start)}L{coordinates(@end)}" stroke="{@color}" stroke-width="1.3" stroke-dasharray="7 4"/>
    <path d="{ticks}" stroke="{@color}" stroke-width="1.6"/>

    """
}

fn Guide.label_in(self, area: Area) -> Html {
  middle = px((area.left + area.right) / 2.0)
  """
    <rect x="{px(area.left)}" y="{px(area.top + 1.0)}" width="{px(area.right - area.left)}" height="{px(label_height - 2.0)}" rx="4" fill="#fff" stroke="{@color}" stroke-width="0.8"/>
    <text class="label" x="{middle}" y="{px(area.top + 13.0)}" text-anchor="middle" font-size="11" fill="{@color}">{@title}</text>
    <text x="{middle}" y="{px(area.top + 26.5)}" text-anchor="middle" font-size="12" font-weight="bold" fill="{@color}">{@value}</text>

    """
}

fn between(from: Spot, to: Spot, share: F64) -> Spot {
  Spot { x: from.x + (to.x - from.x) * share, y: from.y + (to.y - from.y) * share }
}

// A chain of overlapping squares that labels have to stay off.
fn room_for_line(from: Spot, to: Spot) -> List<Area> {
  steps = ((to.x - from.x).hypot(to.y - from.y) / 6.0).ceil().to_int_clamped(1, 1000)
  List.filled_by(steps + 1, i => Area.around(between(from, to, F64(i) / F64(steps)), 10.0, 10.0))
}
