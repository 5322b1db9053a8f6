// The dotted lines that show the limits, and their labels.
part of chart

const limit_color = "#666"
const limit_label_height = 18.0

// The part of a limit's line that's inside the frame.
data LimitLine { start: Spot, end: Spot, label: Text }

// Adds the room that the lines and their labels need to `taken`.
fn Plane.limit_lines(self, limits: Limits, edit taken: List<Area>) -> Html {
  lines = Kind.all.filter_map(kind => @limit_line(kind, try limits.on(kind)))
  var parts = List<Html>()
  for line in lines {
    taken.append(room_for_line(line.start, line.end))
    parts.push(
      "<path class='limit' d='M{coordinates(line.start)}L{coordinates(line.end)}' stroke='{limit_color}' stroke-width='1.8' stroke-linecap='round' stroke-dasharray='0.1 5'/>\n"
    )
  }

  var placed = List<Area>()
  for line in lines {
    // Nothing else says what the line is, so in a crowd its label covers the curves.
    place = line.place_for_label(taken)
      else line.place_for_label(placed)
      else panic("two labels can't fill the plot")
    placed.push(place.area)
    taken.push(place.area)
    parts.push(line.label_at(place))
  }

  "{parts}"
}

// This works in powers of ten, since a limit may be so large that its height would overflow.
fn Plane.limit_line(self, kind: Kind, limit: Limit) -> LimitLine? {
  at_one_second = limit.log10() - kind.scale.log10() - kind.slope * kind.read_at.log10()
  var from = @x.low, to = @x.high
  if kind.slope == 0.0 {
    if not @y.low <= at_one_second <= @y.high { return none }
  } else {
    at_bottom = (@y.low - at_one_second) / kind.slope
    at_top = (@y.high - at_one_second) / kind.slope
    from = max(from, min(at_bottom, at_top))
    to = min(to, max(at_bottom, at_top))
    if from >= to { return none }
  }

  LimitLine {
    start: @spot_of_powers(from, at_one_second + kind.slope * from),
    end: @spot_of_powers(to, at_one_second + kind.slope * to),
    label: "{kind.title} {report.quote_limit(limit, kind)}",
  }
}

fn Plane.spot_of_powers(self, x: F64, y: F64) -> Spot {
  Spot { x: @x.pixel_of_power(x), y: @y.pixel_of_power(y) }
}

// A leader joins the label's area to its anchor, which is on the line.
data LabelPlace { anchor: Spot, area: Area }

// Tries several anchors, since a label that's far from its line seems to belong to another.
fn LimitLine.place_for_label(self, taken: [Area]) -> LabelPlace? {
  label_width = 5.6 * F64(@label.char_count()) + 8.0
  [0.1, 0.9, 0.3, 0.7, 0.5]
    .filter_map(share => {
      anchor = between(@start, @end, share)
      area = try labels.place(anchor, label_width, limit_label_height, frame, taken)
      LabelPlace { anchor, area }
    })
    .min_by(place => place.area.distance_to(place.anchor))
}

fn LimitLine.label_at(self, place: LabelPlace) -> Html {
  LabelPlace { anchor, area } = place
  """
    <path d="M{coordinates(anchor)}L{coordinates(area.nearest(anchor))}" stroke="{limit_color}" stroke-width="0.8"/>
    <rect x="{px(area.left)}" y="{px(area.top + 1.0)}" width="{px(area.right - area.left)}" height="{px(limit_label_height - 2.0)}" rx="4" fill="#fff"/>
    <text class="limit-label" x="{px((area.left + area.right) / 2.0)}" y="{px(area.top + 13.0)}" text-anchor="middle" font-size="11" fill="{limit_color}">{@label}</text>

    """
}
