// The table below the plot, with a row for each sensor.
part of chart

const legend_top = bottom + 84.0
const first_column = 430.0
const column_width = 138.0

// A name that doesn't fit before the first column goes on in further lines.
const name_left = left + 30.0
const name_width = first_column - name_left - 8.0
const line_height = 15.0

// A row's lines of text are counted from 0. A finding takes two, and its verdict goes under those.
const verdict_line = 2

fn baseline(row_top: F64, line: Int) -> F64 { row_top + 19.0 + line_height * F64(line) }

// The name comes first, then a line of counts, and then any warning.
fn warning_line(sensor: Sensor) -> Int { wrapped(sensor.name).size + 1 }

// A row ends a little below the last line of its longest column.
fn height_of_row(sensor: Sensor, limits: Limits) -> F64 {
  name_lines = warning_line(sensor) + if sensor.has_too_many_streaks() { 1 } else { 0 }
  finding_lines = verdict_line + lines_for_limits(limits)
  baseline(0.0, max(name_lines, finding_lines) - 1) + 8.0
}

// Limits add a line to the headings, and one to each row for its verdicts.
fn lines_for_limits(limits: Limits) -> Int {
  if limits == Limits {} { 0 } else { 1 }
}

fn first_row_top(limits: Limits) -> F64 {
  legend_top + 10.0 + line_height * F64(lines_for_limits(limits))
}

// This leaves room for the note under the rows.
fn legend_bottom(sensors: [Sensor], limits: Limits) -> F64 {
  first_row_top(limits) + sensors.map(sensor => height_of_row(sensor, limits)).sum() + 24.0
}

fn legend(sensors: [Sensor], limits: Limits) -> Html {
  var parts = List<Html>()
  titles = Kind.all.map(kind => Text(kind.title)) + ["best averaging time"]
  for column, title in titles {
    parts.push(
      "<text x='{px(column_left(column))}' y='{px(legend_top)}' fill='#666'>{title}</text>\n"
    )
  }

  for column, kind in Kind.all {
    limit = limits.on(kind) else continue
    parts.push(
      "<text x='{px(column_left(column))}' y='{px(legend_top + line_height)}' font-size='11'>{report.quote_limit(limit, kind)}</text>\n"
    )
  }

  var y = first_row_top(limits)
  for i, sensor in sensors {
    parts.push(legend_row(sensor, color_of(i), y))
    parts.push(drawn_verdicts(sensor, limits, y))
    y += height_of_row(sensor, limits)
  }

  // `-o` knows a plot by the end of this note, which has to come last. If you reword it, add the
  // new form to results.stet and keep the old, or `-o` will refuse the program's own plots.
  note =
    "± is scatter alone. A figure also reads high where another kind of noise overlaps its stretch."
  "{parts}<text x='{px(left)}' y='{px(legend_bottom(sensors, limits) - 4.0)}' font-size='11' fill='#666'>{note}</text>\n"
}

fn column_left(column: Int) -> F64 { first_column + column_width * F64(column) }

// Two lines of text, the second of them smaller.
data Cell { main: Text, detail: Text = "" }

fn legend_row(sensor: Sensor, color: Str, y: F64) -> Html {
  name = drawn_cell(wrapped(sensor.name), report.extent(sensor), name_left, y, color)
  var cells = List<Html>()
  for column, cell in findings(sensor) {
    cells.push(drawn_cell([cell.main], cell.detail, column_left(column), y, "#222"))
  }

  """
    <path d="M{px(left)},{px(y)}H{px(right)}" stroke="#d0d4d9"/>
    <path d="M{px(left)},{px(y + 14.0)}h22" stroke="{color}" stroke-width="4"/>
    {name}{drawn_warning(sensor, y)}{cells}
    """
}

fn drawn_warning(sensor: Sensor, y: F64) -> Html {
  warning = report.streak_note(sensor) else return ""
  "<text x='{px(name_left)}' y='{px(baseline(y, warning_line(sensor)))}' font-size='{px(detail_size(warning))}' fill='{verdict_color(:unsure)}'>{warning}</text>\n"
}

fn drawn_verdicts(sensor: Sensor, limits: Limits, y: F64) -> Html {
  var parts = List<Html>()
  for column, kind in Kind.all {
    limit = limits.on(kind) else continue
    verdict = verdicts.judge(sensor, kind, limit)
    parts.push(
      "<text x='{px(column_left(column))}' y='{px(baseline(y, verdict_line))}' font-weight='bold' fill='{verdict_color(verdict)}'>{verdict.word}</text>\n"
    )
  }

  "{parts}"
}

table verdict_color(verdict: verdicts.Verdict) -> Str {
  :passed => "#1b6e2d"
  :unsure => "#8a5a00"
  :failed => "#c00000"
}

fn findings(sensor: Sensor) -> List<Cell> {
  best = sensor.best_point() else return [Cell { main: "too few pairs for any point" }]

  // A sensor with no curve shows no noise, so its advice moves to the first column. One that seems
  // never to change may still have a curve, since changes that are too small to square add up.
  var cells = List<Cell>()
  if sensor.points.any(is_drawable) { cells = Kind.all.map(kind => noise_cell(sensor, kind)) }
  cells + [advice_cell(sensor, best)]
}

fn noise_cell(sensor: Sensor, kind: Kind) -> Cell {
  match noise.evidence(sensor.points, kind) {
    :figure(figure) => Cell {
      main: report.quote(figure),
      detail: "{report.stretch_times(sensor, figure)}, {scatter(figure)}",
    }
    :ceiling(ceiling) => Cell { main: "not seen", detail: report.at_most(ceiling, kind) }
    :missing => Cell { main: "not seen" }
  }
}

fn advice_cell(sensor: Sensor, best: Point) -> Cell {
  if sensor.never_changes() { return Cell { main: "the readings never change" } }
  outlook = if sensor.rises_after(best) { "" } else { " or more" }
  Cell {
    main: "{significant(best.tau, 3)} s{outlook}",
    detail: "down to {measured(best.deviation, 3)} °/h",
  }
}

fn scatter(figure: Figure) -> Text {
  "±{(50.0 * (figure.high - figure.low) / figure.value).ceil()}%"
}

fn drawn_cell(lines: [Text], detail: Str, x: F64, y: F64, color: Str) -> Html {
  var parts = List<Html>()
  for i, line in lines {
    parts.push("<text x='{px(x)}' y='{px(baseline(y, i))}' fill='{color}'>{line}</text>\n")
  }

  "{parts}<text x='{px(x)}' y='{px(baseline(y, lines.size))}' font-size='{px(detail_size(detail))}' fill='#666'>{detail}</text>\n"
}

// Only the lines under a sensor's name can be long. At full size, 58 characters of those fit before
// the first column.
fn detail_size(detail: Str) -> F64 { 11.0 * 58.0 / F64(max(detail.char_count(), 58)) }

fn wrapped(name: Str) -> List<Text> {
  var lines = List<Text>(), line = "", used = 0.0
  for character in name.chars {
    if used + room_for(character) > name_width {
      lines.push(replace(edit line, ""))
      used = 0.0
    }

    line.push_char(character)
    used += room_for(character)
  }

  lines.push(line)
  lines
}

// In pixels. The viewer chooses the font, so this errs on the wide side.
fn room_for(character: Char) -> F64 {
  match character {
    'm' | 'w' | 'M' | 'W' => 13.0
    'A'..='Z' => 10.2
    'a'..='z' | '0'..='9' | ' ' | '_' | '-' | '.' | '/' => 7.3
    else => 13.0
  }
}
