// The table below the plot, with a row for each sensor.
part of chart

const legend_top = bottom + 84.0
const row_height = 42.0
const first_column = 430.0
const column_width = 138.0

// What fits before the first column.
const longest_name = 42

fn legend_bottom(sensors: [Sensor]) -> F64 { legend_top + 34.0 + row_height * F64(sensors.size) }

fn legend(sensors: [Sensor]) -> Html {
  var parts = List<Html>()
  titles = noise.Kind.all.map(kind => Text(kind.title)) + ["best averaging time"]
  for column, title in titles {
    parts.push(
      "<text x='{px(column_left(column))}' y='{px(legend_top)}' fill='#666'>{title}</text>\n"
    )
  }

  for i, sensor in sensors {
    parts.push(legend_row(sensor, color_of(i), legend_top + 10.0 + row_height * F64(i)))
  }

  note =
    "± is scatter alone. A figure also reads high where another kind of noise overlaps its stretch."
  "{parts}<text x='{px(left)}' y='{px(legend_bottom(sensors) - 4.0)}' font-size='11' fill='#666'>{note}</text>\n"
}

fn column_left(column: Int) -> F64 { first_column + column_width * F64(column) }

// Two lines of text, the second of them smaller.
data Cell { main: Text, detail: Text = "" }

fn legend_row(sensor: Sensor, color: Str, y: F64) -> Html {
  name = Cell { main: shortened(sensor.name), detail: report.extent(sensor) }
  var cells = List<Html>()
  for column, cell in findings(sensor) { cells.push(cell.drawn(column_left(column), y, "#222")) }

  """
    <path d="M{px(left)},{px(y)}H{px(right)}" stroke="#d0d4d9"/>
    <path d="M{px(left)},{px(y + 14.0)}h22" stroke="{color}" stroke-width="4"/>
    {name.drawn(left + 30.0, y, color)}{cells}
    """
}

fn findings(sensor: Sensor) -> List<Cell> {
  best = sensor.best_point() else return [Cell { main: "too few pairs for any point" }]
  if sensor.is_stuck() { return [Cell { main: "the readings never change" }] }
  figures = noise.figures(sensor.points)
  var cells = noise.Kind.all.map(kind => match figures.first_where(figure => figure.kind == kind) {
    some(figure) => Cell {
      main: report.quote(figure),
      detail: "{report.stretch_times(sensor, figure)}, {scatter(figure)}",
    }
    none => Cell { main: "not seen" }
  })

  outlook = if sensor.rises_after(best) { "" } else { " or more" }
  cells.push(Cell {
    main: "{significant(best.tau, 3)} s{outlook}",
    detail: "down to {measured(best.deviation, 3)} °/h",
  })

  cells
}

fn scatter(figure: Figure) -> Text {
  "±{(50.0 * (figure.high - figure.low) / figure.value).ceil()}%"
}

fn Cell.drawn(self, x: F64, y: F64, color: Str) -> Html {
  """
    <text x="{px(x)}" y="{px(y + 19.0)}" fill="{color}">{@main}</text>
    <text x="{px(x)}" y="{px(y + 34.0)}" font-size="11" fill="#666">{@detail}</text>

    """
}

// Keeps the end of a long name, since that's where paths and columns differ.
fn shortened(name: Str) -> Text {
  characters = name.char_list()
  if characters.size <= longest_name { return name }

  var short = "…"
  for character in characters.last_items(longest_name - 1) { short.push_char(character) }
  short
}
