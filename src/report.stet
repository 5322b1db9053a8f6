// Writes the results as text.
//
// `-o` replaces only what results.stet recognizes, and that has its own copy of every line and
// heading here. If you reword or add one, add the new form there and keep the old, or `-o` will
// refuse the program's own results. That goes for a noise's title or unit and a verdict's word too.
import csv
import printf
import unicode
import ./analysis { Sensor }
import ./noise { Figure, Kind }
import ./numbers { measured, significant }
import ./verdicts { Limit, Limits }

const points_headings: List<Text> = [
  "sensor", "tau_s", "readings_per_average", "deviation_deg_h", "low_deg_h", "high_deg_h",
  "pairs", "disjoint_pairs",
]

pub fn points_csv(sensors: [Sensor]) -> Text {
  var out = csv.Writer.for_people(',', line_ending: :lf)
  out.write_row(points_headings)
  for sensor in sensors {
    for point in sensor.points {
      out.write_row([
        sensor.name,
        significant(point.tau, 7),
        "{point.length}",
        significant(point.deviation, 7),
        significant(point.low, 7),
        significant(point.high, 7),
        "{point.pairs}",
        "{point.disjoint_pairs}",
      ])
    }
  }

  out.take_text()
}

const figures_headings: List<Text> = [
  "sensor", "noise", "unit", "value", "low", "high", "from_s", "to_s", "at_most", "limit",
  "verdict",
]

table ascii_unit(kind: Kind) -> Str {
  :white => "deg/sqrt(h)"
  :bias  => "deg/h"
  :walk  => "deg/h/sqrt(h)"
}

pub fn figures_csv(sensors: [Sensor], limits: Limits) -> Text {
  var out = csv.Writer.for_people(',', line_ending: :lf)
  out.write_row(figures_headings)
  for sensor in sensors {
    for kind in Kind.all {
      names: List<Text> = [sensor.name, kind.name, ascii_unit(kind)]
      out.write_row(names + evidence_cells(sensor, kind) + verdict_cells(sensor, kind, limits))
    }
  }

  out.take_text()
}

// The cells from `value` to `at_most`.
fn evidence_cells(sensor: Sensor, kind: Kind) -> List<Text> {
  match noise.evidence(sensor.points, kind) {
    :figure(figure) => [
      significant(figure.value, 7),
      significant(figure.low, 7),
      significant(figure.high, 7),
      significant(sensor.points[figure.stretch.first].tau, 7),
      significant(sensor.points[figure.stretch.last].tau, 7),
      "",
    ]
    :ceiling(ceiling) => ["", "", "", "", "", significant(ceiling, 7)]
    :missing => ["", "", "", "", "", ""]
  }
}

fn verdict_cells(sensor: Sensor, kind: Kind, limits: Limits) -> List<Text> {
  limit = limits.on(kind) else return ["", ""]
  [significant(limit, 7), verdicts.judge(sensor, kind, limit).word]
}

const table_headings: List<Text> = [
  "τ (s)", "deviation (°/h)", "95% from", "to", "pairs", "disjoint",
]

pub fn text(sensors: [Sensor], limits: Limits = Limits {}) -> Text {
  sensors.map(sensor => section(sensor) + verdict_lines(sensor, limits)).join("\n")
}

// As in "720,000 readings at 50 Hz, 2 gaps", or with `--skip`, "… 2 gaps, 3,600 skipped".
pub fn extent(sensor: Sensor) -> Text {
  readings = if sensor.readings == 1 {
    "1 reading"
  } else {
    "{sensor.readings.with_commas()} readings"
  }

  rate = significant(1.0 / sensor.interval, 4)
  skipped = if sensor.skipped is some(count) { ", {count.with_commas()} skipped" } else { "" }
  "{readings} at {rate} Hz, {sensor.gaps.with_noun("gap", "gaps")}{skipped}"
}

// The warning as a sentence about `subject`, with no period. It's none if there's no need for one.
pub fn streak_warning(sensor: Sensor, subject: Str) -> Text? {
  if not sensor.has_too_many_streaks() { return none }
  "{subject} may be stuck or too coarse: {sensor.in_streaks.with_commas()} readings are in streaks"
}

// The same, for a place under the sensor's name.
pub fn streak_note(sensor: Sensor) -> Text? { "{try streak_warning(sensor, "It")}." }

fn section(sensor: Sensor) -> Text {
  var heading = "{printf.replace_control_chars(sensor.name)}: {extent(sensor)}\n"
  if streak_note(sensor) is some(note) { heading.add("{note}\n") }
  best = sensor.best_point() else return "{heading}\nNo averaging time has enough pairs.\n"
  outlook = if sensor.rises_after(best) {
    "Longer averages get worse."
  } else {
    "The curve doesn't turn up within this recording."
  }

  lowest = "{significant(best.tau, 3)} s, where the deviation is {measured(best.deviation, 3)} °/h"
  advice = if sensor.never_changes() {
    "The readings never change.\n"
  } else {
    "Averaging helps up to about {lowest}.\n{outlook}\n"
  }

  [heading, points_table(sensor), figures_table(sensor), advice].join("\n")
}

fn points_table(sensor: Sensor) -> Text {
  var rows: List<List<Text>> = [copy table_headings]
  for point in sensor.points {
    rows.push([
      significant(point.tau, 4),
      measured(point.deviation, 4),
      measured(point.low, 4),
      measured(point.high, 4),
      point.pairs.with_commas(),
      point.disjoint_pairs.with_commas(),
    ])
  }

  unicode.format_table(rows, [:right; 6])
}

fn figures_table(sensor: Sensor) -> Text {
  var rows = List<List<Text>>()
  for kind in Kind.all {
    rows.push(match noise.evidence(sensor.points, kind) {
      :figure(figure) => [
        kind.title,
        quote(figure),
        "(scatter {measured(figure.low, 3)} to {measured(figure.high, 3)})",
        "from τ = {stretch_times(sensor, figure)}",
      ]
      :ceiling(ceiling) => [kind.title, "not seen", at_most(ceiling, kind)]
      :missing => [kind.title, "not seen"]
    })
  }

  unicode.format_table(rows, [])
}

fn verdict_lines(sensor: Sensor, limits: Limits) -> Text {
  var lines = ""
  for kind in Kind.all {
    limit = limits.on(kind) else continue
    verdict = verdicts.judge(sensor, kind, limit)
    lines.add("{verdict.word}: {kind.title}, {quote_limit(limit, kind)}\n")
  }

  if lines.is_empty() { "" } else { "\n{lines}" }
}

// As in "limit 0.2 °/√h".
pub fn quote_limit(limit: Limit, kind: Kind) -> Text { "limit {significant(limit, 7)} {kind.unit}" }

// As in "5.12 °/h".
pub fn quote(figure: Figure) -> Text { "{measured(figure.value, 3)} {figure.kind.unit}" }

// As in "(at most 2.54 °/h)".
pub fn at_most(ceiling: F64, kind: Kind) -> Text { "(at most {measured(ceiling, 3)} {kind.unit})" }

// As in "2 to 40 s".
pub fn stretch_times(sensor: Sensor, figure: Figure) -> Text {
  first = significant(sensor.points[figure.stretch.first].tau, 3)
  last = significant(sensor.points[figure.stretch.last].tau, 3)
  "{first} to {last} s"
}
