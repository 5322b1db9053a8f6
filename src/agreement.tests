// Checks what the commands print against each other, and against a plain model of ceilings and
// verdicts. It shares no code with the program.
import server/scenarios { run_command }
import ./listing { Row, rows_of }
import ./picture { Picture }

table Textbook | title: Str         | unit: Str {
  white        | "white noise"      | "°/√h"
  bias         | "bias instability" | "°/h"
  walk         | "random walk"      | "°/h/√h"
}

// The value of the line that has this height, in °/h, at this time (IEEE Std 952, annex C).
fn Textbook.through(self, height: F64, tau: F64) -> F64 {
  match self {
    :white => height * (tau / 3600.0).sqrt()
    :bias => height / 0.664
    :walk => height * (3.0 * 3600.0 / tau).sqrt()
  }
}

// Checks a row of `figures` against the sensor's row for white noise, and its points.
fn expect_modeled_row(
  row: Row,
  kind: Textbook,
  white: Row,
  points: [Row],
  never_changes: Bool,
  has_streaks: Bool,
) {
  start = white.number("from_s") else 1.0
  lowest = points
    .filter(point => point.known("tau_s") >= start and point.known("deviation_deg_h") != 0.0)
    .map(point => kind.through(point.known("high_deg_h"), point.known("tau_s")))
    .min()
  if row.get("value") == "" and lowest is some(ceiling) {
    expect (row.known("at_most") / ceiling).is_near(1.0, 2e-6)
  } else {
    expect row.get("at_most") == ""
  }

  if kind is :walk and row.number("low") is some(bottom) {
    for point in points {
      (tau, high) = (point.known("tau_s"), point.known("high_deg_h"))
      if tau > row.known("to_s") and high > 0.0 { expect bottom <= 2.0 * kind.through(high, tau) }
    }
  }

  limit = row.known("limit")
  top = row.number("high") else row.number("at_most")
  expect row.get("verdict")
    == if never_changes or (row.number("low") is some(low) and low > limit) {
      "fail"
    } else if top is some(most) and most <= limit and not has_streaks {
      "pass"
    } else {
      "unsure"
    }
}

// Checks that `shown` gives the row's figure or ceiling to three digits, or neither if it has none.
fn expect_shown(shown: Str, row: Row, kind: Textbook) {
  words = shown.words().list()
  if row.number("value") is some(value) {
    expect ((words[0].to_float() else 0.0) / value).is_near(1.0, 0.005) and words[1] == kind.unit
    expect not shown.contains("at most")
  } else if row.number("at_most") is some(ceiling) {
    ["not", "seen", "(at", "most", number, unit] = words else panic("{shown} isn't a ceiling")
    expect ((number.to_float() else 0.0) / ceiling).is_near(1.0, 0.005) and unit == "{kind.unit})"
  } else {
    expect shown.trim() is "not seen" | "the readings never change" | "too few pairs for any point"
      | ""
  }
}

// Checks what each command says of the sensors in `files`, one of which has to have a curve.
pub fn expect_agreement(files: Str, limits: Str) {
  (list, report, plot) = (
    run_command("figures {files} {limits}"),
    run_command("report {files} {limits}"),
    run_command("plot {files} {limits}"),
  )
  (rows, picture) = (rows_of(list.stdout), Picture(plot.stdout))
  points = rows_of(run_command("points {files}").stdout)
  unjudged = rows_of(run_command("figures {files}").stdout)
  expect rows.size == unjudged.size
  for i, row in rows {
    (name, kind) = (row.get("sensor"), Textbook.all[i % 3])
    expect row.get("noise") == kind.name
    expect row.cells.values()[..9] == unjudged[i].cells.values()[..9]

    // A section's last three lines are its verdicts.
    lines = report.stdout.lines()
    first = lines.find_where(line => line.starts_with("{name}: ")) else panic("it has a section")
    size = lines[first..].find_where(line => line.contains("walk, limit")) else panic("it ends")
    section = lines[first..first + size + 1]
    (limit, verdict) = ("limit {row.get("limit")} {kind.unit}", row.get("verdict"))
    expect section.last_items(3)[i % 3] == "{verdict}: {kind.title}, {limit}"
    expect_shown(section.filter_map(line => line.strip_prefix(kind.title)).join(""), row, kind)

    column = picture.column(kind.title)
    cell = picture.cell(name, column)
    expect cell.last() == verdict and picture.text(limit).number("x") == column
    expect_shown(cell[..cell.size - 1].join(" "), row, kind)

    own_points = points.filter(point => point.get("sensor") == name)
    never_changes = section.has("The readings never change.")
    has_streaks = section[1].starts_with("It may be stuck")
    expect_modeled_row(row, kind, rows[i - i % 3], own_points, never_changes, has_streaks)

    expect list.stderr.contains("allan: {name} may be stuck") == has_streaks
    expect picture.cell(name, picture.text(name).number("x")).has(section[1]) == has_streaks
  }

  words = rows.map(row => row.get("verdict"))
  code = if words.has("fail") { 3 } else if words.has("unsure") { 4 } else { 0 }
  for result in [list, report, plot] { expect result.exit_code == code }
}
