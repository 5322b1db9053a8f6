// What `points` lists, checked against a model that tries every pair.
import server/scenarios { run_command, write_file }
import /src/listing { rows_of }
import /src/main { cells, in_degrees_an_hour, with_tool }

test "a point needs five disjoint pairs, unless the user says otherwise" with scenarios {
  with_tool(() => {
    expect cells("a.csv", "tau_s").is_empty()
    expect cells("a.csv --min-pairs 4", "tau_s") == ["1"]
    expect run_command("points a.csv --min-pairs 0").exit_code == 2
  })
}

// The true variance is from 1/5.024 to 1/0.000982 times what a single pair shows.
test "each point has a 95% interval" with scenarios {
  with_tool(() => {
    arguments = "b.csv -c x {in_degrees_an_hour}"
    expect cells(arguments, "low_deg_h") == ["0.3154751"]
    expect cells(arguments, "high_deg_h") == ["22.56389"]
  })
}

// Most cells have their reading. Rows come three at a time, so that most time steps are ordinary.
data Cell { reading: i8, luck: u8 }
data Burst { follows_lost_row: Bool, rows: [[Cell; 2]; 3] }
type Bursts = List<Burst> where 1 <= it.size <= 12

const missing_cells = ["", "NA", "nan", "-NaN"]

fn Cell.is_missing(self) -> Bool { @luck % 8 == 5 }

// Five ways to say that the rows are a quarter of a second apart.
table Timebase    | heading: Str | step: F64 | options: Str {
  seconds         | "time,"      | 0.25      | ""
  named_unit      | "t_us,"      | 250_000.0 | ""
  given_unit      | "tick,"      | 250.0     | "--time tick --time-unit ms"
  given_rate      | ""           | 0.0       | "--rate 4"
  rate_and_stamps | "time_ms,"   | 250.0     | "--rate 4"
}

const exact_headings = ["sensor", "tau_s", "readings_per_average", "pairs", "disjoint_pairs"]

// The rows that `points` should print for one sensor, and their deviations. `ticks` has an entry
// for each quarter of a second, which is none if that reading was lost for whatever reason.
fn expected_points(name: Str, ticks: [Int?], min_pairs: Int) -> List<(Text, F64)> {
  var points = List<(Text, F64)>()
  for length in [1, 2, 3, 4, 5, 6, 8, 10, 12, 16, 20] {
    var squares = 0, pairs = 0, disjoint = 0, first_unused = 0
    for end in 2 * length..=ticks.size {
      pair = ticks[end - 2 * length..end].filter_map(tick => tick)
      if pair.size < 2 * length { continue }
      squares += (pair[length..].sum() - pair[..length].sum()).pow(2)
      pairs += 1
      if end - 2 * length >= first_unused {
        disjoint += 1
        first_unused = end
      }
    }

    if disjoint < min_pairs { continue }
    deviation = (F64(squares) / F64(2 * pairs * length * length)).sqrt()
    points.push(("{name} {F64(length) / 4.0} {length} {pairs} {disjoint}", deviation))
  }

  points
}

// A range to skip, in eighths of a second, so that its ends fall on rows and between them.
pub data Skip { from: Eighths, width: Width? }
pub type Eighths = Int where 0 <= it <= 60
pub type Width = Int where 1 <= it <= 12
pub type Skips = List<Skip> where it.size <= 4

pub fn Skip.option(self) -> Text {
  to = if @width is some(width) { "{F64(@from + width) / 8.0}" } else { "" }
  " --skip {if @from == 0 and to != "" { "" } else { "{F64(@from) / 8.0}" }}:{to}"
}

pub fn Skip.holds(self, eighths: Int) -> Bool {
  eighths >= @from and not (@width is some(width) and eighths >= @from + width)
}

fn expect_modeled_points(bursts: Bursts, timebase: Timebase, needs_two: Bool, ranges: [Skip] = []) {
  var file = "{timebase.heading}x,y\n", ticks: [List<Int?>; 2] = [[], []]
  for burst in bursts {
    if burst.follows_lost_row {
      for edit column in ticks { column.push(none) }
      if timebase is :given_rate { file.add("\n") }
    }

    for row in burst.rows {
      if timebase is not :given_rate { file.add("{F64(ticks[0].size) * timebase.step},") }
      texts = row.map(cell => if cell.is_missing() {
        Text(missing_cells[cell.luck / 8 % 4])
      } else {
        "{cell.reading}"
      })

      file.add(texts.join(",") + "\n")
      for i, cell in row {
        ticks[i].push(if cell.is_missing() { none } else { Int(cell.reading) })
      }
    }
  }

  // Only a file without stamps has a line for a lost row, so only there can it be the first.
  first_tick = if bursts[0].follows_lost_row and timebase is not :given_rate { 1 } else { 0 }
  var counts_of_readings = List<(Int, Int)>()
  for edit column in ticks {
    whole = column.count(tick => tick is not none)
    for i, edit tick in column {
      if ranges.any(range => range.holds(2 * (i - first_tick))) { tick = none }
    }

    remaining = column.count(tick => tick is not none)
    counts_of_readings.push((remaining, whole - remaining))
  }

  options = timebase.options + ranges.map(range => range.option()).join("")
  min_pairs = if needs_two { 2 } else { 1 }
  expected = expected_points("x", ticks[0], min_pairs) + expected_points("y", ticks[1], min_pairs)
  with_tool(() => {
    write_file("made.csv", file)
    arguments = "made.csv --unit deg/h --min-pairs {min_pairs} {options.trim()}".trim()
    result = run_command("points {arguments}")

    // A file has at most 35 steps, so any 11 gaps are more than 1 in 100.
    lost_rows = bursts[1..].count(burst => burst.follows_lost_row)
    if lost_rows > 10 and not timebase.options.contains("--rate") {
      expect result.exit_code == 1 and result.stdout == "" and result.stderr.contains("11 gaps")
      return
    }

    expect result.exit_code == 0
    rows = rows_of(result.stdout)
    expect rows.size == expected.size
    for i, (counts, deviation) in expected {
      expect exact_headings.map(heading => rows[i].get(heading)).join(" ") == counts
      expect (rows[i].known("deviation_deg_h") - deviation).abs() <= 1e-6 * deviation
    }

    headings = run_command("report {arguments}").stdout.lines().filter(line => line.contains(" Hz"))
    for i, (remaining, skipped) in counts_of_readings {
      expect headings[i].starts_with("{["x", "y"][i]}: {remaining} reading")
      expect headings[i].split(',').get(2)
        == if ranges.is_empty() { none } else { " {skipped} skipped" }
    }
  })
}

test "each column's points match a model, from the file to what's printed" (
  bursts: Bursts,
  timebase: Timebase,
  needs_two: Bool,
) with scenarios {
  expect_modeled_points(bursts, timebase, needs_two)
}

test "with ranges skipped, the points and the report's counts match a model" (
  bursts: Bursts,
  timebase: Timebase,
  ranges: Skips,
) with scenarios {
  expect_modeled_points(bursts, timebase, false, ranges)
}

test "the points match a model with 10 or 11 lost rows, which are seldom drawn" with scenarios {
  rows = [1, 5, 2].map(reading => [Cell { reading: i8(reading), luck: 0 }; 2])
  burst = Burst { follows_lost_row: true, rows: [rows[0], rows[1], rows[2]] }
  expect_modeled_points(List.filled(each(11, 12), burst), each(Timebase.all), false)
}
