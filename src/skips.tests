import ./parsing { Layout, parse, refusal, shown }
import ./timebases { Rate }
import ./timing { Step, Ticks, starts }

fn parsed(text: Str) -> Range { Range.read(text) else panic("{text} isn't a range") }

test "a range may leave out either of its numbers" {
  expect parsed("2:5.5") == Range { from: 2.0, to: 5.5 }
  expect parsed(":1.8e3") == Range { from: 0.0, to: 1800.0 }
  expect parsed("7200:") == Range { from: 7200.0, to: F64.infinity() }
  text = each("0:", "0:0.25", "3:", "3:40")
  expect "{parsed(text)}" == text
}

test "a range needs one colon and a number" {
  expect Range.read(each("", "5", "1-5", ":", "::", "1:2:3", "1:2:", "::2", "1::")) is none
}

test "a range's numbers have to be finite, and can't be negative" {
  number = each("-1", "-0.5", "inf", "nan", "1e999", "x", "2s", "1,800", " ")
  expect Range.read(each("{number}:", ":{number}", "{number}:9e9", "0:{number}")) is none
}

test "a range has to end after it starts" {
  expect Range.read(each("5:5", "5:5.0", "5:4", ":0", "0:0")) is none
}

// Draws an x for each row that's skipped, and a dot for each that's kept.
fn drawn(ranges: Str, seconds: [F64], interval: F64 = 1.0) -> Text {
  find_rows(ranges.words().map(text => parsed(text)), seconds, interval)
    .map(is_skipped => if is_skipped { "x" } else { "." })
    .join("")
}

test "ranges may overlap, come in any order or hold no row" {
  (ranges, rows) = each(
    ("", "......"),
    ("1:3", ".xx..."),
    (":2 5:", "xx...x"),
    ("4:5 0:1", "x...x."),
    ("1:5 2:3 1:5", ".xxxx."),
    ("2:3 1:2", ".xx..."),
    ("2.2:2.8 6: 1e308:", "......"),
    ("0:", "xxxxxx"),
  )
  expect drawn(ranges, [0.0, 1.0, 2.0, 3.0, 4.0, 5.0]) == rows
  expect drawn(ranges, []) == ""
}

test "a row within a hundredth of a step of either end of a range is on it" {
  (off, rows) = each(
    (-0.0101, "..xx."),
    (-0.01, ".xx.."),
    (-0.0099, ".xx.."),
    (0.0099, ".xx.."),
    (0.0101, ".xx.."),
  )
  step = each(0.001, 0.1, 1.0, 60.0)
  seconds = [0.0, 11.0 + off, 12.0, 13.0 + off, 14.0].map(steps => steps * step)
  expect drawn("{11.0 * step}:{13.0 * step}", seconds, step) == rows
}

test "a row that's on both ends of a range is kept" {
  expect drawn("1:1.005", [0.0, 1.0, 2.0]) == "..."
  expect drawn("1:1.02", [0.0, 1.0, 2.0]) == ".x."
}

fn skipping(ranges: Str, rate: Rate? = none) -> Layout {
  Layout { rate, skips: ranges.words().map(text => parsed(text)) }
}

test "a range to skip is in seconds from the first row, whatever the stamps count" {
  (unit, seconds) =
    each(("s", 1.0), ("ms", 1e-3), ("us", 1e-6), ("ns", 1e-9), ("min", 60.0), ("h", 3600.0))
  (start, rate) = (each(0.0, -0.25, 1799447075.3), each(none, Rate.of(10.0)))
  rows = [0, 1, 2, 3, 7, 8, 9].map(tick => "{(start + F64(tick) / 10.0) / seconds},{tick}")
  expect shown(parse("t_{unit},x\n{rows.join("\n")}", skipping("0.1:0.3 0.5:0.8 0.9:", rate)))
    == ["x [0, NaN, NaN, 3, NaN, 8, NaN]"]
}

test "a stamp that's 1 ms early at 10 Hz is on a range's end" {
  tick = each(1..40)
  rows = List.filled_by(42, row => "{5000 + 100 * row - if row == tick { 1 } else { 0 }},1")
  readings = parse("t_ms,x\n{rows.join("\n")}", skipping(":{F64(tick) / 10.0}")).columns[0].readings
  expect readings.count(reading => reading.is_nan()) == tick
}

test "with a skip, the rate and the gaps come from the whole file" {
  text = "t,x\n0,1\n1,2\n2,3\n3,4\n4.25,5\n5.5,6\n9,7"
  (whole, rest) = (parse(text), parse(text, skipping(":3")))
  expect rest.interval == 1.1 and rest.follows_gap == whole.follows_gap

  riddled = List.filled_by(40, row => "{row + min(row, 11)},1")
  expect refusal("t,x\n{riddled.join("\n")}", skipping(":30")).contains("11 gaps in 39 steps")
}

test "without time stamps, a skip counts blank lines from the header on, as it does missing readings" {
  (above, missing) = (each("", "\n \n"), each("", " ", "NA"))
  recording = parse("{above}x\n{missing}\n{missing}\n1\n2\n{missing}\n3", skipping(":3 4:5", 1.0))
  expect shown(recording) == ["x [NaN, NaN, NaN, 2, NaN, 3]"]
  expect recording.columns[0].skipped == 1
}

test "with time stamps a blank line isn't a row, and blank lines alone are no recording" {
  expect shown(parse("t,x\n\n\n5,\n6,1\n7,2", skipping(":2", 1.0))) == ["x [NaN, NaN, 2]"]
  expect refusal("x\n\n\n", skipping(":2", 1.0)) == "there are no rows of readings"
}

test "a row that's a hundredth of a step early is on a range's end, even with Unix times" {
  rows = List.filled_by(
    101,
    row => "{1_800_000_000_200 + 100 * row - if row == 50 { 1 } else { 0 }}e-3,1",
  )
  text = "time,z\n{rows.join("\n")}"
  expect parse(text, skipping("5:6")).columns[0].skipped == 10
  expect parse(text, skipping(":5")).columns[0].skipped == 50
}

test "in any unit and from any start, a row is on a range's end if it's at most 1% of a step early" (
  late: u16,
  row: Step,
) {
  for ticks in Ticks.all {
    for start in starts {
      for (early, skipped) in [(0, row), (1, row), (2, row + 1)] {
        var steps = List.filled(10, 100)
        (steps[row - 1], steps[row]) = (100 - early, 100 + early)
        layout = skipping(":{F64(100 * row) * ticks.seconds()}")
        expect parse(ticks.file(start, late, steps), layout).columns[0].skipped == skipped
      }
    }
  }
}
