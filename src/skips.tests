fn parsed(text: Str) -> Range { Range.read(text) else panic("{text} isn't a range") }

test "a range may leave out either of its numbers" {
  expect parsed("2:5.5") == Range { from: 2.0, to: 5.5 }
  expect parsed(":1.8e3") == Range { from: 0.0, to: 1800.0 }
  expect parsed("7200:") == Range { from: 7200.0, to: F64.infinity() }
  text = each("0:", "0:0.25", "3:", "3:40")
  expect "{parsed(text)}" == text
}

test "a range needs one colon and a number" {
  expect Range.read(each("", "5", "1-5", ":", "::", "1:2:3", "1:2:", "::2", "1::")) is none
}

test "a range's numbers have to be finite, and can't be negative" {
  number = each("-1", "-0.5", "inf", "nan", "1e999", "x", "2s", "1,800", " ")
  expect Range.read(each("{number}:", ":{number}", "{number}:9e9", "0:{number}")) is none
}

test "a range has to end after it starts" {
  expect Range.read(each("5:5", "5:5.0", "5:4", ":0", "0:0")) is none
}

// Draws an x for each row that's skipped, and a dot for each that's kept.
fn drawn(ranges: Str, seconds: [F64], interval: F64 = 1.0) -> Text {
  find_rows(ranges.words().map(text => parsed(text)), seconds, interval)
    .map(is_skipped => if is_skipped { "x" } else { "." })
    .join("")
}

test "ranges may overlap, come in any order or hold no row" {
  (ranges, rows) = each(
    ("", "......"),
    ("1:3", ".xx..."),
    (":2 5:", "xx...x"),
    ("4:5 0:1", "x...x."),
    ("1:5 2:3 1:5", ".xxxx."),
    ("2:3 1:2", ".xx..."),
    ("2.2:2.8 6: 1e308:", "......"),
    ("0:", "xxxxxx"),
  )
  expect drawn(ranges, [0.0, 1.0, 2.0, 3.0, 4.0, 5.0]) == rows
  expect drawn(ranges, []) == ""
}

test "a row within a hundredth of a step of either end of a range is on it" {
  (off, rows) = each(
    (-0.0101, "..xx."),
    (-0.01, ".xx.."),
    (-0.0099, ".xx.."),
    (0.0099, ".xx.."),
    (0.0101, ".xx.."),
  )
  step = each(0.001, 0.1, 1.0, 60.0)
  seconds = [0.0, 11.0 + off, 12.0, 13.0 + off, 14.0].map(steps => steps * step)
  expect drawn("{11.0 * step}:{13.0 * step}", seconds, step) == rows
}

test "a row that's on both ends of a range is kept" {
  expect drawn("1:1.005", [0.0, 1.0, 2.0]) == "..."
  expect drawn("1:1.02", [0.0, 1.0, 2.0]) == ".x."
}
