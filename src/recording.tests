import ./timing { Step, Ticks, starts }

pub fn parse(text: [u8], layout: Layout = Layout {}) -> Recording {
  var reader = Reader.new(layout)
  for line in text.split('\n') { reader.add_line(line) }
  reader.finish()
}

// NaN isn't equal to itself, so columns are compared as text.
pub fn shown(recording: Recording) -> List<Text> {
  recording.columns.map(column => "{column.name} {column.readings}")
}

pub fn refusal(text: Str, layout: Layout = Layout {}) -> Text {
  _ = parse(text, layout) catch e { return e.reason }
  "accepted"
}

test "every column but the time holds readings" {
  recording = parse("x, Time ,\"y, z\"\n1, 0.0, 2\n3,0.5,\n\n-4e-1,1.0,NaN\n5,3.0,6")
  expect recording.interval == 0.5
  expect recording.follows_gap == [false, false, false, true]
  expect shown(recording) == ["x [1, 3, -0.4, 5]", "y, z [2, NaN, NaN, 6]"]
}

test "columns that weren't asked for aren't read" {
  layout = Layout { columns: ["b", "a"], time_column: "tick" }
  expect shown(parse("tick,a,note,b\n0,1,ok,2\n1,3,hot,4", layout)) == ["b [2, 4]", "a [1, 3]"]
}

test "without time stamps, a blank line is a missing sample" {
  recording = parse("x\n1\n\n2\n \n3", Layout { rate: 4.0 })
  expect recording.interval == 0.25
  expect shown(recording) == ["x [1, NaN, 2, NaN, 3]"]
}

test "with a rate, one row is enough, and the time stamps still have to advance" {
  layout = Layout { rate: 1.0 }
  expect refusal("t,x\n0,1", layout) == "accepted"
  expect refusal("t,x\n1,1\n{each(0, 1)},2", layout)
    == "line 3: the time isn't later than the row before"
}

test "a damaged row is refused with its line" {
  expect refusal("t,x\n0,1\n\n1,oops") == "line 4: the x cell isn't a number"
  expect refusal("t,x\n0,1\n1,inf") == "line 3: the x cell isn't a number"
  expect refusal("t,x\n0,1\n1,1e300") == "line 3: the x cell is too large"
  expect refusal("t,x\n0,1\n1,-1e300") == "line 3: the x cell is too large"
  expect refusal("t,x\n0,1\n,1") == "line 3: the t cell isn't a number"
  expect refusal("t,x\n1,1\n1,2") == "line 3: the time isn't later than the row before"
  expect refusal("t,x\n1,1\n2,2\n0,3") == "line 4: the time isn't later than the row before"
  expect refusal("t,x\n0,1\nNaN,2") == "line 3: the t cell isn't a number"
  expect refusal("t,x\n0,1\n1,2,5").starts_with("line 3: ")
  expect refusal("t,x\n0,1\n1").starts_with("line 3: ")
  expect refusal("t,x\n0,1\n1,\"2").starts_with("line 3: ")
}

test "a file that can't be a recording is refused" {
  expect refusal(each("", "t,x")) == "there are no rows of readings"
  expect refusal("t,x\n0,1") == "one row isn't enough to find the sample rate"
  expect refusal("t,x\n0,1\n1e-200,1") == "the time steps are too small"
  expect refusal("0,1\n1,2") == "the first line has to name the columns"
  expect refusal(each("t\n0\n1", "time;x\n0;1")) == "there's no comma-separated column of readings"
  expect refusal("x\n1") == "there's no time column, so give --time or --rate"
  expect refusal("t,x\n0,1", Layout { columns: ["y"] }) == "there's no column y, only t, x"
}

test "a row of readings is never taken for the header, even if some are missing" {
  cells = ["0.5", "-2e3", "", "NA", "nan", "-NaN"]
  expect refusal("{each(cells)},{each(cells)}\n1,2\n3,4", Layout { rate: 1.0 }) != "accepted"
  expect refusal("0.00,{each(cells)}\n1,2\n3,4", Layout { rate: 1.0 })
    == "the first line has to name the columns"
}

test "a damaged file is refused or read whole" (position: u8, new_byte: u8?) {
  var text = copy "t,x,\"y\"\n0,1.5,\n1,nan,-2e3\n\n2,3,4\n".bytes
  index = Int(position) % text.size
  if new_byte is some(byte) { text[index] = byte } else { text.truncate(index) }
  recording = parse(text) catch _ { return }
  expect recording.interval > 0.0
  expect recording.columns.all(column => column.readings.size == recording.follows_gap.size)
}

fn skipping(ranges: Str, rate: Rate? = none) -> Layout {
  skipped = ranges.words().map(text => skips.Range.read(text) else panic("{text} isn't a range"))
  Layout { rate, skips: skipped }
}

test "a range to skip is in seconds from the first row, whatever the stamps count" {
  (unit, seconds) =
    each(("s", 1.0), ("ms", 1e-3), ("us", 1e-6), ("ns", 1e-9), ("min", 60.0), ("h", 3600.0))
  (start, rate) = (each(0.0, -0.25, 1799447075.3), each(none, Rate.of(10.0)))
  rows = [0, 1, 2, 3, 7, 8, 9].map(tick => "{(start + F64(tick) / 10.0) / seconds},{tick}")
  expect shown(parse("t_{unit},x\n{rows.join("\n")}", skipping("0.1:0.3 0.5:0.8 0.9:", rate)))
    == ["x [0, NaN, NaN, 3, NaN, 8, NaN]"]
}

test "a stamp that's 1 ms early at 10 Hz is on a range's end" {
  tick = each(1..40)
  rows = List.filled_by(42, row => "{5000 + 100 * row - if row == tick { 1 } else { 0 }},1")
  readings = parse("t_ms,x\n{rows.join("\n")}", skipping(":{F64(tick) / 10.0}")).columns[0].readings
  expect readings.count(reading => reading.is_nan()) == tick
}

test "with a skip, the rate and the gaps come from the whole file" {
  text = "t,x\n0,1\n1,2\n2,3\n3,4\n4.25,5\n5.5,6\n9,7"
  (whole, rest) = (parse(text), parse(text, skipping(":3")))
  expect rest.interval == 1.1 and rest.follows_gap == whole.follows_gap

  riddled = List.filled_by(40, row => "{row + min(row, 11)},1")
  expect refusal("t,x\n{riddled.join("\n")}", skipping(":30")).contains("11 gaps in 39 steps")
}

test "without time stamps, a skip counts blank lines from the header on, as it does missing readings" {
  (above, missing) = (each("", "\n \n"), each("", " ", "NA"))
  recording = parse("{above}x\n{missing}\n{missing}\n1\n2\n{missing}\n3", skipping(":3 4:5", 1.0))
  expect shown(recording) == ["x [NaN, NaN, NaN, 2, NaN, 3]"]
  expect recording.columns[0].skipped == 1
}

test "with time stamps a blank line isn't a row, and blank lines alone are no recording" {
  expect shown(parse("t,x\n\n\n5,\n6,1\n7,2", skipping(":2", 1.0))) == ["x [NaN, NaN, 2]"]
  expect refusal("x\n\n\n", skipping(":2", 1.0)) == "there are no rows of readings"
}

test "a row that's a hundredth of a step early is on a range's end, even with Unix times" {
  rows = List.filled_by(
    101,
    row => "{1_800_000_000_200 + 100 * row - if row == 50 { 1 } else { 0 }}e-3,1",
  )
  text = "time,z\n{rows.join("\n")}"
  expect parse(text, skipping("5:6")).columns[0].skipped == 10
  expect parse(text, skipping(":5")).columns[0].skipped == 50
}

test "in any unit and from any start, a row is on a range's end if it's at most 1% of a step early" (
  late: u16,
  row: Step,
) {
  for ticks in Ticks.all {
    for start in starts {
      for (early, skipped) in [(0, row), (1, row), (2, row + 1)] {
        var steps = List.filled(10, 100)
        (steps[row - 1], steps[row]) = (100 - early, 100 + early)
        layout = skipping(":{F64(100 * row) * ticks.seconds()}")
        expect parse(ticks.file(start, late, steps), layout).columns[0].skipped == skipped
      }
    }
  }
}
