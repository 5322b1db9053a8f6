pub fn parse(text: [u8], layout: Layout = Layout {}) -> Recording {
  var reader = Reader.new(layout)
  for line in text.split('\n') { reader.add_line(line) }
  reader.finish()
}

// NaN isn't equal to itself, so columns are compared as text.
pub fn shown(recording: Recording) -> List<Text> {
  recording.columns.map(column => "{column.name} {column.readings}")
}

pub fn refusal(text: Str, layout: Layout = Layout {}) -> Text {
  _ = parse(text, layout) catch e { return e.reason }
  "accepted"
}

test "every column but the time holds readings" {
  recording = parse("x, Time ,\"y, z\"\n1, 0.0, 2\n3,0.5,\n\n-4e-1,1.0,NaN\n5,3.0,6")
  expect recording.interval == 0.5
  expect recording.follows_gap == [false, false, false, true]
  expect shown(recording) == ["x [1, 3, -0.4, 5]", "y, z [2, NaN, NaN, 6]"]
}

test "columns that weren't asked for aren't read" {
  layout = Layout { columns: ["b", "a"], time_column: "tick" }
  expect shown(parse("tick,a,note,b\n0,1,ok,2\n1,3,hot,4", layout)) == ["b [2, 4]", "a [1, 3]"]
}

test "without time stamps, a blank line is a missing sample" {
  recording = parse("x\n1\n\n2\n \n3", Layout { rate: 4.0 })
  expect recording.interval == 0.25
  expect shown(recording) == ["x [1, NaN, 2, NaN, 3]"]
}

test "with a rate, one row is enough, and the time stamps still have to advance" {
  layout = Layout { rate: 1.0 }
  expect refusal("t,x\n0,1", layout) == "accepted"
  expect refusal("t,x\n1,1\n{each(0, 1)},2", layout)
    == "line 3: the time isn't later than the row before"
}

test "a damaged row is refused with its line" {
  expect refusal("t,x\n0,1\n\n1,oops") == "line 4: the x cell isn't a number"
  expect refusal("t,x\n0,1\n1,inf") == "line 3: the x cell isn't a number"
  expect refusal("t,x\n0,1\n1,1e300") == "line 3: the x cell is too large"
  expect refusal("t,x\n0,1\n1,-1e300") == "line 3: the x cell is too large"
  expect refusal("t,x\n0,1\n,1") == "line 3: the t cell isn't a number"
  expect refusal("t,x\n1,1\n1,2") == "line 3: the time isn't later than the row before"
  expect refusal("t,x\n1,1\n2,2\n0,3") == "line 4: the time isn't later than the row before"
  expect refusal("t,x\n0,1\nNaN,2") == "line 3: the t cell isn't a number"
  expect refusal("t,x\n0,1\n1,2,5").starts_with("line 3: ")
  expect refusal("t,x\n0,1\n1").starts_with("line 3: ")
  expect refusal("t,x\n0,1\n1,\"2").starts_with("line 3: ")
}

test "a file that can't be a recording is refused" {
  expect refusal(each("", "t,x")) == "there are no rows of readings"
  expect refusal("t,x\n0,1") == "one row isn't enough to find the sample rate"
  expect refusal("t,x\n0,1\n1e-200,1") == "the time steps are too small"
  expect refusal("0,1\n1,2") == "the first line has to name the columns"
  expect refusal(each("t\n0\n1", "time;x\n0;1")) == "there's no comma-separated column of readings"
  expect refusal("x\n1") == "there's no time column, so give --time or --rate"
  expect refusal("t,x\n0,1", Layout { columns: ["y"] }) == "there's no column y, only t, x"
}

test "a row of readings is never taken for the header, even if some are missing" {
  cells = ["0.5", "-2e3", "", "NA", "nan", "-NaN"]
  expect refusal("{each(cells)},{each(cells)}\n1,2\n3,4", Layout { rate: 1.0 }) != "accepted"
  expect refusal("0.00,{each(cells)}\n1,2\n3,4", Layout { rate: 1.0 })
    == "the first line has to name the columns"
}

test "a damaged file is refused or read whole" (position: u8, new_byte: u8?) {
  var text = copy "t,x,\"y\"\n0,1.5,\n1,nan,-2e3\n\n2,3,4\n".bytes
  index = Int(position) % text.size
  if new_byte is some(byte) { text[index] = byte } else { text.truncate(index) }
  recording = parse(text) catch _ { return }
  expect recording.interval > 0.0
  expect recording.columns.all(column => column.readings.size == recording.follows_gap.size)
}
