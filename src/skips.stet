// The stretches of time that the user leaves out, such as a warm-up or a bump.

// Seconds from a file's first row, up to but not including `to`. That's infinite if it has no end.
pub data Range { from: F64, to: F64 } where 0.0 <= from < to

pub Range is Shown {
  fn text(self) -> Text {
    if @to.is_finite() { "{@from}:{@to}" } else { "{@from}:" }
  }
}

pub Range is FromText {
  misfit = "has to be FROM:TO, FROM: or :TO, in seconds that aren't negative, with TO above FROM"

  fn read(text: Str) -> Range? {
    (start, some(end)) = text.cut(':') else return none
    if start.is_empty() and end.is_empty() { return none }
    from = if start.is_empty() { 0.0 } else { try start.to_float() }
    to = if end.is_empty() { F64.infinity() } else { try end.to_float() }
    if 0.0 <= from < to { Range { from, to } } else { none }
  }
}

// A row that's within a hundredth of a step of a range's end counts as on it. The last digit keeps
// rounding from losing one that's exactly so far off, as a stamp that's 1 ms early at 10 Hz is.
const nearness = 0.010_000_01

// Says of each row whether it's in one of the ranges. `seconds` has each row's time, and `interval`
// is the usual step.
pub fn find_rows(ranges: [Range], seconds: [F64], interval: F64) -> List<Bool> {
  require seconds.is_sorted()

  var is_skipped = List.filled(seconds.size, false)
  for range in ranges {
    start = rows_before(range.from, seconds, interval)
    end = rows_before(range.to, seconds, interval)
    is_skipped[start..end].fill(true)
  }

  is_skipped
}

fn rows_before(edge: F64, seconds: [F64], interval: F64) -> Int {
  seconds.partition_point(time => time < edge - nearness * interval)
}
