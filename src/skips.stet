// The stretches of time that the user leaves out, such as a warm-up or a bump.

// Seconds from a file's first row, up to but not including `to`. That's infinite if it has no end.
pub data Range { from: F64, to: F64 } where 0.0 <= from < to

pub Range is Shown {
  fn text(self) -> Text {
    if @to.is_finite() { "{@from}:{@to}" } else { "{@from}:" }
  }
}

pub Range is FromText {
  misfit = "has to be FROM:TO, FROM: or :TO, in seconds that aren't negative, with TO above FROM"

  fn read(text: Str) -> Range? {
    (start, some(end)) = text.cut(':') else return none
    if start.is_empty() and end.is_empty() { return none }
    from = if start.is_empty() { 0.0 } else { try start.to_float() }
    to = if end.is_empty() { F64.infinity() } else { try end.to_float() }
    if 0.0 <= from < to { Range { from, to } } else { none }
  }
}

// A row that's within a hundredth of a step of a range's end counts as on it. The last digit keeps
// rounding from losing one that's exactly so far off, as a stamp that's 1 ms early at 10 Hz is.
const nearness = 0.010_000_01

// Whether a row at this time is on or after the start of a range, and neither on nor after its end.
pub spec fn is_in_any(ranges: [Range], time: F64, interval: F64) -> Bool {
  any range in ranges {
    range.from - 0.010_000_01 * interval <= time < range.to - 0.010_000_01 * interval
  }
}

// Says of each row whether it's in one of the ranges. `seconds` has each row's time, and `interval`
// is the usual step.
pub fn find_rows(ranges: [Range], seconds: [F64], interval: F64) -> List<Bool> {
  require seconds.is_sorted(), interval > 0.0, interval.is_finite()

  claim result.size == seconds.size
  claim every row, time in seconds { result[row] == is_in_any(ranges, time, interval) }

  // That leeway never costs a row at or after a range's end, or one that's a step before its start.
  claim every row, time in seconds {
    if every range in ranges { time >= range.to or time < range.from - interval } {
      not result[row]
    }
  }

  var is_skipped = List.filled(seconds.size, false)
  for i, range in ranges {
    invariant is_skipped.size == seconds.size
    invariant every row, time in seconds {
      is_skipped[row] == is_in_any(ranges[..i], time, interval)
    }

    start = rows_before(range.from, seconds, interval)
    end = rows_before(range.to, seconds, interval)
    is_skipped[start..end].fill(true)
  }

  is_skipped
}

fn rows_before(edge: F64, seconds: [F64], interval: F64) -> Int {
  require seconds.is_sorted()

  claim 0 <= result <= seconds.size
  claim every row, time in seconds { (row < result) == (time < edge - nearness * interval) }

  seconds.partition_point(time => time < edge - nearness * interval)
}
