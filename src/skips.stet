// The stretches of time that the user leaves out, such as a warm-up or a bump.
import ./recording { Column, Recording }
import ./rounding
import ./timebases { Timebase }

// Seconds from a file's first row, up to but not including `to`. That's infinite if it has no end.
pub data Range { from: F64, to: F64 } where 0.0 <= from < to

pub Range is Shown {
  fn text(self) -> Text {
    if @to.is_finite() { "{@from}:{@to}" } else { "{@from}:" }
  }
}

pub Range is FromText {
  misfit = "has to be FROM:TO, FROM: or :TO, in seconds that aren't negative, with TO above FROM"

  fn read(text: Str) -> Range? {
    (start, some(end)) = text.cut(':') else return none
    if start.is_empty() and end.is_empty() { return none }
    from = if start.is_empty() { 0.0 } else { try start.to_float() }
    to = if end.is_empty() { F64.infinity() } else { try end.to_float() }
    if 0.0 <= from < to { Range { from, to } } else { none }
  }
}

// A row that's within a hundredth of a step of a range's end counts as on it.
const nearness = 0.01 + rounding.skip_end_share

// Whether a row at this time is on or after the start of a range, and neither on nor after its end.
spec fn is_in_any(ranges: [Range], time: F64, interval: F64) -> Bool {
  any range in ranges {
    range.from - 0.010_000_01 * interval <= time < range.to - 0.010_000_01 * interval
  }
}

// Says of each row whether it's in one of the ranges. `seconds` has each row's time, and `interval`
// is the usual step.
fn find_rows(ranges: [Range], seconds: [F64], interval: F64) -> List<Bool> {
  require seconds.is_sorted(), interval > 0.0, interval.is_finite()

  claim result.size == seconds.size
  claim every row, time in seconds { result[row] == is_in_any(ranges, time, interval) }

  // That leeway never costs a row at or after a range's end, or one that's a step before its start.
  claim every row, time in seconds {
    if every range in ranges { time >= range.to or time < range.from - interval } {
      not result[row]
    }
  }

  var is_skipped = List.filled(seconds.size, false)
  for i, range in ranges {
    invariant is_skipped.size == seconds.size
    invariant every row, time in seconds {
      is_skipped[row] == is_in_any(ranges[..i], time, interval)
    }

    start = rows_before(range.from, seconds, interval)
    end = rows_before(range.to, seconds, interval)
    is_skipped[start..end].fill(true)
  }

  is_skipped
}

fn rows_before(edge: F64, seconds: [F64], interval: F64) -> Int {
  require seconds.is_sorted()

  claim 0 <= result <= seconds.size
  claim every row, time in seconds { (row < result) == (time < edge - nearness * interval) }

  seconds.partition_point(time => time < edge - nearness * interval)
}

spec fn present(readings: [F64]) -> Int { readings.count(reading => not reading.is_nan()) }

// How long after the first row this one comes, with up to a microsecond added for rounding.
spec fn seconds_at(row: Int, timebase: Timebase, times: [F64]) -> F64 {
  match timebase {
    :stamps(_, unit, _) => if 0 <= row < times.size {
      scale = unit.nanoseconds / 1e9
      (times[row] - times[0]) * scale
        + min(rounding.most_between(times[0], times[row]) * scale, 1e-6)
    } else {
      F64.nan()
    }
    :steady(rate) => F64(row) / rate
  }
}

// Takes out the readings in the ranges. `times` has the stamps, if the timebase has any.
pub fn after_skips(
  take recording: Recording,
  ranges: [Range],
  timebase: Timebase,
  times: [F64],
) -> Recording {
  spec whole = old recording

  // The rate and the gaps stay those of the whole file, and without a range so does everything.
  claim identical(result.interval, whole.interval) and result.follows_gap == whole.follows_gap
  claim if ranges.is_empty() { identical(result, whole) }

  // Nothing is left of a reading in a range, and no other reading is touched.
  claim result.columns.size == whole.columns.size
  claim every i, column in result.columns {
    column.readings.size == whole.columns[i].readings.size
      and every row, reading in column.readings {
        if is_in_any(ranges, seconds_at(row, timebase, times), whole.interval) {
          reading.is_nan()
        } else {
          identical(reading, whole.columns[i].readings[row])
        }
      }
  }

  // Each reading that was there either remains or is counted as skipped.
  claim if not ranges.is_empty() {
    every i, column in result.columns {
      column.skipped is some(count)
        and present(column.readings) + count == present(whole.columns[i].readings)
    }
  }

  if ranges.is_empty() { return recording }

  seconds = match timebase {
    :stamps(_, unit, _) => times.map(
      time => unit.to_seconds(time - times[0]) + rounding.skip_allowance(times[0], time, unit)
    )
    :steady(rate) => List.filled_by(recording.follows_gap.size, row => F64(row) / rate)
  }

  is_skipped = find_rows(ranges, seconds, recording.interval)
  for edit column in recording.columns { leave_out(edit column, is_skipped) }
  recording
}

// Two recordings that differ only in the values that are skipped leave the very same readings to
// be analyzed.
pub proof fn skipped_values_leave_no_trace(
  a: Recording,
  b: Recording,
  ranges: [Range],
  timebase: Timebase,
  times: [F64],
  column: Int,
) {
  require identical(a.interval, b.interval), a.follows_gap == b.follows_gap
  require 0 <= column < a.columns.size, column < b.columns.size
  require a.columns[column].readings.size == b.columns[column].readings.size
  require every row, reading in a.columns[column].readings {
    is_in_any(ranges, seconds_at(row, timebase, times), a.interval)
      or identical(reading, b.columns[column].readings[row])
  }

  claim if after_skips(a, ranges, timebase, times) returns rest_of_a
      and after_skips(b, ranges, timebase, times) returns rest_of_b {
    identical(rest_of_a.columns[column].readings, rest_of_b.columns[column].readings)
  }
}

fn leave_out(edit column: Column, is_skipped: [Bool]) {
  require is_skipped.size == column.readings.size

  claim column.readings.size == is_skipped.size
  claim every row, reading in column.readings {
    if is_skipped[row] { reading.is_nan() } else { identical(reading, (old column.readings)[row]) }
  }

  claim column.skipped is some(count)
    and count + present(column.readings) == present(old column.readings)

  var skipped = 0
  for row, edit reading in column.readings {
    if is_skipped[row] and not reading.is_nan() {
      reading = F64.nan()
      skipped += 1
    }
  }

  column.skipped = skipped
}
