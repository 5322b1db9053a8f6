// Splits a recording at its gaps. Averages are only ever taken inside one run.

// The rows from `start` up to, but not including, `end`.
pub data Run { start: Size, end: Size } where start < end

pub fn Run.size(self) -> Size { @end - @start }

// Whether every row of the run has a reading, and no time was lost between any two of them.
pub spec fn is_unbroken(run: Run, readings: [F64], follows_gap: [Bool]) -> Bool {
  run.end <= readings.size and run.end <= follows_gap.size and every row in run.start..run.end {
    not readings[row].is_nan() and (row == run.start or not follows_gap[row])
  }
}

// The row after the last of the first `count` runs.
pub spec fn end_of(all_runs: [Run], count: Int) -> Int {
  if 0 < count <= all_runs.size { all_runs[count - 1].end } else { 0 }
}

pub spec fn has_no_reading(readings: [F64], start: Int, end: Int) -> Bool {
  0 <= start <= end <= readings.size and every row in start..end { readings[row].is_nan() }
}

// Whether the run is unbroken, and starts just after a gap or at the start of the recording.
pub spec fn starts_afresh(run: Run, readings: [F64], follows_gap: [Bool]) -> Bool {
  is_unbroken(run, readings, follows_gap)
    and (run.start == 0 or readings[run.start - 1].is_nan() or follows_gap[run.start])
}

// Whether these are the recording's runs, in order, with no reading left between or after them.
pub spec fn are_runs_of(all_runs: [Run], readings: [F64], follows_gap: [Bool]) -> Bool {
  has_no_reading(readings, end_of(all_runs, all_runs.size), readings.size)
    and every i, run in all_runs {
      starts_afresh(run, readings, follows_gap)
        and has_no_reading(readings, end_of(all_runs, i), run.start)
    }
}

// A missing reading is a NaN. `follows_gap` says of each row whether time was lost just before it.
pub fn find(readings: [F64], follows_gap: [Bool]) -> List<Run> {
  require readings.size == follows_gap.size

  claim are_runs_of(result, readings, follows_gap)

  // No reading is used twice, and none is dropped.
  claim every i in 1..result.size { result[i - 1].end <= result[i].start }
  claim result.sum(run => run.end - run.start) == readings.count(reading => not reading.is_nan())

  // A run only ends at a gap, or at the end of the recording.
  claim every run in result {
    run.end == readings.size or readings[run.end].is_nan() or follows_gap[run.end]
  }

  var found = List<Run>(), start = 0
  for row, reading in readings {
    invariant start <= row

    // The run that's being built starts just after a gap, or at the start of the recording.
    invariant start == 0 or readings[start - 1].is_nan() or follows_gap[start]

    invariant found.sum(run => run.end - run.start) + row - start
      == readings[..row].count(each => not each.is_nan())

    if reading.is_nan() or follows_gap[row] {
      if start < row { found.push(Run { start, end: row }) }
      start = if reading.is_nan() { row + 1 } else { row }
    }
  }

  if start < readings.size { found.push(Run { start, end: readings.size }) }
  found
}
