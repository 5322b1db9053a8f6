// Why going through the runs finds the same pairs as going through the rows.
part of allan

spec fn pairs_that_fit(all_runs: [Run], length: Int) -> Int {
  all_runs.sum(run => max(0, run.end - run.start - 2 * length + 1))
}

spec fn disjoint_pairs_that_fit(all_runs: [Run], length: Length) -> Int {
  all_runs.sum(run => (run.end - run.start) / (2 * length))
}

// No pair ends on a missing reading.
proof fn past_missing(readings: [F64], follows_gap: [Bool], length: Length, from: Int, to: Int) {
  require runs.has_no_reading(readings, from, to)

  claim pairs_in(readings, follows_gap, length, to) == pairs_in(readings, follows_gap, length, from)
  claim disjoint_pairs_in(readings, follows_gap, length, to)
    == disjoint_pairs_in(readings, follows_gap, length, from)
  claim identical(
    squares_in(readings, follows_gap, length, to),
    squares_in(readings, follows_gap, length, from),
  )

  decreases to - from

  if from < to { past_missing(readings, follows_gap, length, from, to - 1) }
}

proof fn fits_in_run(readings: [F64], follows_gap: [Bool], length: Length, run: Run, end: Int) {
  require runs.starts_afresh(run, readings, follows_gap), run.start < end <= run.end

  claim pair_fits(readings, follows_gap, length, end - 2 * length)
    == (end - 2 * length >= run.start)
}

// What a run adds to the counts, up to the row `end`.
proof fn along_run(readings: [F64], follows_gap: [Bool], length: Length, run: Run, end: Int) {
  require runs.starts_afresh(run, readings, follows_gap), run.start <= end <= run.end

  claim pairs_in(readings, follows_gap, length, end)
    == pairs_in(readings, follows_gap, length, run.start) + max(0, end - run.start - 2 * length + 1)
  claim disjoint_pairs_in(readings, follows_gap, length, end)
    == disjoint_pairs_in(readings, follows_gap, length, run.start)
      + (end - run.start) / (2 * length)

  decreases end - run.start

  if run.start < end {
    // A pair that ends in a run fits exactly when it starts in that run too.
    fits_in_run(readings, follows_gap, length, run, end)
    along_run(readings, follows_gap, length, run, end - 1)
    if end - 2 * length >= run.start {
      along_run(readings, follows_gap, length, run, end - 2 * length)
    }
  }
}

// The counts for the first `done` runs.
proof fn through_runs(
  readings: [F64],
  follows_gap: [Bool],
  length: Length,
  all_runs: [Run],
  done: Int,
) {
  require runs.are_runs_of(all_runs, readings, follows_gap), 0 <= done <= all_runs.size

  claim pairs_in(readings, follows_gap, length, runs.end_of(all_runs, done))
    == pairs_that_fit(all_runs[..done], length)
  claim disjoint_pairs_in(readings, follows_gap, length, runs.end_of(all_runs, done))
    == disjoint_pairs_that_fit(all_runs[..done], length)

  decreases done

  if done > 0 {
    run = all_runs[done - 1]
    through_runs(readings, follows_gap, length, all_runs, done - 1)
    past_missing(readings, follows_gap, length, runs.end_of(all_runs, done - 1), run.start)
    along_run(readings, follows_gap, length, run, run.end)
  }
}

proof fn runs_have_every_pair(
  readings: [F64],
  follows_gap: [Bool],
  length: Length,
  all_runs: [Run],
) {
  require runs.are_runs_of(all_runs, readings, follows_gap)

  claim pairs_in(readings, follows_gap, length, readings.size) == pairs_that_fit(all_runs, length)
  claim disjoint_pairs_in(readings, follows_gap, length, readings.size)
    == disjoint_pairs_that_fit(all_runs, length)

  through_runs(readings, follows_gap, length, all_runs, all_runs.size)
  past_missing(readings, follows_gap, length, runs.end_of(all_runs, all_runs.size), readings.size)
}

// `difference_at`, for a run that has been cut out of its recording.
spec fn slid(run: [F64], length: Length, start: Int) -> F64 {
  if not 0 < start <= run.size - 2 * length { return difference_of(run, length, 0, length) }
  middle = run[start - 1 + length]
  slid(run, length, start - 1)
    + ((run[start - 1 + 2 * length] - middle) - (middle - run[start - 1]))
}

// Adds the squared differences of the run's first `count` pairs.
spec fn with_squares(squares: F64, run: [F64], length: Length, count: Int) -> F64 {
  if count <= 0 { return squares }
  difference = slid(run, length, count - 1)
  with_squares(squares, run, length, count - 1) + difference * difference
}

proof fn first_difference(readings: [F64], length: Length, run: Run, count: Int) {
  require run.start + 2 * length <= run.end <= readings.size, 0 <= count <= length

  claim identical(
    difference_of(readings[run.start..run.end], length, 0, count),
    difference_of(readings, length, run.start, count),
  )

  decreases count

  if count > 0 { first_difference(readings, length, run, count - 1) }
}

// Cutting a run out of its recording changes none of its differences.
proof fn same_difference(
  readings: [F64],
  follows_gap: [Bool],
  length: Length,
  run: Run,
  offset: Int,
) {
  require runs.starts_afresh(run, readings, follows_gap),
    0 <= offset <= run.end - run.start - 2 * length

  claim identical(
    slid(readings[run.start..run.end], length, offset),
    difference_at(readings, follows_gap, length, run.start + offset),
  )

  decreases offset

  if offset == 0 {
    first_difference(readings, length, run, length)
  } else {
    same_difference(readings, follows_gap, length, run, offset - 1)
  }
}

// What a run adds to the squares, up to the row `end`.
proof fn slides_along_run(
  readings: [F64],
  follows_gap: [Bool],
  length: Length,
  run: Run,
  end: Int,
) {
  require runs.starts_afresh(run, readings, follows_gap), run.start <= end <= run.end

  claim identical(
    squares_in(readings, follows_gap, length, end),
    with_squares(
      squares_in(readings, follows_gap, length, run.start),
      readings[run.start..run.end],
      length,
      max(0, end - run.start - 2 * length + 1),
    ),
  )

  decreases end - run.start

  if run.start < end {
    slides_along_run(readings, follows_gap, length, run, end - 1)
    if end - 2 * length >= run.start {
      same_difference(readings, follows_gap, length, run, end - 2 * length - run.start)
    }
  }
}
