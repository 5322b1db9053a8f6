// What a recording's pairs are, for the claims. Nothing here runs, or knows about runs: it goes
// through the recording a row at a time, and asks at each whether a pair ends there.

// Whether the two averages from `start` on have all of their readings, with no time lost among
// them.
pub spec fn pair_fits(readings: [F64], follows_gap: [Bool], length: Int, start: Int) -> Bool {
  end = start + 2 * length
  0 <= start < end
    and end <= readings.size
    and end <= follows_gap.size
    and every row in start..end {
      not readings[row].is_nan() and (row == start or not follows_gap[row])
    }
}

// How many pairs fit in the first `rows` rows.
pub spec fn pairs_in(readings: [F64], follows_gap: [Bool], length: Int, rows: Int) -> Int {
  if rows <= 0 { return 0 }
  earlier = pairs_in(readings, follows_gap, length, rows - 1)
  if pair_fits(readings, follows_gap, length, rows - 2 * length) { earlier + 1 } else { earlier }
}

// The most that can be chosen from those so that no two share a reading.
pub spec fn disjoint_pairs_in(readings: [F64], follows_gap: [Bool], length: Int, rows: Int) -> Int {
  if rows <= 0 { return 0 }
  without_last = disjoint_pairs_in(readings, follows_gap, length, rows - 1)
  start = rows - 2 * length
  if not pair_fits(readings, follows_gap, length, start) { return without_last }
  max(without_last, disjoint_pairs_in(readings, follows_gap, length, start) + 1)
}

// The total of the later average's readings, less that of the earlier one's, for their first
// `count` readings.
pub spec fn difference_of(readings: [F64], length: Int, start: Int, count: Int) -> F64 {
  row = start + count - 1
  if count <= 0 or not 0 <= row < row + length < readings.size { return 0.0 }
  difference_of(readings, length, start, count - 1) + (readings[row + length] - readings[row])
}

// That difference for a whole pair. To round as the code does, it's carried on from the pair one
// row earlier, but only if both fit.
pub spec fn difference_at(readings: [F64], follows_gap: [Bool], length: Int, start: Int) -> F64 {
  if not pair_fits(readings, follows_gap, length, start)
      or not pair_fits(readings, follows_gap, length, start - 1) {
    return difference_of(readings, length, start, length)
  }

  (dropped, middle, added) =
    (readings[start - 1], readings[start - 1 + length], readings[start - 1 + 2 * length])
  difference_at(readings, follows_gap, length, start - 1) + ((added - middle) - (middle - dropped))
}

// Adds up a squared difference for each pair that `pairs_in` counts, and nothing else.
pub spec fn squares_in(readings: [F64], follows_gap: [Bool], length: Int, rows: Int) -> F64 {
  if rows <= 0 { return 0.0 }
  earlier = squares_in(readings, follows_gap, length, rows - 1)
  start = rows - 2 * length
  if not pair_fits(readings, follows_gap, length, start) { return earlier }
  difference = difference_at(readings, follows_gap, length, start)
  earlier + difference * difference
}

// The Allan deviation, in the readings' own unit.
pub spec fn deviation_of(readings: [F64], follows_gap: [Bool], length: Int) -> F64 {
  squares = squares_in(readings, follows_gap, length, readings.size)
  pairs = pairs_in(readings, follows_gap, length, readings.size)
  (squares / (2.0 * F64(pairs))).sqrt() / F64(length)
}

// Nothing before the last gap, or after a pair's end, has any effect on that pair. `a` and `b` are
// two recordings that are only alike from `resumed` to the pair's end.
pub proof fn nothing_leaks_across_a_gap(
  a: [F64],
  b: [F64],
  follows_gap: [Bool],
  length: Int,
  resumed: Int,
  start: Int,
) {
  require a.size == b.size, 0 < resumed <= start, pair_fits(a, follows_gap, length, start)
  require follows_gap[resumed] or (a[resumed - 1].is_nan() and b[resumed - 1].is_nan())
  require every row in resumed..start + 2 * length { identical(a[row], b[row]) }

  claim identical(
    difference_at(a, follows_gap, length, start),
    difference_at(b, follows_gap, length, start),
  )

  decreases start

  if pair_fits(a, follows_gap, length, start - 1) {
    nothing_leaks_across_a_gap(a, b, follows_gap, length, resumed, start - 1)
  }
}
