// What a recording's pairs are, for the claims. Nothing here runs, or knows about runs: it goes
// through the recording a row at a time, and asks at each whether a pair ends there.

// Whether the two averages from `start` on have all of their readings, with no time lost among
// them.
pub spec fn pair_fits(readings: [F64], follows_gap: [Bool], length: Int, start: Int) -> Bool {
  end = start + 2 * length
  0 <= start < end
    and end <= readings.size
    and end <= follows_gap.size
    and every row in start..end {
      not readings[row].is_nan() and (row == start or not follows_gap[row])
    }
}

// How many pairs fit in the first `rows` rows.
pub spec fn pairs_in(readings: [F64], follows_gap: [Bool], length: Int, rows: Int) -> Int {
  if rows <= 0 { return 0 }
  earlier = pairs_in(readings, follows_gap, length, rows - 1)
  if pair_fits(readings, follows_gap, length, rows - 2 * length) { earlier + 1 } else { earlier }
}

// The most that can be chosen from those so that no two share a reading.
pub spec fn disjoint_pairs_in(readings: [F64], follows_gap: [Bool], length: Int, rows: Int) -> Int {
  if rows <= 0 { return 0 }
  without_last = disjoint_pairs_in(readings, follows_gap, length, rows - 1)
  start = rows - 2 * length
  if not pair_fits(readings, follows_gap, length, start) { return without_last }
  max(without_last, disjoint_pairs_in(readings, follows_gap, length, start) + 1)
}
