const missing = F64.nan()

fn bounds(readings: [F64], follows_gap: [Bool]) -> List<(Int, Int)> {
  find(readings, follows_gap).map(run => (Int(run.start), Int(run.end)))
}

test "a recording without gaps is one run" {
  expect bounds([1.0, 2.0, 3.0], [false; 3]) == [(0, 3)]
}

test "a missing reading belongs to no run" {
  expect bounds([missing, 1.0, 2.0, missing, missing, 3.0, missing], [false; 7]) == [(1, 3), (5, 6)]
}

test "lost time starts a new run, and costs no reading" {
  expect bounds([1.0, 2.0, 3.0, 4.0], [true, false, true, true]) == [(0, 2), (2, 3), (3, 4)]
}

test "a recording with no readings has no runs" {
  expect bounds([], []).is_empty()
  expect bounds([missing], [true]).is_empty()
}
