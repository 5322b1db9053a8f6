fn gap_rows(times: [F64]) -> List<Int> {
  var rows = List<Int>()
  for row, follows_gap in find_gaps(times, usual_interval(times)) {
    if follows_gap { rows.push(row) }
  }

  rows
}

test "one dropped row is a gap, and so is a long pause" {
  times = [0.0, 0.5, 1.0, 2.0, 2.5, 3.0, 9000.0, 9000.5]
  expect usual_interval(times) == 0.5
  expect gap_rows(times) == [3, 6]
}

test "rounded time stamps make no gaps, and hide none" {
  times = [0.0, 2.0, 5.0, 7.0, 10.0, 12.0, 15.0, 20.0, 22.0, 25.0]
  expect usual_interval(times) == 2.5
  expect gap_rows(times) == [7]
}

test "where most steps lost a row, no run mixes the two spacings" {
  expect gap_rows([0.0, 2.0, 4.0, 5.0, 7.0, 9.0]) == [3]
}

// How late a time stamp is, in hundredths of the interval.
type Delay = Int where 0 <= it <= 15
data Dropout { rows_lost: u8, delays: [Delay; 4] }

test "finds exactly the dropped rows of a jittery clock" (dropouts: List<Dropout>) {
  var times: List<F64> = [1.8e9, 1.8e9 + 0.01]
  var tick = 2, expected = List<Int>()
  for dropout in dropouts {
    if dropout.rows_lost > 0 { expected.push(times.size) }
    tick += dropout.rows_lost
    for delay in dropout.delays {
      times.push(1.8e9 + 0.01 * (F64(tick) + F64(delay) / 100.0))
      tick += 1
    }
  }

  expect gap_rows(times) == expected
}
