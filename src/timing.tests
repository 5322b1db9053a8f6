// All of these times are in seconds.
fn usual_interval(times: [F64]) -> F64 { Stamps(times, 1e3).usual_step().as_read }

fn find_gaps(times: [F64], interval: F64) -> List<Bool> {
  Stamps(times, 1e3).find_gaps(1e3 * interval)
}

fn gap_rows(times: [F64]) -> List<Int> {
  stamps = Stamps(times, 1e3)
  var rows = List<Int>()
  for row, follows_gap in stamps.find_gaps(stamps.usual_step().milliseconds) {
    if follows_gap { rows.push(row) }
  }

  rows
}

test "one dropped row is a gap, and so is a long pause" {
  times = [0.0, 0.5, 1.0, 2.0, 2.5, 3.0, 9000.0, 9000.5]
  expect usual_interval(times) == 0.5
  expect gap_rows(times) == [3, 6]
}

test "rounded time stamps make no gaps, and hide none" {
  times = [0.0, 2.0, 5.0, 7.0, 10.0, 12.0, 15.0, 20.0, 22.0, 25.0]
  expect usual_interval(times) == 2.5
  expect gap_rows(times) == [7]
}

test "where most steps lost a row, no run mixes the two spacings" {
  expect gap_rows([0.0, 2.0, 4.0, 5.0, 7.0, 9.0]) == [3]
}

// Steps of 1,000, but for one that's `off` longer and one that's `off` shorter.
fn times_with_steps_off_by(off: F64) -> List<F64> {
  List.filled_by(9, row => 1000.0 * F64(row) + if 3 <= row < 6 { off } else { 0.0 })
}

test "a step is a gap if it's more than 40% off, either way" {
  expect find_gaps(times_with_steps_off_by(400.0), 1000.0) == [false; 9]
  expect find_gaps(times_with_steps_off_by(400.001), 1000.0)
    == [false, false, false, true, false, false, true, false, false]
}

test "the usual step is the mean of those within a factor of 1.6 of the median" {
  expect usual_interval([0.0, 1000.0, 2000.0, 3000.0, 4599.0]) == 1149.75
  expect usual_interval([0.0, 1000.0, 2000.0, 3000.0, 4601.0]) == 1000.0
  expect usual_interval([0.0, 1000.0, 2000.0, 3000.0, 3626.0]) == 906.5
  expect usual_interval([0.0, 1000.0, 2000.0, 3000.0, 3624.0]) == 1000.0
}

// How late a time stamp is, in hundredths of the interval.
type Delay = Int where 0 <= it <= 15
data Dropout { rows_lost: u8, delays: [Delay; 4] }

test "finds exactly the dropped rows of a jittery clock" (dropouts: List<Dropout>) {
  var times: List<F64> = [1.8e9, 1.8e9 + 0.01]
  var tick = 2, expected = List<Int>()
  for dropout in dropouts {
    if dropout.rows_lost > 0 { expected.push(times.size) }
    tick += dropout.rows_lost
    for delay in dropout.delays {
      times.push(1.8e9 + 0.01 * (F64(tick) + F64(delay) / 100.0))
      tick += 1
    }
  }

  expect gap_rows(times) == expected
}
