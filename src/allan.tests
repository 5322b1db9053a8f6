fn unbroken_curve(readings: [F64], lengths: [Length], min_pairs: MinPairs = 1) -> List<Point> {
  curve(readings, List.filled(readings.size, false), lengths, min_pairs)
}

// The nine-reading test set in NIST Special Publication 1065, section 12.3.
const nist_readings = [892.0, 809.0, 823.0, 798.0, 671.0, 644.0, 883.0, 903.0, 677.0]

test "matches NIST's short test set" {
  points = unbroken_curve(nist_readings, [1, 2])
  expect points.map(point => point.deviation.to_fixed(5)) == ["91.22945", "85.95287"]
  expect points.map(point => (point.pairs, point.disjoint_pairs)) == [(8, 4), (6, 2)]
}

test "matches NIST's test set of 1,000 readings" {
  var readings = List<F64>(), state = 1234567890
  for _ in 0..1000 {
    readings.push(F64(state) / 2147483647.0)
    state = 16807 * state % 2147483647
  }

  points = unbroken_curve(readings, [1, 10, 100])
  expect points.map(point => point.deviation.to_fixed(7)) == ["0.2922319", "0.0915995", "0.0324134"]
}

test "a large bias costs no precision" {
  biased = nist_readings.map(reading => reading + 4e15)
  expect unbroken_curve(biased, [1, 2, 3]) == unbroken_curve(nist_readings, [1, 2, 3])
}

test "a jump during a gap isn't seen" {
  readings = [5.0, 5.0, 5.0, 5.0, 900.0, 900.0, 900.0, F64.nan(), -70.0, -70.0]
  follows_gap = List.filled_by(readings.size, row => row == 4)
  expect curve(readings, follows_gap, [1, 2, 3], 1) == [
    Point { length: 1, deviation: 0.0, pairs: 6, disjoint_pairs: 4 },
    Point { length: 2, deviation: 0.0, pairs: 1, disjoint_pairs: 1 },
  ]
}

test "many overlapping pairs don't make up for too few disjoint ones" {
  expect unbroken_curve([0.0; 999], [100], min_pairs: 5).is_empty()
  expect unbroken_curve([0.0; 1000], [100], min_pairs: 5).size == 1
}

test "the lengths run up to half the recording" {
  expect lengths_for(1).is_empty()
  expect lengths_for(50) == [1, 2, 3, 4, 5, 6, 8, 10, 12, 16, 20, 25]
}

// A stretch of readings, and how it ends.
data Burst { readings: List<i8>, ending: Ending }
type Ending = carries_on | missing_reading | lost_time
type SmallCount = Int where 1 <= it <= 4

// Tries a pair at every row, and works out both of its averages from scratch.
fn model(readings: [F64], follows_gap: [Bool], length: Length) -> Point {
  var squares = 0.0, pairs = 0, disjoint_pairs = 0, first_unused = 0
  for start in 0..readings.size {
    end = start + 2 * length
    if end > readings.size { break }
    if readings[start..end].any(reading => reading.is_nan()) { continue }
    if follows_gap[start + 1..end].has(true) { continue }

    first = readings[start..start + length].sum() / F64(length)
    second = readings[start + length..end].sum() / F64(length)
    squares += (second - first).powi(2)
    pairs += 1
    if start >= first_unused {
      disjoint_pairs += 1
      first_unused = end
    }
  }

  Point { length, deviation: (squares / 2.0 / F64(pairs)).sqrt(), pairs, disjoint_pairs }
}

test "matches a model that tries every pair" (bursts: List<Burst>, min_pairs: SmallCount) {
  var readings = List<F64>(), follows_gap = List<Bool>(), is_late = false
  for burst in bursts {
    for reading in burst.readings {
      readings.push(F64(reading))
      follows_gap.push(replace(edit is_late, false))
    }

    match burst.ending {
      :carries_on => {}
      :lost_time => is_late = true
      :missing_reading => {
        readings.push(F64.nan())
        follows_gap.push(false)
      }
    }
  }

  lengths = lengths_for(readings.size)
  points = curve(readings, follows_gap, lengths, min_pairs)
  expected = lengths
    .map(length => model(readings, follows_gap, length))
    .filter(point => point.disjoint_pairs >= min_pairs)
  expect points.size == expected.size
  for i, point in points {
    expect point.deviation.is_near(expected[i].deviation, 1e-9)
    expect Point { ..point, deviation: expected[i].deviation } == expected[i]
  }
}

test "the lengths start at 1, and leave no hole up to half the recording" (rows: u32) {
  lengths = lengths_for(Int(rows) + 2)
  expect lengths[0] == 1
  for i in 1..lengths.size {
    expect lengths[i - 1] < lengths[i] <= lengths[i - 1] * 13 / 10 + 1
  }

  longest = lengths[lengths.size - 1]
  expect longest <= (Int(rows) + 2) / 2 <= longest * 13 / 10
}
