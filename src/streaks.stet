// Counts the readings that repeat for too long, as those of a stuck or coarse sensor do.

const shortest_streak = 100

// How many readings are in streaks. A missing one, which is a NaN, isn't counted and ends nothing.
pub fn count(readings: [F64]) -> Int {
  var total = 0, last = F64.nan(), repeats = 0
  for reading in readings {
    if reading.is_nan() { continue }
    repeats = if reading == last { repeats + 1 } else { 1 }
    last = reading
    if repeats == shortest_streak { total += repeats }
    if repeats > shortest_streak { total += 1 }
  }

  total
}
