// Works out from a recording's time stamps how often it was sampled, and where time was lost.
import math

// How far a step may be from the usual one. A dropped row makes it 100% longer, and this leaves
// room for a logger's jitter and for rounded time stamps.
const jitter = 0.4

// A step that's too short is a gap too, since the rows around it aren't evenly spaced.
fn is_gap(step: F64, interval: F64) -> Bool { not (step - interval).abs() <= jitter * interval }

// The mean of the ordinary steps. The median alone is wrong for rounded time stamps: at 400 Hz,
// with whole milliseconds, it's 2 or 3 and never 2.5.
pub fn usual_interval(times: [F64]) -> F64 {
  require times.size >= 2

  var steps = List.filled_by(times.size - 1, i => times[i + 1] - times[i])
  steps.sort_by(step => step)
  median = steps[(steps.size - 1) / 2]

  // This stops short of a factor of 2, which is a dropped row.
  steps.retain(step => median / 1.6 <= step <= median * 1.6)
  math.sum(steps) / F64(steps.size)
}

// Whether the rows that are marked are just those that come more than 40% of `interval` early or
// late.
pub spec fn marks_the_gaps(follows_gap: [Bool], times: [F64], interval: F64) -> Bool {
  follows_gap.size == times.size and every row in 0..times.size {
    follows_gap[row]
      == (row > 0 and not (times[row] - times[row - 1] - interval).abs() <= 0.4 * interval)
  }
}

// Says of each row whether a gap comes just before it.
pub fn find_gaps(times: [F64], interval: F64) -> List<Bool> {
  claim marks_the_gaps(result, times, interval)

  List.filled_by(times.size, row => row > 0 and is_gap(times[row] - times[row - 1], interval))
}
