// Works out from a recording's time stamps how often it was sampled, and where time was lost.
import math
import ./rounding
import ./time_units { TimeUnit }

// How far a step may be from the usual one. A dropped row makes it 100% longer, and this leaves
// room for a logger's jitter and for rounded time stamps.
const jitter = 0.4

// If the stamps are whole milliseconds apart, each step is rounded back to that, and is then the
// very same number in any unit. Other steps get an allowance for rounding.
pub type Stamps { pub readonly times: [F64], unit: TimeUnit, are_whole: Bool }

pub fn Stamps.new(times: [F64], unit: TimeUnit) -> Stamps {
  are_whole = times.all(time => rounding.are_whole_milliseconds_apart(times[0], time, unit))
  Stamps { times, unit, are_whole }
}

fn Stamps.in_milliseconds(self, step: F64) -> F64 {
  milliseconds = @unit.to_milliseconds(step)
  if @are_whole { milliseconds.round_half_even() } else { milliseconds }
}

// How many milliseconds past an edge a step between these rows may be, and still count as on it.
fn Stamps.allowance(self, first: Int, last: Int, usual: F64) -> F64 {
  rounding.arithmetic_share * usual
    + if @are_whole { 0.0 } else { rounding.step_allowance(@times[first], @times[last], @unit) }
}

// One duration, measured in two ways. The rate comes from `seconds`, which goes by the steps as
// they were read. Gaps come from `milliseconds`, which goes by the steps once they're rounded back.
pub data UsualStep { seconds: F64, milliseconds: F64 }

// The mean of the ordinary steps. The median alone is wrong for rounded time stamps: at 400 Hz,
// with whole milliseconds, it's 2 or 3 and never 2.5.
pub fn Stamps.usual_step(self) -> UsualStep {
  require @times.size >= 2

  var steps = List.filled_by(@times.size - 1, i => @times[i + 1] - @times[i])
  steps.sort_by(step => step)
  median = @in_milliseconds(steps[(steps.size - 1) / 2])

  allowance = min(@allowance(0, steps.size, median), rounding.most_median_share * median)
  steps.retain(
    step => median / 1.6 - allowance <= @in_milliseconds(step) <= median * 1.6 + allowance
  )
  seconds = @unit.to_seconds(math.sum(steps) / F64(steps.size))
  for edit step in steps { step = @in_milliseconds(step) }
  UsualStep { seconds, milliseconds: math.sum(steps) / F64(steps.size) }
}

// Whether the rows that are marked are just those that come more than 40% of `usual` early or late,
// by more than rounding can explain. Nothing explains more than 50%.
pub spec fn marks_the_gaps(follows_gap: [Bool], stamps: Stamps, usual: F64) -> Bool {
  follows_gap.size == stamps.times.size and every row in 0..stamps.times.size {
    if row == 0 {
      not follows_gap[row]
    } else {
      off = (stamps.in_milliseconds(stamps.times[row] - stamps.times[row - 1]) - usual).abs()
      follows_gap[row]
        == not (off <= 0.4 * usual
          or (off <= 0.5 * usual and off <= 0.4 * usual + stamps.allowance(row - 1, row, usual)))
    }
  }
}

// Says of each row whether a gap comes just before it. `usual` is in milliseconds.
pub fn Stamps.find_gaps(self, usual: F64) -> List<Bool> {
  claim marks_the_gaps(result, self, usual)

  List.filled_by(@times.size, row => row > 0 and @is_gap(row, usual))
}

// A step that's too short is a gap too, since the rows around it aren't evenly spaced.
fn Stamps.is_gap(self, row: Int, usual: F64) -> Bool {
  off = (@in_milliseconds(@times[row] - @times[row - 1]) - usual).abs()
  if off <= jitter * usual { return false }
  not (off <= rounding.always_a_gap_share * usual
    and off <= jitter * usual + @allowance(row - 1, row, usual))
}
