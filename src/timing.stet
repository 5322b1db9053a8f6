// Works out from a recording's time stamps how often it was sampled, and where time was lost.
import math
import ./time_units { TimeUnit }

// How far a step may be from the usual one. A dropped row makes it 100% longer, and this leaves
// room for a logger's jitter and for rounded time stamps.
const jitter = 0.4

// A float can't hold 0.112, and is only good to a quarter of a microsecond for a Unix time. So if
// the stamps are whole milliseconds apart, each step is rounded back to that, and is then the very
// same number in any unit. Other steps get the benefit of the doubt.
pub type Stamps { pub readonly times: [F64], unit: TimeUnit, are_whole: Bool }

pub fn Stamps.new(times: [F64], unit: TimeUnit) -> Stamps {
  are_whole = times.all(time => {
    elapsed = unit.to_milliseconds(time - times[0])
    (elapsed - elapsed.round_half_even()).abs()
      <= unit.to_milliseconds(rounding(times[0], time))
      < 0.1
  })

  Stamps { times, unit, are_whole }
}

// The most that floats can add to the time between two stamps, or take from it.
pub fn rounding(earlier: F64, later: F64) -> F64 {
  largest = max(earlier.abs(), later.abs())
  F64.from_bits(largest.bits() + 1) - largest + 4.0 * F64.epsilon() * (later - earlier)
}

fn Stamps.in_milliseconds(self, step: F64) -> F64 {
  milliseconds = @unit.to_milliseconds(step)
  if @are_whole { milliseconds.round_half_even() } else { milliseconds }
}

// How many milliseconds a step between these rows may seem past an edge that it's exactly on. The
// step has its rounding, and the edge up to 1.6 times as much. The rest is for the arithmetic.
fn Stamps.doubt(self, first: Int, last: Int, usual: F64) -> F64 {
  1e-9 * usual
    + if @are_whole {
      0.0
    } else {
      @unit.to_milliseconds(2.6 * rounding(@times[first], @times[last]))
    }
}

// One duration, measured in two ways. The rate comes from `seconds`, which goes by the steps as
// they were read. Gaps come from `milliseconds`, which goes by the steps once they're rounded back.
pub data UsualStep { seconds: F64, milliseconds: F64 }

// The mean of the ordinary steps. The median alone is wrong for rounded time stamps: at 400 Hz,
// with whole milliseconds, it's 2 or 3 and never 2.5.
pub fn Stamps.usual_step(self) -> UsualStep {
  require @times.size >= 2

  var steps = List.filled_by(@times.size - 1, i => @times[i + 1] - @times[i])
  steps.sort_by(step => step)
  median = @in_milliseconds(steps[(steps.size - 1) / 2])

  // This stops short of a factor of 2, which is a dropped row, however large the stamps are.
  doubt = min(@doubt(0, steps.size, median), 0.1 * median)
  steps.retain(step => median / 1.6 - doubt <= @in_milliseconds(step) <= median * 1.6 + doubt)
  seconds = @unit.to_seconds(math.sum(steps) / F64(steps.size))
  for edit step in steps { step = @in_milliseconds(step) }
  UsualStep { seconds, milliseconds: math.sum(steps) / F64(steps.size) }
}

// Whether the rows that are marked are just those that come more than 40% of `usual` early or late,
// by more than rounding can explain. Nothing explains more than 50%.
pub spec fn marks_the_gaps(follows_gap: [Bool], stamps: Stamps, usual: F64) -> Bool {
  follows_gap.size == stamps.times.size and every row in 0..stamps.times.size {
    if row == 0 {
      not follows_gap[row]
    } else {
      off = (stamps.in_milliseconds(stamps.times[row] - stamps.times[row - 1]) - usual).abs()
      follows_gap[row]
        == not (off <= 0.4 * usual
          or (off <= 0.5 * usual and off <= 0.4 * usual + stamps.doubt(row - 1, row, usual)))
    }
  }
}

// Says of each row whether a gap comes just before it. `usual` is in milliseconds.
pub fn Stamps.find_gaps(self, usual: F64) -> List<Bool> {
  claim marks_the_gaps(result, self, usual)

  List.filled_by(@times.size, row => row > 0 and @is_gap(row, usual))
}

// A step that's too short is a gap too, since the rows around it aren't evenly spaced.
fn Stamps.is_gap(self, row: Int, usual: F64) -> Bool {
  off = (@in_milliseconds(@times[row] - @times[row - 1]) - usual).abs()
  if off <= jitter * usual { return false }
  not (off <= 0.5 * usual and off <= jitter * usual + @doubt(row - 1, row, usual))
}
