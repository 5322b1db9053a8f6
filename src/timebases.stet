// Gives a recording its interval and its gaps, or refuses time stamps that can't be trusted.
import ./recording { Column, Invalid, Recording }
import ./time_units { TimeUnit }
import ./timing { Stamps }

// With a smaller one, what's worked out from a recording could overflow.
const smallest_interval = 1e-100

pub type Rate = F64 where 1e-100 <= it <= 1e100, "has to be a positive number of samples a second"

// Where the time of each row comes from. A rate beside the stamps says what step to expect of them.
pub type Timebase = stamps(cell: Int, unit: TimeUnit, rate: Rate?) | steady(Rate)

// The recording that these rows make, once their time stamps, if they have any, have been judged.
pub fn with_interval_and_gaps(
  timebase: Timebase,
  times: [F64],
  take columns: List<Column>,
) -> Recording {
  claim if succeeds and timebase is :steady(_) {
    every is_late in result.follows_gap { not is_late }
  }

  claim if succeeds and timebase is :stamps(_, unit, none) {
    has_trusted_gaps(result, Stamps(times, unit))
  }

  // A rate hides no gap that the stamps show, and no number of them gets the file refused.
  claim if timebase is :stamps(_, unit, some(rate)) {
    succeeds
      and identical(result.interval, 1.0 / rate)
      and timing.marks_the_gaps(result.follows_gap, Stamps(times, unit), 1000.0 / rate)
  }

  match timebase {
    :steady(rate) => {
      follows_gap = List.filled(columns[0].readings.size, false)
      Recording { interval: 1.0 / rate, follows_gap, columns }
    }
    :stamps(_, unit, some(rate)) => {
      follows_gap = Stamps(times, unit).find_gaps(1000.0 / rate)
      Recording { interval: 1.0 / rate, follows_gap, columns }
    }
    :stamps(_, unit, none) => infer_interval_and_gaps(Stamps(times, unit), columns)
  }
}

// Whether more than 10 of the steps are gaps, and also more than 1 in 100.
spec fn is_riddled(follows_gap: [Bool]) -> Bool {
  gaps = follows_gap.count(is_gap => is_gap)
  gaps > 10 and 100 * gaps > follows_gap.size - 1
}

// Whether the gaps are those that the stamps show by their own usual step, and aren't too many.
spec fn has_trusted_gaps(recording: Recording, stamps: Stamps) -> Bool {
  stamps.times.size >= 2
    and timing.marks_the_gaps(recording.follows_gap, stamps, stamps.usual_step().milliseconds)
    and not is_riddled(recording.follows_gap)
}

// With no rate to go by, the stamps have to give the usual step, and be regular enough to trust.
fn infer_interval_and_gaps(stamps: Stamps, take columns: List<Column>) -> Recording {
  claim if succeeds { has_trusted_gaps(result, stamps) }

  // Stamps that give a usable step are refused for no other reason.
  claim if fails and stamps.times.size >= 2 {
    stamps.usual_step().seconds < 1e-100
      or is_riddled(stamps.find_gaps(stamps.usual_step().milliseconds))
  }

  if stamps.times.size < 2 {
    fail Invalid { reason: "one row isn't enough to find the sample rate" }
  }

  step = stamps.usual_step()
  if step.seconds < smallest_interval { fail Invalid { reason: "the time steps are too small" } }

  // With so many, the usual step may itself be a gap, or the pace of a burst.
  follows_gap = stamps.find_gaps(step.milliseconds)
  (gaps, steps) = (follows_gap.count(is_gap => is_gap), stamps.times.size - 1)
  if gaps > 10 and gaps > steps / 100 {
    fail Invalid {
      reason: "the time stamps show {gaps} gaps in {steps} steps, too many to trust them, so give --rate",
    }
  }

  Recording { interval: step.seconds, follows_gap, columns }
}
