// Every allowance that's made for rounding in time stamps.
//
// A float can't hold 0.112, and is only good to a quarter of a microsecond for a Unix time. So a
// step that's exactly on the edge of a rule may seem to be on either side of it. Each allowance is
// enough to put it back on the edge, and has a cap, so that huge stamps can't explain everything
// away.
import ./time_units { TimeUnit }

// The most that floats can add to the time between two stamps, or take from it, in their own unit.
//
// Reading each stamp loses up to half of its last bit. Subtracting them and converting the unit
// then round three more times, each by up to half an epsilon of the result. 4 covers that twice
// over.
pub fn most_between(earlier: F64, later: F64) -> F64 {
  largest = max(earlier.abs(), later.abs())
  last_bit = F64.from_bits(largest.bits() + 1) - largest
  last_bit + 4.0 * F64.epsilon() * (later - earlier)
}

// In milliseconds. Any number is within 0.5 of a whole one, so it takes a much smaller error than
// that to show that stamps are whole.
const most_off_whole = 0.1

// Whether two stamps are whole milliseconds apart, but for rounding.
pub fn are_whole_milliseconds_apart(earlier: F64, later: F64, unit: TimeUnit) -> Bool {
  elapsed = unit.to_milliseconds(later - earlier)
  error = unit.to_milliseconds(most_between(earlier, later))
  (elapsed - elapsed.round_half_even()).abs() <= error < most_off_whole
}

// How many milliseconds a step between two stamps may seem past an edge that it's exactly on. The
// step has its own rounding, and an edge at 1.6 times another step has 1.6 times as much.
pub fn step_allowance(earlier: F64, later: F64, unit: TimeUnit) -> F64 {
  unit.to_milliseconds(2.6 * most_between(earlier, later))
}

// Even between whole milliseconds an edge is rounded, since it comes from a mean or a rate. This
// share of the usual step is far more than that, and far less than any logger's jitter.
pub const arithmetic_share = 1e-9

// A step that lost a row is 100% off the usual one. Past half of that it's nearer to two steps than
// to one, so no allowance keeps it from being a gap.
pub const always_a_gap_share = 0.5

// The cap on the allowance for which steps make up the usual one, as a share of their median. It
// keeps a factor of 1.6 well short of 2, which is a lost row.
pub const most_median_share = 0.1

// How many seconds are added to a row's time, so that one that's on a skip's end doesn't seem to
// come before it. A microsecond is enough for Unix times.
pub fn skip_allowance(first: F64, time: F64, unit: TimeUnit) -> F64 {
  min(unit.to_seconds(most_between(first, time)), 1e-6)
}

// A skip's ends are rounded too, with or without stamps. This share of a step keeps that from
// losing a row that's exactly a hundredth of a step off, as a stamp that's 1 ms early at 10 Hz is.
pub const skip_end_share = 1e-8
