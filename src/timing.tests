import ./parsing { Layout, parse }

// The rows that follow a gap, going by the usual step of these times in seconds.
fn gap_rows(times: [F64]) -> List<Int> {
  stamps = Stamps(times, :s)
  var rows = List<Int>()
  for row, follows_gap in stamps.find_gaps(stamps.usual_step().milliseconds) {
    if follows_gap { rows.push(row) }
  }

  rows
}

test "one dropped row is a gap, and so is a long pause" {
  times = [0.0, 0.5, 1.0, 2.0, 2.5, 3.0, 9000.0, 9000.5]
  expect Stamps(times, :s).usual_step().seconds == 0.5
  expect gap_rows(times) == [3, 6]
}

test "rounded time stamps make no gaps, and hide none" {
  times = [0.0, 2.0, 5.0, 7.0, 10.0, 12.0, 15.0, 20.0, 22.0, 25.0]
  expect Stamps(times, :s).usual_step().seconds == 2.5
  expect gap_rows(times) == [7]
}

test "where most steps lost a row, no run mixes the two spacings" {
  expect gap_rows([0.0, 2.0, 4.0, 5.0, 7.0, 9.0]) == [3]
}

// Steps of 1,000 s, or 1e6 ms, but for one that's `off` longer and one that's `off` shorter.
fn times_with_steps_off_by(off: F64) -> List<F64> {
  List.filled_by(9, row => 1000.0 * F64(row) + if 3 <= row < 6 { off } else { 0.0 })
}

test "a step is a gap if it's more than 40% off, either way" {
  expect Stamps(times_with_steps_off_by(400.0), :s).find_gaps(1e6) == [false; 9]
  expect Stamps(times_with_steps_off_by(400.001), :s).find_gaps(1e6)
    == [false, false, false, true, false, false, true, false, false]
}

test "the usual step is the mean of those within a factor of 1.6 of the median" {
  expect Stamps([0.0, 1000.0, 2000.0, 3000.0, 4599.0], :s).usual_step().seconds == 1149.75
  expect Stamps([0.0, 1000.0, 2000.0, 3000.0, 4601.0], :s).usual_step().seconds == 1000.0
  expect Stamps([0.0, 1000.0, 2000.0, 3000.0, 3626.0], :s).usual_step().seconds == 906.5
  expect Stamps([0.0, 1000.0, 2000.0, 3000.0, 3624.0], :s).usual_step().seconds == 1000.0
}

// How late a time stamp is, in hundredths of the interval.
type Delay = Int where 0 <= it <= 15
data Dropout { rows_lost: u8, delays: [Delay; 4] }

test "finds exactly the dropped rows of a jittery clock" (dropouts: List<Dropout>) {
  var times: List<F64> = [1.8e9, 1.8e9 + 0.01]
  var tick = 2, expected = List<Int>()
  for dropout in dropouts {
    if dropout.rows_lost > 0 { expected.push(times.size) }
    tick += dropout.rows_lost
    for delay in dropout.delays {
      times.push(1.8e9 + 0.01 * (F64(tick) + F64(delay) / 100.0))
      tick += 1
    }
  }

  expect gap_rows(times) == expected
}

test "time stamps that count from 1970 still show one dropped row at 1 kHz" {
  (name, start, end) = each(("time", "1799447075.00", ""), ("time_ns", "179944707500", "000000"))
  rows = [0, 1, 2, 4, 5].map(tick => "{start}{tick}{end},1")
  recording = parse("{name},x\n{rows.join("\n")}")
  expect (recording.interval / 0.001).is_near(1.0, 1e-3)
  expect recording.follows_gap == [false, false, false, true, false]
}

test "a whole step that's exactly 40% off a given rate isn't a gap" {
  (name, rate, step) =
    each(("t_ms", 700.0, 2), ("t_ms", 600.0, 1), ("t_us", 100.0, 6000), ("t_ns", 100.0, 14_000_000))
  expect parse("{name},x\n0,1\n{step},1", Layout { rate }).follows_gap == [false, false]
}

test "one huge stamp hides no gap, and nor do stamps that are too large to be exact" {
  expect parse("t,x\n0,1\n0.0071,1\n0.0141,1\n1e90,1", Layout { rate: 200.0 }).follows_gap
    == [false, true, false, true]
  rows = [0, 1, 2, 4, 5].map(tick => "{8_000_000_000_000_000 + tick},1")
  expect parse("t,x\n{rows.join("\n")}").follows_gap == [false, false, false, true, false]
}

// Stamps are written exactly, as a number of ticks that are each 10 to the `power` of the unit.
pub table Ticks | unit: TimeUnit | power: Int {
  s             | :s             | -3
  ms            | :ms            | 0
  us            | :us            | 3
  ns            | :ns            | 6
  fine_s        | :s             | -4
  fine_ms       | :ms            | -1
  fine_us       | :us            | 2
  fine_ns       | :ns            | 5
  fine_minutes  | :min           | -5
  fine_hours    | :h             | -7
}

pub fn Ticks.seconds(self) -> F64 { @unit.nanoseconds / 1e9 * 10.0.powi(@power) }

// The first stamp is `late` ticks after `start`, which is in seconds.
pub fn Ticks.file(self, start: F64, late: Int, steps: [Int]) -> Text {
  var tick = ((start / @seconds()).round().to_int() else panic("it fits")) + late
  var text = "t_{@unit.name},x\n{tick}e{@power},1"
  for step in steps {
    tick += step
    text.add("\n{tick}e{@power},1")
  }

  text
}

pub const starts = [0.0, -0.02, 28_800.0, 1.8e9]

// The rules for the usual step and for gaps, in whole numbers.
fn modeled_gaps(steps: [Int], given: Int?) -> List<Bool> {
  median = steps.sorted()[(steps.size - 1) / 2]
  ordinary = steps.filter(step => 10 * median <= 16 * step and 10 * step <= 16 * median)
  (total, count) = if given is some(step) { (step, 1) } else { (ordinary.sum(), ordinary.size) }
  [false][..] + steps.map(step => 10 * (step * count - total).abs() > 4 * total)
}

fn expect_modeled_gaps(ticks: Ticks, late: Int, steps: [Int]) {
  for start in starts {
    text = ticks.file(start, late, steps)
    expect parse(text).follows_gap == modeled_gaps(steps, none)
    expect parse(text, Layout { rate: 1.0 / (5.0 * ticks.seconds()) }).follows_gap
      == modeled_gaps(steps, 5)
  }
}

// Around a usual step of 5, many of these are exactly 40% or a factor of 1.6 off.
pub type Step = Int where 2 <= it <= 9
type Steps = List<Step> where 1 <= it.size <= 10

test "stamps show the gaps that exact arithmetic does, in any unit and from any start" (
  steps: Steps,
  late: u16,
) {
  for ticks in Ticks.all {
    expect_modeled_gaps(ticks, late, steps.map(step => Int(step)))
  }
}

test "stamps show the gaps that exact arithmetic does on the very edges, which are seldom drawn" {
  (ticks, steps) = (each(Ticks.all), each([5, 7, 3, 5, 5], [5, 8, 5, 7, 5], [8, 5, 8, 11, 4]))
  for late in 0..100 { expect_modeled_gaps(ticks, late, steps) }
}

// One step that's 1 ms off moves the usual one by less than a Unix time can show.
test "a long recording's milliseconds show the same gaps in any unit" {
  var steps = List.filled(20_000, 5)
  (steps[100], steps[101], steps[9000]) = (7, 3, each(4, 5, 6))
  expect_modeled_gaps(each(Ticks.s, Ticks.ms, Ticks.us, Ticks.ns), 123, steps)
}

test "at 200 Hz, a step that's a tenth of a millisecond or a microsecond past 40% is a gap" {
  (ticks, start) = (each(Ticks.fine_s, Ticks.fine_ns), each(starts))
  for late in 0..100 {
    text = ticks.file(start, late, [50, 71, 29, 70, 30])
    expect parse(text, Layout { rate: 200.0 }).follows_gap
      == [false, false, true, true, false, false]

    first = 1_800_000_000_000_000 + late
    rows = [0, 7001, 10_000, 17_000, 20_000].map(micros => "{first + micros}e-6,1")
    expect parse("t,x\n{rows.join("\n")}", Layout { rate: 200.0 }).follows_gap
      == [false, true, true, false, false]
  }
}
