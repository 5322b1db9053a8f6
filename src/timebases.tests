import random
import ./parsing { Layout, parse, refusal, shown }

test "a rate beside time stamps is the step to expect of them, in any unit" {
  (unit, seconds) =
    each(("s", 1.0), ("ms", 1e-3), ("us", 1e-6), ("ns", 1e-9), ("min", 60.0), ("h", 3600.0))
  rows = [0.0, 2.0, 4.0, 5.3, 7.3, 7.8, 8.5].map(ticks => "{ticks / 4.0 / seconds},1")
  recording = parse("t_{unit},x\n{rows.join("\n\n")}", Layout { rate: 4.0 })
  expect recording.interval == 0.25
  expect recording.follows_gap == [false, true, true, false, true, true, false]
  expect shown(recording) == ["x [1, 1, 1, 1, 1, 1, 1]"]
}

test "stamps are refused for more than 10 gaps that are also more than 1 in 100 steps" {
  (gaps, steps, is_refused) = each(
    (10, 30, false),
    (11, 30, true),
    (11, 1099, true),
    (11, 1100, false),
    (25, 2499, true),
    (25, 2500, false),
  )

  // Missing readings make no difference, and nor does whether a gap is long or short.
  (reading, step) = (each("1", ""), each(1, 20))
  rows = List.filled_by(
    steps + 1,
    row => "{10 * row + (step - 10) * min(row, gaps)},{if row % 2 == 0 { "1" } else { reading }}",
  )
  text = "t,x\n{rows.join("\n")}"
  expect refusal(text)
    == if is_refused {
      "the time stamps show {gaps} gaps in {steps} steps, too many to trust them, so give --rate"
    } else {
      "accepted"
    }

  expect parse(text, Layout { rate: 0.1 }).follows_gap.count(is_gap => is_gap) == gaps
}

// A burst's rows are stamped as they arrive, all but together.
type BurstSize = Int where 1 <= it <= 64
type PercentLost = Int where 0 <= it <= 80

test "a 100 Hz log is refused, or gets its true rate and every lost row" (
  burst: BurstSize,
  percent_lost: PercentLost,
  seed: Int,
) {
  var rng = random.new(seed), lossy = "time_us,x", ticks = List<Int>(), bursty = "time_us,x"
  for tick in 0..2000 {
    bursty.add("\n{tick / burst * burst * 10_000 + tick % burst * 10},1")
    if rng.below(100) < percent_lost { continue }
    lossy.add("\n{tick * 10_000},1")
    ticks.push(tick)
  }

  follows_loss = List.filled_by(ticks.size, row => row > 0 and ticks[row] > ticks[row - 1] + 1)
  expect parse(lossy, Layout { rate: 100.0 }).follows_gap == follows_loss
  for (log, gaps) in [(lossy, follows_loss), (bursty, List.filled(2000, false))] {
    recording = parse(log) catch e {
      expect e.reason.ends_with("so give --rate")
      continue
    }

    expect recording.interval.is_near(0.01, 1e-9) and recording.follows_gap == gaps
  }
}
