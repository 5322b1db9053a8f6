// Sensors that stick partway, and the warning that they get.
import random
import server/scenarios { CommandResult, run_command, write_file }
import /src/agreement { expect_agreement }
import /src/main { columns_file, csv_file, figures_list, readings_in, with_tool }
import /src/samples
import ./saving { expect_replaced }

// The same readings up to the row `from`, and then 3 until there are `size` of them.
fn stuck_from(readings: [Text], from: Size, size: Size) -> List<Text> {
  List.filled_by(size, row => if row < from { readings[row] } else { "3" })
}

fn streak_line(name: Str, count: Str) -> Text {
  "allan: {name} may be stuck or too coarse: {count} readings are in streaks\n"
}

test "100 equal readings turn each pass into unsure, even across gaps, and 99 don't"
    with scenarios {
  n99 = readings_in(samples.quiet)
  n100 = stuck_from(n99, 150, 250) + n99[250..]
  var broken = stuck_from(n99, 150, 252) + n99[252..]
  for row in [180, 220] { broken[row] = "" }
  loud = stuck_from(readings_in(samples.loud), 200, 300)
  with_tool(() => {
    write_file("b.csv", columns_file([
      ("n99", n99),
      ("n100", n100),
      ("broken", broken),
      ("loud", loud),
    ]))
    expect run_command("figures b.csv --unit deg/h --max-white 0.3 --max-walk 2000")
      == CommandResult {
        exit_code: 3,
        stdout: figures_list("""
          n99,white,deg/sqrt(h),0.1268716,0.1090424,0.1521259,2,12,,0.3,pass
          n99,bias,deg/h,,,,,,4.741253,,
          n99,walk,deg/h/sqrt(h),,,,,,80.95632,2000,pass
          n100,white,deg/sqrt(h),0.1264387,0.1083681,0.1522231,2,12,,0.3,unsure
          n100,bias,deg/h,,,,,,4.674548,,
          n100,walk,deg/h/sqrt(h),,,,,,80.76883,2000,unsure
          broken,white,deg/sqrt(h),0.1313773,0.11313,0.1571367,1,12,,0.3,unsure
          broken,bias,deg/h,,,,,,5.178338,,
          broken,walk,deg/h/sqrt(h),,,,,,102.948,2000,unsure
          loud,white,deg/sqrt(h),0.5214729,0.4598247,0.6028935,1,5,,0.3,fail
          loud,bias,deg/h,,,,,,13.15417,,
          loud,walk,deg/h/sqrt(h),,,,,,189.7041,2000,unsure
          """),
        stderr: ["n100", "broken", "loud"].map(name => streak_line(name, "100")).join(""),
      }
  })
}

test "a streak of 100 is too many in 9,999 readings, but not in 10,000" with scenarios {
  var rng = random.new(1)
  var even = List.filled_by(10_000, _ => "{rng.below(10)}")
  for row in 4999..=5100 {
    even[row] = if 5000 <= row < 5100 { "3" } else { "4" }
  }

  with_tool(() => {
    write_file("d.csv", columns_file([("even", even), ("over", even[..9999] + [""])]))
    result = run_command("figures d.csv --unit deg/h --max-white 0.1")
    expect result.stdout.lines()[1].ends_with(",pass")
      and result.stdout.lines()[4].ends_with(",unsure")
    expect result.exit_code == 4 and result.stderr == streak_line("over", "100")
  })
}

test "a report counts the readings in streaks, but not those that are skipped" with scenarios {
  readings = readings_in(samples.before_sticking)
  (x, y) = (stuck_from(readings, 140, 300), stuck_from(readings, 190, 300))
  with_tool(() => {
    write_file("c.csv", columns_file([("x", x), ("y", y)]))
    expect run_command("report c.csv --unit deg/h --skip 280: --max-white 0.3") == CommandResult {
      exit_code: 4,
      stdout: """
        x: 280 readings at 1 Hz, 0 gaps, 20 skipped
        It may be stuck or too coarse: 140 readings are in streaks.

        τ (s)  deviation (°/h)  95% from     to  pairs  disjoint
            1            6.792     6.167  7.560    279       140
            2            4.395     3.917  5.006    277        70
            3            3.695     3.215  4.346    275        46
            4            3.363     2.867  4.066    273        35
            5            2.924     2.451  3.626    271        28
            6            2.511     2.072  3.188    269        23
            8            1.952     1.568  2.588    265        17
           10            1.779     1.395  2.454    261        14
           12            1.667     1.281  2.389    257        11
           16            1.576     1.168  2.424    249         8
           20            1.474     1.058  2.426    241         7
           25            1.436    0.9958  2.565    231         5

        white noise       0.108 °/√h  (scatter 0.0944 to 0.126)  from τ = 1 to 6 s
        bias instability  not seen    (at most 3.60 °/h)
        random walk       not seen    (at most 53.3 °/h/√h)

        Averaging helps up to about 12 s, where the deviation is 1.67 °/h.
        The curve doesn't turn up within this recording.

        unsure: white noise, limit 0.3 °/√h

        y: 280 readings at 1 Hz, 0 gaps, 20 skipped

        τ (s)  deviation (°/h)  95% from     to  pairs  disjoint
            1            8.086     7.341  8.999    279       140
            2            5.287     4.713  6.022    277        70
            3            4.530     3.941  5.328    275        46
            4            4.129     3.521  4.993    273        35
            5            3.669     3.074  4.550    271        28
            6            3.186     2.629  4.045    269        23
            8            2.512     2.018  3.330    265        17
           10            2.259     1.772  3.116    261        14
           12            2.064     1.586  2.957    257        11
           16            1.989     1.473  3.059    249         8
           20            1.900     1.364  3.127    241         7
           25            1.898     1.316  3.391    231         5

        white noise       0.130 °/√h  (scatter 0.114 to 0.150)  from τ = 1 to 6 s
        bias instability  not seen    (at most 4.45 °/h)
        random walk       not seen    (at most 70.5 °/h/√h)

        Averaging helps up to about 12 s, where the deviation is 2.06 °/h.
        The curve doesn't turn up within this recording.

        pass: white noise, limit 0.3 °/√h

        """,
    }
  })
}

test "a long streak is reported without limits, and with no change or no points" with scenarios {
  (options, limit, code) =
    each(("", "", 0), ("", " --max-bias 5", 3), (" --min-pairs 9999", " --max-bias 5", 4))
  with_tool(() => {
    write_file("a.csv", csv_file("z", "7 ".repeat(1200)))
    arguments = "a.csv --rate 1{options}{limit}"
    (list, report) = (run_command("figures {arguments}"), run_command("report {arguments}"))
    expect list.exit_code == code and list.stderr == streak_line("a", "1,200")
    expect report.exit_code == code and report.stderr == ""
    expect report.stdout.lines()[1..3]
      == ["It may be stuck or too coarse: 1,200 readings are in streaks.", ""]
    expect_replaced(report.stdout)
  })
}

// A part of a recording. Two that hold the same value can make one streak.
type Piece =
  | noisy(rows: u8)
  | held(is_zero: Bool, rows: HeldRows)
  | missing
  | skipped(is_zero: Bool)
  | lost_row

table HeldRows | count: Int {
  one          | 1
  under_half   | 49
  half         | 50
  almost       | 99
  streak       | 100
  long         | 230
}

type Pieces = List<Piece> where it.size <= 8

// A reading is in a streak if it's among some 100 neighbors that are all equal.
fn modeled_streaks(readings: [Int]) -> Int {
  var is_in_streak = List.filled(readings.size, false)
  for end in 100..=readings.size {
    if readings[end - 100..end].all(reading => reading == readings[end - 1]) {
      is_in_streak[end - 100..end].fill(true)
    }
  }

  is_in_streak.count(is_in => is_in)
}

test "wherever a sensor sticks, every command says so and it doesn't pass" (pieces: Pieces)
    with scenarios {
  var file = "time,z\n", options = "--rate 1", counted = List<Int>(), second = 0
  for piece in [Piece.noisy(12)][..] + pieces {
    readings: List<Int> = match piece {
      :noisy(rows) => List.filled_by(rows, row => row * row % 7)
      :held(is_zero, rows) => List.filled(rows.count, if is_zero { 0 } else { 1 })
      :skipped(is_zero) => [if is_zero { 0 } else { 1 }]
      :missing | :lost_row => []
    }

    if piece is :missing { file.add("{second},\n") }
    if piece is :missing | :lost_row { second += 1 }
    if piece is :skipped(_) {
      options.add(" --skip {second}:{second + 1}")
    } else {
      counted.append(readings)
    }

    for reading in readings {
      // The same number can be written in several ways.
      file.add(
        "{second},{if reading == 0 { ["0", "-0", "0.0"][second % 3] } else { "{reading}" }}\n"
      )
      second += 1
    }
  }

  // With under 10,000 readings, any streak is more than 1 in 100.
  in_streaks = modeled_streaks(counted)
  with_tool(() => {
    write_file("a.csv", file)
    expect run_command("figures a.csv {options} --max-white 1e9").exit_code
      == if in_streaks > 0 { 4 } else { 0 }

    report = run_command("report a.csv {options}").stdout
    warning = "It may be stuck or too coarse: {in_streaks.with_commas()} readings are in streaks."
    expect report.lines()[1] == if in_streaks > 0 { warning } else { "" }
    expect_agreement("a.csv {options}", "--max-white 1e9 --max-bias 1e-9 --max-walk 1e9")
    expect_replaced(report)
  })
}
