// What `--skip` leaves out, and how that's counted.
import server/scenarios { CommandResult, read_file, run_command, write_file }
import /src/agreement { expect_agreement }
import /src/main {
  Level, csv_file, expect_bad_option, figures_list, judging_commands, listed, readings_in, refused,
  result_commands, with_lot, with_tool,
}
import /src/picture { Picture }
import /src/samples
import ./points { Skips }

test "a bad range to skip is a bad option, even beside a good one" with scenarios {
  command = each(result_commands)
  with_lot(() => {
    for range in ["5:5", "5:4", ":0", ":", "5", "1:2:3", "-1:5", "1:inf", "nan:", "1e999:"] {
      expect_bad_option("{command} a.csv --skip {range}", "--skip")
      expect_bad_option("{command} a.csv --skip={range} --skip :2", "--skip")
    }
  })
}

test "a skipped warm-up is in no point, and seconds count from the first row" with scenarios {
  with_tool(() => {
    write_file("a.csv", csv_file("time,z (deg/h)", samples.short_warm_up))
    expect run_command("points a.csv --skip :2") == listed("""
      a,0.5,1,12.58759,9.125421,20.27914,19,10
      a,1,2,10.89455,7.415958,20.4401,17,5
      """)
  })
}

test "a skip counts from each file's own start, in its own unit of time" with scenarios {
  in_seconds = """
    1000,400 1000.1,300 1000.2,200 1000.3,-18 1000.4,-17 1000.5,10 1000.6,-34 1000.7,-2 1000.8,-34
    1000.9,17 1001,3 1001.1,20 1001.2,-8 1001.3,6 1001.4,-4 1001.5,300 1001.6,-500
    """
  in_milliseconds = """
    52000,400 52100,300 52200,200 52300,7 52400,-27 52500,-12 52600,1 52700,22 52800,0 52900,-25
    53000,5 53100,-18 53200,18 53300,-4 53400,27 53500,300 53600,-500 53700,100
    """
  with_tool(() => {
    write_file("c.csv", csv_file("time,z", in_seconds))
    write_file("d.csv", csv_file("time_ms,z", in_milliseconds))
    expect run_command("points c.csv d.csv --skip :0.3 --skip 1.5:99 --unit deg/h") == listed("""
      c,0.1,1,20.0907,13.4795,39.21071,11,6
      d,0.1,1,18.17841,12.19648,35.47851,11,6
      """)
  })
}

test "blank lines after a spreadsheet's header count toward a skip's seconds" with scenarios {
  readings = "800 500 13 14 1 -8 -11 0 -10 -14 2 NA 23 -7 4 1 8 -14 -4 -8"
  with_tool(() => {
    write_file("a.csv", csv_file("\u{feff}z\n\n", readings).replace("\n", "\r\n"))
    expect run_command("points a.csv --rate 2 --skip :2 --unit deg/h")
      == listed("a,0.5,1,9.003703,6.35019,15.44724,15,8")
  })
}

test "with Unix times, a row that's 1 ms early at 10 Hz is on either end of a skip" with scenarios {
  readings = readings_in("""
    1 13 -9 10 -3 -3 19 2 0 7 11 0 900 -700 400 -4 -13 -15 -16 -2 -2 -3 1 -13 -1 2 8 -8 -4 -20
    """)
  rows = List.filled_by(readings.size, row => {
    stamp = 200 + 100 * row - if row is 12 | 15 { 1 } else { 0 }
    "{1_800_000_000 + stamp / 1000}.{(stamp % 1000).zero_pad(3)},{readings[row]}"
  })

  with_tool(() => {
    write_file("a.csv", csv_file("time,z", rows.join(" ")))
    expect run_command("points a.csv --rate 10 --skip 1.2:1.5 --unit deg/h") == listed("""
      a,0.1,1,8.164558,6.141123,12.18255,25,13
      a,0.2,2,5.399515,3.814699,9.226244,21,6
      """)
  })
}

test "damage is refused even where it's skipped" with scenarios {
  (row, reason) = each(
    ("100.5,booting", "the z (deg/h) cell isn't a number"),
    ("100.5,1e300", "the z (deg/h) cell is too large"),
    ("100,500", "the time isn't later than the row before"),
  )
  with_tool(() => {
    write_file("a.csv", csv_file("time,z (deg/h)", samples.short_warm_up.replace("100.5,500", row)))
    expect run_command("report a.csv --skip :2") == refused("a.csv: line 3: {reason}")
  })
}

test "figures and verdicts come from the readings that remain after a skip" with scenarios {
  with_tool(() => {
    write_file("w.csv", csv_file("time,z (deg/h)", samples.long_warm_up))
    expect run_command("figures w.csv --max-white 0.27").exit_code == 4
    expect run_command("figures w.csv --skip :15 --max-white 0.27") == CommandResult {
      stdout: figures_list("""
        w,white,deg/sqrt(h),0.1727265,0.1439334,0.2166254,0.5,3,,0.27,pass
        w,bias,deg/h,,,,,,9.015983,,
        w,walk,deg/h/sqrt(h),,,,,,253.9905,,
        """),
    }

    expect_agreement("w.csv --skip :15", "--max-white 0.27 --max-bias 5 --max-walk 300")
  })
}

test "after a skip, a sensor fails if what remains never changes, and is unsure if nothing remains"
    with scenarios {
  stuck =
    "0,-14 1,3 2,19 3,23 4,18 5,1 6,7 7,7 8,7 9,7 10,7 11,7 12,7 13,7 14,7 15,7 16,7 17,7 18,7 19,7"
  brief = "0,-14 0.5,-7 1,-9 1.5,-5 2,11 2.5,-26 3,-5 3.5,-7 4,-13 4.5,-2 5,0 5.5,37"
  with_tool(() => {
    write_file("g.csv", csv_file("time,z (deg/h)", stuck))
    write_file("h.csv", csv_file("time,z (deg/h)", brief))
    expect run_command("figures g.csv h.csv --skip :6 --max-bias 500") == CommandResult {
      exit_code: 3,
      stdout: figures_list("""
        g,white,deg/sqrt(h),,,,,,,,
        g,bias,deg/h,,,,,,,500,fail
        g,walk,deg/h/sqrt(h),,,,,,,,
        h,white,deg/sqrt(h),,,,,,,,
        h,bias,deg/h,,,,,,,500,unsure
        h,walk,deg/h/sqrt(h),,,,,,,,
        """),
    }

    expect run_command("plot g.csv h.csv --skip 0:")
      == refused("no point has enough pairs and a deviation above zero")
  })
}

test "the value of a skipped reading changes nothing that any command prints" (
  ranges: Skips,
  power: Level,
) with scenarios {
  options = "--rate 4 --unit deg/h --skip :0.25" + ranges.map(range => range.option()).join("")
  limits = "--max-white 0.2 --max-bias 12 --max-walk 400"
  readings = samples.white_with_gap.words().map(row => Text(row.cut(',').1 else ""))
  knocked = List.filled_by(readings.size, row => {
    is_skipped = row == 0 or ranges.any(range => range.holds(2 * row))
    if is_skipped { "{row - 70}e{3 * power}" } else { readings[row] }
  })

  with_tool(() => {
    for command in ["points"] + judging_commands.map(name => "{name} {limits}") {
      write_file("a.csv", csv_file("z", readings.join(" ")))
      undisturbed = run_command("{command} a.csv {options}")
      expect undisturbed.exit_code != 2
      write_file("a.csv", csv_file("z", knocked.join(" ")))
      expect run_command("{command} a.csv {options}") == undisturbed
    }
  })
}

test "a heading counts what remains and what's skipped, but not what's missing" with scenarios {
  rows = """
    0,700,1 1,-10, 2,6, 3,2,15 4,13,-4 5,-21,-4 6,-6,28 7,-11,2 8,-16,-1 9,-13,11 10,-8,17 11,-4,0
    12,-14,9 13,6,-15 14,-8,-6 15,-48,-7 16,18,-20 17,-6,-23 18,-11,-24 19,4,-4 20,3,-3 21,1,-5
    22,-13,1 23,3,-20 24,-23,-1 25,22,4 26,-800,11 27,-3,-13 28,0, 29,3,-30
    """
  with_tool(() => {
    write_file("b.csv", csv_file("time,x,y", rows))
    expect run_command("report b.csv --skip 26: --skip 2:5 --skip 0:3 --unit deg/h")
      == CommandResult {
        stdout: """
          x: 21 readings at 1 Hz, 0 gaps, 9 skipped

          τ (s)  deviation (°/h)  95% from     to  pairs  disjoint
              1            16.55     12.08  26.28     20        10
              2            8.495     5.830  15.60     18         5

          white noise       not seen  (at most 0.368 °/√h)
          bias instability  not seen  (at most 23.5 °/h)
          random walk       not seen  (at most 1150 °/h/√h)

          Averaging helps up to about 2 s, where the deviation is 8.49 °/h.
          The curve doesn't turn up within this recording.

          y: 21 readings at 1 Hz, 0 gaps, 6 skipped

          τ (s)  deviation (°/h)  95% from     to  pairs  disjoint
              1            10.45     7.623  16.59     20        10
              2            7.458     5.119  13.69     18         5

          white noise       not seen  (at most 0.276 °/√h)
          bias instability  not seen  (at most 20.6 °/h)
          random walk       not seen  (at most 1010 °/h/√h)

          Averaging helps up to about 2 s, where the deviation is 7.46 °/h.
          The curve doesn't turn up within this recording.

          """,
      }
  })
}

test "without stamps a skip goes by the rate, and a heading says even 0 skipped" with scenarios {
  with_tool(() => {
    write_file("e.csv", csv_file("z", "-4 8 -3 -5 -14 -3 17 6 16 4 6 3 600 -400 300"))
    write_file("f.csv", csv_file("z", "6 38 16 17 10 6 10 0 -10 -13 -17 5"))
    expect run_command("report e.csv f.csv --skip 3: --rate 4 --unit deg/h") == CommandResult {
      stdout: """
        e: 12 readings at 4 Hz, 0 gaps, 3 skipped

        τ (s)  deviation (°/h)  95% from     to  pairs  disjoint
         0.25            7.535     5.055  14.71     11         6

        white noise       not seen
        bias instability  not seen
        random walk       not seen

        Averaging helps up to about 0.25 s, where the deviation is 7.53 °/h.
        The curve doesn't turn up within this recording.

        f: 12 readings at 4 Hz, 0 gaps, 0 skipped

        τ (s)  deviation (°/h)  95% from     to  pairs  disjoint
         0.25            10.22     6.859  19.95     11         6

        white noise       not seen
        bias instability  not seen
        random walk       not seen

        Averaging helps up to about 0.25 s, where the deviation is 10.2 °/h.
        The curve doesn't turn up within this recording.

        """,
    }
  })
}

test "a skip in the middle is one gap, in the report and in the plot's table" with scenarios {
  (ranges, extent) = each(
    ("--skip 1:2", "8 readings at 1 Hz, 2 gaps, 1 skipped"),
    ("--skip 3:61", "7 readings at 1 Hz, 1 gap, 2 skipped"),
    ("--skip 1.2:1.8 --skip 10:20", "9 readings at 1 Hz, 1 gap, 0 skipped"),
    ("--skip :60", "5 readings at 1 Hz, 0 gaps, 4 skipped"),
  )
  with_tool(() => {
    expect run_command("report a.csv {ranges}").stdout.lines()[0] == "a: {extent}"
    plot = Picture(run_command("plot a.csv --min-pairs 1 {ranges}").stdout)
    expect plot.cell("a", plot.text("a").number("x")) == ["a", extent]
  })
}

test "a report on a sensor that's all skipped can be saved, and replaced" with scenarios {
  with_tool(() => {
    write_file("a.csv", csv_file("z", "1 ".repeat(3600)))
    for _ in 0..2 {
      expect run_command("report a.csv --rate 2 --skip 0: -o out") == CommandResult {}
      expect read_file("out")
        == "a: 0 readings at 2 Hz, 0 gaps, 3,600 skipped\n\nNo averaging time has enough pairs.\n"
    }
  })
}
