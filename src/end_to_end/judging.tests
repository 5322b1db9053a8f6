// Limits, verdicts and exit codes, and that the commands agree on them.
import server/scenarios { CommandResult, run_command, write_file }
import /src/agreement { expect_agreement }
import /src/main {
  Level, csv_file, expect_bad_option, figures_list, judging_commands, with_lot, with_tool,
}

test "a limit has to be a finite number above zero, and points takes none" with scenarios {
  option = each("--max-white", "--max-bias", "--max-walk")
  with_lot(() => {
    expect_bad_option("points a.csv {option} 5", option)
    for command in judging_commands {
      for limit in ["0", "-0", "-1", "1e-999", "1e999", "inf", "nan", "5x", ""] {
        expect_bad_option("{command} a.csv {option}={limit}", option)
      }

      expect run_command("{command} a.csv {option} 1.7e308").exit_code == 0
      expect run_command("{command} a.csv {option} 5e-324").exit_code
        == if option == "--max-white" { 3 } else { 4 }
    }
  })
}

test "a sensor that is within every limit exits with 0" with scenarios {
  with_lot(() => {
    expect run_command("figures a.csv --max-white 0.27 --max-bias 13.0 --max-walk 410.0")
      == CommandResult {
        stdout: figures_list("""
          a,white,deg/sqrt(h),0.1762907,0.1418687,0.2346126,0.5,5,,0.27,pass
          a,bias,deg/h,,,,,,11.51682,13,pass
          a,walk,deg/h/sqrt(h),,,,,,355.4082,410,pass
          """),
      }
  })
}

test "each sensor gets its own verdicts, and any fail exits with 3" with scenarios {
  with_lot(() => {
    expect run_command("figures b.csv --rate 1 --max-white 0.15 --max-bias 6.0 --max-walk 680.0")
      == CommandResult {
        exit_code: 3,
        stdout: figures_list("""
          x,white,deg/sqrt(h),0.2218956,0.1778223,0.2981503,1,10,,0.15,fail
          x,bias,deg/h,,,,,,11.61094,6,unsure
          x,walk,deg/h/sqrt(h),,,,,,253.3653,680,pass
          y,white,deg/sqrt(h),,,,,,0.09568867,0.15,pass
          y,bias,deg/h,,,,,,8.646566,6,unsure
          y,walk,deg/h/sqrt(h),418.279,324.4803,594.039,2,10,,680,pass
          """),
      }
  })
}

test "a sensor that never changes fails, and one with no points is unsure" with scenarios {
  with_lot(() => {
    expect run_command("figures c.csv --unit deg/h --max-bias 5") == CommandResult {
      exit_code: 3,
      stdout: figures_list("""
        stuck,white,deg/sqrt(h),,,,,,,,
        stuck,bias,deg/h,,,,,,,5,fail
        stuck,walk,deg/h/sqrt(h),,,,,,,,
        short,white,deg/sqrt(h),,,,,,,,
        short,bias,deg/h,,,,,,,5,unsure
        short,walk,deg/h/sqrt(h),,,,,,,,
        toggle,white,deg/sqrt(h),,,,,,0.1442645,,
        toggle,bias,deg/h,,,,,,13.03595,5,unsure
        toggle,walk,deg/h/sqrt(h),,,,,,899.5445,,
        """),
    }
  })
}

test "a filter's low start passes no sensor, and unsure exits with 4" with scenarios {
  with_lot(() => {
    expect run_command("figures d.csv --rate 10 --unit deg/h --max-white 0.5") == CommandResult {
      exit_code: 4,
      stdout: figures_list("""
        d,white,deg/sqrt(h),,,,,,1.345661,0.5,unsure
        d,bias,deg/h,,,,,,121.5959,,
        d,walk,deg/h/sqrt(h),,,,,,6909.865,,
        """),
    }
  })
}

test "a report ends with its verdicts, in the order of the figures" with scenarios {
  with_lot(() => {
    expect run_command("report a.csv --max-walk 410.0 --max-white 0.21") == CommandResult {
      exit_code: 4,
      stdout: """
        a: 140 readings at 2 Hz, 1 gap

        τ (s)  deviation (°/h)  95% from     to  pairs  disjoint
          0.5            16.53     14.46  19.31    138        70
            1            10.69     9.105  12.94    134        34
          1.5            8.574     7.062  10.92    130        22
            2            7.322     5.865  9.750    126        16
          2.5            6.575     5.139  9.131    122        14
            3            5.943     4.544  8.591    118        10
            4            5.174     3.806  8.082    110         8
            5            4.539     3.226  7.647    102         6

        white noise       0.176 °/√h  (scatter 0.142 to 0.235)  from τ = 0.5 to 5 s
        bias instability  not seen    (at most 11.5 °/h)
        random walk       not seen    (at most 355 °/h/√h)

        Averaging helps up to about 5 s, where the deviation is 4.54 °/h.
        The curve doesn't turn up within this recording.

        unsure: white noise, limit 0.21 °/√h
        pass: random walk, limit 410 °/h/√h

        """,
    }
  })
}

test "with limits, a refusal exits with 1 and gives no verdicts" with scenarios {
  (command, limit) = (each(judging_commands), each("0.01", "0.2", "9"))
  with_lot(() => {
    for rest in ["bad.csv", "gone.csv", "-o b.csv", "-o no/folder"] {
      result = run_command("{command} a.csv {rest} --max-white {limit}")
      expect result.exit_code == 1 and result.stdout == ""
    }
  })
}

fn amount(level: Level) -> F64 { 10.0.pow(F64(level) / 10.0) }

test "the list, the report and the plot agree with each other, and with a model" (
  noises: [Level; 3],
  limits: [Level; 3],
  seed: u8,
  is_fast: Bool,
) with scenarios {
  noise = "--white {amount(noises[0]) / 60.0} --bias {amount(noises[1])} --walk {amount(noises[2]) * 60.0}"
  timing = if is_fast { "--hours 0.005 --rate 20" } else { "--hours 0.2 --rate 0.5" }
  with_tool(() => {
    expect run_command("simulate {noise} {timing} --seed {seed} -o made.csv") == CommandResult {}
    expect_agreement(
      "made.csv",
      "--max-white {amount(limits[0]) / 60.0} --max-bias {amount(limits[1])} --max-walk {amount(limits[2]) * 60.0}",
    )
  })
}

test "the list, the report and the plot agree on unchanging, short and filtered sensors"
    with scenarios {
  files = each("a.csv c.csv --unit deg/h", "b.csv --rate 1", "d.csv --rate 10", "d.csv --rate 1000")
  limits = each(
    "--max-white 0.2 --max-bias 12 --max-walk 400",
    "--max-white 1e9 --max-bias 1e9 --max-walk 1e9",
  )
  with_lot(() => expect_agreement(files, limits))
}

// The square of one step underflows, but that of a longer average doesn't.
test "the list, the report and the plot agree on a ceiling for readings that never change"
    with scenarios {
  with_tool(() => {
    write_file("a.csv", csv_file("x", List.filled_by(400, row => "{row}e-163").join(" ")))
    expect_agreement("a.csv --rate 1 --unit deg/h", "--max-white 1 --max-bias 1 --max-walk 1")
  })
}
