// The figures and ceilings that the list, the report and the plot show.
import server/scenarios { CommandResult, run_command, write_file }
import /src/agreement { expect_agreement }
import /src/main {
  columns_file, csv_file, figures_list, paused, readings_in, refused, with_lot, with_tool,
}
import /src/samples

test "figures lists a figure or a ceiling for each kind of noise" with scenarios {
  with_lot(() => {
    expect run_command("figures a.csv") == CommandResult {
      stdout: figures_list("""
        a,white,deg/sqrt(h),0.1762907,0.1418687,0.2346126,0.5,5,,,
        a,bias,deg/h,,,,,,11.51682,,
        a,walk,deg/h/sqrt(h),,,,,,355.4082,,
        """),
    }
  })
}

test "a sensor with no points still has its three rows, and its name is quoted" with scenarios {
  with_tool(() => {
    write_file("7,b.csv", paused)
    expect run_command("figures 7,b.csv").stdout == figures_list("""
      "7,b",white,deg/sqrt(h),,,,,,,,
      "7,b",bias,deg/h,,,,,,,,
      "7,b",walk,deg/h/sqrt(h),,,,,,,,
      """)
  })
}

test "a report gives the gaps, and the pairs of each point" with scenarios {
  with_tool(() => {
    expect run_command("report a.csv --unit deg/h --min-pairs 3").stdout == """
      a: 9 readings at 1 Hz, 1 gap

      τ (s)  deviation (°/h)  95% from     to  pairs  disjoint
          1            1.414    0.8929  3.333      7         4

      white noise       not seen  (at most 0.0555 °/√h)
      bias instability  not seen  (at most 5.02 °/h)
      random walk       not seen  (at most 346 °/h/√h)

      Averaging helps up to about 1 s, where the deviation is 1.41 °/h.
      The curve doesn't turn up within this recording.

      """
  })
}

test "a report has a section for each chosen column, whether it's filtered or never changes"
    with scenarios {
  readings = readings_in(samples.late_white)
  rows = List.filled_by(readings.size, row => "ok,7,{500 * row},{readings[row]}")
  with_tool(() => {
    write_file("a.csv", csv_file("note,dead,tick,filtered", rows.join(" ")))
    expect run_command(
      "report a.csv --time tick --time-unit ms -c filtered -c dead --unit deg/h --max-bias 25"
    ) == CommandResult { exit_code: 3, stdout: samples.late_white_report }
  })
}

test "a plot needs at least one point" with scenarios {
  with_tool(() => {
    expect run_command("plot a.csv --min-pairs 1").stdout.starts_with("<svg ")
    for limits in ["", " --max-bias 5"] {
      expect run_command("plot a.csv{limits}")
        == refused("no point has enough pairs and a deviation above zero")
    }
  })
}

test "a rise that's over before 1 s isn't quoted as a random walk" with scenarios {
  readings = """
    0.0129 0.0272 0.0276 0.0197 0.0086 0.0088 -0.0015 -0.0158 -0.0137 -0.0122 -0.0066 -0.0157
    -0.0155 -0.016 -0.0309 -0.0252 -0.0217 0.0024 0.0044 0.0029 0.0152 0.017 0.0259 0.022 0.024
    0.034 0.0406 0.0415 0.0303 0.0344 0.0348 0.0417 0.0434 0.0539 0.0528 0.0543 0.0604 0.049 0.0445
    0.039 0.0584 0.0569 0.0629 0.0684 0.0649 0.0488 0.0579 0.0533 0.0599 0.0463 0.0414 0.0536 0.0674
    0.0537 0.0398 0.039 0.0459 0.047 0.0496 0.0392 0.0447 0.0554 0.0505 0.0356 0.0277 0.035 0.0173
    0.0163 0.0062 0.0048 0.0023 0.0024 0.0174 0.0215 0.0346 0.0328 0.0277 0.0312 0.0025 0.0021
    0.0037 -0.0087 -0.004 -0.0095 -0.034 -0.0358 -0.0452 -0.05 -0.051 -0.038 -0.0366 -0.0365 -0.0322
    -0.05 -0.0371 -0.0475 -0.0427 -0.0535 -0.0627 -0.0661 -0.0465 -0.039 -0.0447 -0.0471 -0.0581
    -0.0579 -0.063 -0.0552 -0.0682 -0.0709 -0.0786 -0.085 -0.077 -0.075 -0.0684 -0.0558 -0.0437
    -0.057 -0.0511 -0.0682
    """
  with_tool(() => {
    write_file("a.csv", csv_file("x", readings))
    expect run_command("report a.csv --rate 1000") == CommandResult {
      stdout: """
        a: 120 readings at 1000 Hz, 0 gaps

        τ (s)  deviation (°/h)  95% from     to  pairs  disjoint
        0.001            24.01     20.79  28.42    119        60
        0.002            28.82     24.28  35.44    117        30
        0.003            34.23     27.85  44.43    115        20
        0.004            38.87     30.73  52.94    113        15
        0.005            42.46     32.73  60.45    111        12
        0.006            45.69     34.45  67.86    109        10
        0.008            52.08     37.77  83.84    105         7
         0.01            58.72     41.18  102.1    101         6
        0.012            66.47     45.25  124.7     97         5

        white noise       not seen
        bias instability  not seen
        random walk       not seen

        Averaging helps up to about 0.001 s, where the deviation is 24.0 °/h.
        Longer averages get worse.

        """,
    }
  })
}

test "a rise that the later points rule out isn't quoted as a random walk" with scenarios {
  (ruled_out, kept) = (readings_in(samples.strong_cycle), readings_in(samples.weak_cycle))
  with_tool(() => {
    write_file("e.csv", columns_file([("ruled_out", ruled_out), ("kept", kept)]))
    expect run_command("figures e.csv --unit deg/h --max-walk 250") == CommandResult {
      exit_code: 3,
      stdout: figures_list("""
        ruled_out,white,deg/sqrt(h),,,,,,0.1838549,,
        ruled_out,bias,deg/h,,,,,,12.65821,,
        ruled_out,walk,deg/h/sqrt(h),,,,,,166.0593,250,pass
        kept,white,deg/sqrt(h),,,,,,0.1834081,,
        kept,bias,deg/h,,,,,,10.74366,,
        kept,walk,deg/h/sqrt(h),307.413,261.0612,374.7953,4,20,,250,fail
        """),
    }

    expect_agreement("e.csv --unit deg/h", "--max-white 1 --max-bias 20 --max-walk 250")
  })
}
