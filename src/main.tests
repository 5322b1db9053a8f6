// These tests run the real main on a simulated machine.
import server/scenarios { CommandResult, read_file, run_command, write_file }
import ./agreement { expect_agreement }
import ./listing { rows_of }
import ./samples

// Its readings alternate, and jump by 100 during a pause.
pub const paused = "time,z\n0,1\n1,3\n2,1\n3,3\n60,101\n61,103\n62,101\n63,103\n64,101\n"
pub const two_axes = "time,x,y\n0,0,0\n1,1,2\n"
pub const damaged = "time,z\n0,1\n1,x\n"
pub const in_degrees_an_hour = "--unit deg/h --min-pairs 1"

// The commands that read recordings. All but the last take limits.
pub const result_commands = ["figures", "report", "plot", "points"]
pub const judging_commands = result_commands[..3]

pub fn with_tool(scene: fn()) {
  scenarios.run(
    main,
    autostart: false,
    files: [("a.csv", paused), ("b.csv", two_axes), ("bad.csv", damaged)],
    scene,
  )
}

// One column of what `points` prints, without its heading.
pub fn cells(arguments: Str, heading: Str) -> List<Text> {
  rows_of(run_command("points {arguments}").stdout).map(row => row.get(heading))
}

pub fn refused(message: Str) -> CommandResult {
  CommandResult { exit_code: 1, stderr: "allan: {message}\n" }
}

// Exactly what `points` prints for these rows.
pub fn listed(rows: Str) -> CommandResult {
  headings =
    "sensor,tau_s,readings_per_average,deviation_deg_h,low_deg_h,high_deg_h,pairs,disjoint_pairs"
  CommandResult { stdout: "{headings}\n{rows}\n" }
}

// A header and then rows, which are written here with spaces between them.
pub fn csv_file(header: Str, rows: Str) -> Text { "{header}\n{rows.words().list().join("\n")}\n" }

test "a simulated recording can be read back" with scenarios {
  with_tool(() => {
    command = "simulate --hours 0.01 --rate 2.5"
    expect run_command("{command} -o made.csv") == CommandResult {}
    expect cells("made.csv", "tau_s") == ["0.4", "0.8", "1.2", "1.6", "2", "2.4", "3.2"]
    expect cells("made.csv", "pairs")[0] == "89"
    expect read_file("made.csv") == run_command(command).stdout
    expect read_file("made.csv") != run_command("{command} --seed 2").stdout
    expect run_command("simulate --hours 0") == CommandResult { stdout: "time,rate\n" }
    expect run_command("simulate --hours 1e30") == refused("that's too many readings to count")
  })
}

test "simulated noise of any size can be read back" with scenarios {
  power = each(-90, -60, -40, 0, 40, 60, 90)
  with_tool(() => {
    command = "simulate --hours 0.5 --rate 1 --white 1e{power} --bias 0 --walk 0 -o made.csv"
    expect run_command(command) == CommandResult {}
    expect cells("made.csv", "deviation_deg_h")[0].to_float() is some(deviation)
      and (deviation / F64.from_decimal(60, power)).is_near(1.0, 0.05)
  })
}

test "a report gives the gaps, and the pairs of each point" with scenarios {
  with_tool(() => {
    expect run_command("report a.csv --unit deg/h --min-pairs 3").stdout == """
      a: 9 readings at 1 Hz, 1 gap

      τ (s)  deviation (°/h)  95% from     to  pairs  disjoint
          1            1.414    0.8929  3.333      7         4

      white noise       not seen  (at most 0.0555 °/√h)
      bias instability  not seen  (at most 5.02 °/h)
      random walk       not seen  (at most 346 °/h/√h)

      Averaging helps up to about 1 s, where the deviation is 1.41 °/h.
      The curve doesn't turn up within this recording.

      """
  })
}

test "a rise that's over before 1 s isn't quoted as a random walk" with scenarios {
  readings = """
    0.0129 0.0272 0.0276 0.0197 0.0086 0.0088 -0.0015 -0.0158 -0.0137 -0.0122 -0.0066 -0.0157
    -0.0155 -0.016 -0.0309 -0.0252 -0.0217 0.0024 0.0044 0.0029 0.0152 0.017 0.0259 0.022 0.024
    0.034 0.0406 0.0415 0.0303 0.0344 0.0348 0.0417 0.0434 0.0539 0.0528 0.0543 0.0604 0.049 0.0445
    0.039 0.0584 0.0569 0.0629 0.0684 0.0649 0.0488 0.0579 0.0533 0.0599 0.0463 0.0414 0.0536 0.0674
    0.0537 0.0398 0.039 0.0459 0.047 0.0496 0.0392 0.0447 0.0554 0.0505 0.0356 0.0277 0.035 0.0173
    0.0163 0.0062 0.0048 0.0023 0.0024 0.0174 0.0215 0.0346 0.0328 0.0277 0.0312 0.0025 0.0021
    0.0037 -0.0087 -0.004 -0.0095 -0.034 -0.0358 -0.0452 -0.05 -0.051 -0.038 -0.0366 -0.0365 -0.0322
    -0.05 -0.0371 -0.0475 -0.0427 -0.0535 -0.0627 -0.0661 -0.0465 -0.039 -0.0447 -0.0471 -0.0581
    -0.0579 -0.063 -0.0552 -0.0682 -0.0709 -0.0786 -0.085 -0.077 -0.075 -0.0684 -0.0558 -0.0437
    -0.057 -0.0511 -0.0682
    """
  with_tool(() => {
    write_file("a.csv", csv_file("x", readings))
    expect run_command("report a.csv --rate 1000") == CommandResult {
      stdout: """
        a: 120 readings at 1000 Hz, 0 gaps

        τ (s)  deviation (°/h)  95% from     to  pairs  disjoint
        0.001            24.01     20.79  28.42    119        60
        0.002            28.82     24.28  35.44    117        30
        0.003            34.23     27.85  44.43    115        20
        0.004            38.87     30.73  52.94    113        15
        0.005            42.46     32.73  60.45    111        12
        0.006            45.69     34.45  67.86    109        10
        0.008            52.08     37.77  83.84    105         7
         0.01            58.72     41.18  102.1    101         6
        0.012            66.47     45.25  124.7     97         5

        white noise       not seen
        bias instability  not seen
        random walk       not seen

        Averaging helps up to about 0.001 s, where the deviation is 24.0 °/h.
        Longer averages get worse.

        """,
    }
  })
}

test "a plot needs at least one point" with scenarios {
  with_tool(() => {
    expect run_command("plot a.csv --min-pairs 1").stdout.starts_with("<svg ")
    for limits in ["", " --max-bias 5"] {
      expect run_command("plot a.csv{limits}")
        == refused("no point has enough pairs and a deviation above zero")
    }
  })
}

test "each of simulate's noises comes back from the report" with scenarios {
  (options, title, truth) = each(
    ("--white 0.3 --bias 0 --walk 0", "white noise", 0.3),
    ("--white 0 --bias 7 --walk 0", "bias instability", 7.0),
    ("--white 0 --bias 0 --walk 40", "random walk", 40.0),
  )
  with_tool(() => {
    expect run_command("simulate --hours 1 --rate 4 {options} -o made.csv") == CommandResult {}
    report = run_command("report made.csv").stdout
    figure = report.cut_text(title).1?.words().first()
    expect figure?.to_float() is some(value) and (value / truth).is_near(1.0, 0.05)
    expect report.count("not seen") == 2
  })
}

// Four files, a.csv to d.csv, whose sensors have figures, ceilings or neither.
pub fn with_lot(scene: fn()) {
  odd_rows = List.filled_by(24, row => {
    short = if row < 4 { "{[1, 4, 2, 6][row]}" } else { "" }
    "{row},7,{short},{row % 2 * 8}"
  })

  with_tool(() => {
    write_file("a.csv", csv_file("time,z (deg/h)", samples.white_with_gap))
    write_file("b.csv", csv_file("x,y", samples.white_and_walk))
    write_file("c.csv", csv_file("time,stuck,short,toggle", odd_rows.join(" ")))
    write_file("d.csv", csv_file("x", samples.filtered))
    scene()
  })
}

// Exactly what `figures` prints for these rows.
pub fn figures_list(rows: Str) -> Text {
  "sensor,noise,unit,value,low,high,from_s,to_s,at_most,limit,verdict\n{rows}\n"
}

test "figures lists a figure or a ceiling for each kind of noise" with scenarios {
  with_lot(() => {
    expect run_command("figures a.csv") == CommandResult {
      stdout: figures_list("""
        a,white,deg/sqrt(h),0.1762907,0.1418687,0.2346126,0.5,5,,,
        a,bias,deg/h,,,,,,11.51682,,
        a,walk,deg/h/sqrt(h),,,,,,355.4082,,
        """),
    }
  })
}

test "a sensor with no points still has its three rows, and its name is quoted" with scenarios {
  with_tool(() => {
    write_file("7,b.csv", paused)
    expect run_command("figures 7,b.csv").stdout == figures_list("""
      "7,b",white,deg/sqrt(h),,,,,,,,
      "7,b",bias,deg/h,,,,,,,,
      "7,b",walk,deg/h/sqrt(h),,,,,,,,
      """)
  })
}

pub fn expect_bad_option(command: Str, option: Str) {
  result = run_command("{command} -o out")
  expect (command, result.exit_code) == (command, 2)
  expect result.stdout == "" and result.stderr.contains(option) and read_file("out") is none
}

// A number from 0.001 to 1000, in tenths of a decade.
pub type Level = Int where -30 <= it <= 30

// A file with a row each second. Each column is its name and its readings.
pub fn columns_file(columns: [(Text, List<Text>)]) -> Text {
  rows = List.filled_by(
    columns[0].1.size,
    row => "{row},{columns.map(column => column.1[row]).join(",")}",
  )
  "time,{columns.map(column => column.0).join(",")}\n{rows.join("\n")}\n"
}

pub fn readings_in(sample: Str) -> List<Text> { sample.words().map(word => Text(word)) }

test "a rise that the later points rule out isn't quoted as a random walk" with scenarios {
  (ruled_out, kept) = (readings_in(samples.strong_cycle), readings_in(samples.weak_cycle))
  with_tool(() => {
    write_file("e.csv", columns_file([("ruled_out", ruled_out), ("kept", kept)]))
    expect run_command("figures e.csv --unit deg/h --max-walk 250") == CommandResult {
      exit_code: 3,
      stdout: figures_list("""
        ruled_out,white,deg/sqrt(h),,,,,,0.1838549,,
        ruled_out,bias,deg/h,,,,,,12.65821,,
        ruled_out,walk,deg/h/sqrt(h),,,,,,166.0593,250,pass
        kept,white,deg/sqrt(h),,,,,,0.1834081,,
        kept,bias,deg/h,,,,,,10.74366,,
        kept,walk,deg/h/sqrt(h),307.413,261.0612,374.7953,4,20,,250,fail
        """),
    }

    expect_agreement("e.csv --unit deg/h", "--max-white 1 --max-bias 20 --max-walk 250")
  })
}

pub const twelve_rows = "0,-12 1,-11 2,7 3,-23 4,-1 5,-23 6,11 7,2 8,14 9,-5 10,4 11,-3"

test "a report has a section for each chosen column, whether it's filtered or never changes"
    with scenarios {
  readings = readings_in(samples.late_white)
  rows = List.filled_by(readings.size, row => "ok,7,{500 * row},{readings[row]}")
  with_tool(() => {
    write_file("a.csv", csv_file("note,dead,tick,filtered", rows.join(" ")))
    expect run_command(
      "report a.csv --time tick --time-unit ms -c filtered -c dead --unit deg/h --max-bias 25"
    ) == CommandResult { exit_code: 3, stdout: samples.late_white_report }
  })
}
