// These tests run the real main on a simulated machine.
import server/scenarios { CommandResult, check_all_or_nothing, read_file, run_command, write_file }

// Its readings alternate, and jump by 100 during a pause.
const paused = "time,z\n0,1\n1,3\n2,1\n3,3\n60,101\n61,103\n62,101\n63,103\n64,101\n"
const two_axes = "time,x,y\n0,0,0\n1,1,2\n"
const damaged = "time,z\n0,1\n1,x\n"
const in_degrees_an_hour = "--unit deg/h --min-pairs 1"

fn with_tool(scene: fn()) {
  scenarios.run(
    main,
    autostart: false,
    files: [("a.csv", paused), ("b.csv", two_axes), ("bad.csv", damaged)],
    scene,
  )
}

// One column of what `points` prints, without its heading.
fn cells(arguments: Str, heading: Str) -> List<Text> {
  rows = run_command("points {arguments}").stdout
    .lines()
    .map(line => line.split(',').map(cell => Text(cell)))
  column = rows[0].find_where(cell => cell == heading) else panic("there's no such heading")
  rows[1..].map(row => row[column])
}

fn refused(message: Str) -> CommandResult {
  CommandResult { exit_code: 1, stderr: "allan: {message}\n" }
}

test "points are measured on each side of a gap, and not across it" with scenarios {
  with_tool(() => {
    arguments = "a.csv {in_degrees_an_hour}"
    expect cells(arguments, "tau_s") == ["1", "2"]
    expect cells(arguments, "deviation_deg_h") == ["1.414214", "0"]
    expect cells(arguments, "pairs") == ["7", "3"]
    expect cells(arguments, "disjoint_pairs") == ["4", "2"]
  })
}

test "one step that's 41% off is a gap, and one that's 39% off isn't" with scenarios {
  (off, pairs) = each((39, "199"), (-39, "199"), (41, "198"), (-41, "198"))
  with_tool(() => {
    times = List.filled_by(200, row => 100 * row + if row >= 50 { off } else { 0 })
    write_file("late.csv", "time_ms,z\n" + times.map(time => "{time},1\n").join(""))
    expect cells("late.csv", "pairs")[0] == pairs
  })
}

test "a point needs five disjoint pairs, unless the user says otherwise" with scenarios {
  with_tool(() => {
    expect cells("a.csv", "tau_s").is_empty()
    expect cells("a.csv --min-pairs 4", "tau_s") == ["1"]
    expect run_command("points a.csv --min-pairs 0").exit_code == 2
  })
}

test "readings are converted to degrees an hour" with scenarios {
  with_tool(() => {
    expect cells("a.csv --min-pairs 4", "deviation_deg_h") == ["5091.169"]
    expect cells("a.csv --min-pairs 4 --unit rad/s", "deviation_deg_h") == ["291702.5"]
  })
}

test "a sensor is named by its file, its column or both" with scenarios {
  with_tool(() => {
    expect cells("b.csv --min-pairs 1", "sensor") == ["x", "y"]
    expect cells("b.csv --min-pairs 1 -c y", "sensor") == ["b"]
    expect cells("a.csv b.csv --min-pairs 1", "sensor") == ["a", "a", "b x", "b y"]
  })
}

test "--out saves what would be printed" with scenarios {
  with_tool(() => {
    expect run_command("points b.csv --min-pairs 1 -o out.csv") == CommandResult {}
    expect read_file("out.csv") == run_command("points b.csv --min-pairs 1").stdout
  })
}

test "a recording is never overwritten" with scenarios {
  with_tool(() => {
    expect run_command("points a.csv b.csv -o ./b.csv")
      == refused("./b.csv is a recording, so it won't be overwritten")
    expect read_file("b.csv") == two_axes
  })
}

// One of each command that saves, short of its `--out`.
const commands = [
  "plot b.csv --min-pairs 1",
  "report b.csv --min-pairs 1",
  "report b.csv",
  "points b.csv",
  "simulate --hours 0.001",
]

test "a recording that isn't read isn't overwritten either" with scenarios {
  contents = each(
    paused,
    damaged,
    "1.5\n2.5\n",
    "time;z\n0;1,5\n",
    "unit 7: 2 readings at 1 Hz, 0 gaps\n\ntime,z\n0,1\n1,3\n",
    "sensor,tau_s\n1,2\n",
    "\u{1f}\u{8b}\u{8}\u{0}",
    "\n".repeat(10_000) + paused,
  )
  with_tool(() => {
    write_file("kept.svg", contents)
    for command in commands {
      expect run_command("{command} -o kept.svg")
        == refused("kept.svg may be a recording, so it won't be overwritten")
      expect read_file("kept.svg") == contents
    }
  })
}

test "forgetting the output's name costs no recording" with scenarios {
  with_tool(() => {
    expect run_command("plot --min-pairs 1 -o a.csv b.csv").exit_code == 1
    expect read_file("a.csv") == paused
  })
}

test "a simulated recording is a recording too" with scenarios {
  with_tool(() => {
    expect run_command("simulate --hours 0.001 -o made.csv") == CommandResult {}
    expect run_command("simulate --hours 0.001 --seed 2 -o made.csv").exit_code == 1
    expect read_file("made.csv") == run_command("simulate --hours 0.001").stdout
  })
}

test "an earlier result or an empty file is replaced" with scenarios {
  with_tool(() => {
    earlier = commands[..4].map(command => run_command(command).stdout) + [""]
    for contents in earlier {
      for command in commands {
        write_file("out", contents)
        expect run_command("{command} -o out") == CommandResult {}
        expect read_file("out") == run_command(command).stdout
      }
    }
  })
}

test "a crash or a failing disk leaves the old result or the new one" with scenarios {
  with_tool(() => {
    expect run_command("points a.csv -o out") == CommandResult {}
    check_all_or_nothing("report a.csv --min-pairs 1 -o out")
  })
}

test "a bad recording is named, and nothing is saved" with scenarios {
  with_tool(() => {
    expect run_command("points a.csv bad.csv -o out.csv")
      == refused("bad.csv: line 3: the z cell isn't a number")
    expect run_command("points gone.csv") == refused("\"gone.csv\": no such file or folder")
    expect read_file("out.csv") is none
  })
}

test "a simulated recording can be read back" with scenarios {
  with_tool(() => {
    command = "simulate --hours 0.01 --rate 2.5"
    expect run_command("{command} -o made.csv") == CommandResult {}
    expect cells("made.csv", "tau_s") == ["0.4", "0.8", "1.2", "1.6", "2", "2.4", "3.2"]
    expect cells("made.csv", "pairs")[0] == "89"
    expect read_file("made.csv") == run_command(command).stdout
    expect read_file("made.csv") != run_command("{command} --seed 2").stdout
    expect run_command("simulate --hours 1e30") == refused("that's too many readings to count")
  })
}

// The true variance is from 1/5.024 to 1/0.000982 times what a single pair shows.
test "each point has a 95% interval" with scenarios {
  with_tool(() => {
    arguments = "b.csv -c x {in_degrees_an_hour}"
    expect cells(arguments, "low_deg_h") == ["0.3154751"]
    expect cells(arguments, "high_deg_h") == ["22.56389"]
  })
}

test "a report gives the gaps, and the pairs of each point" with scenarios {
  with_tool(() => {
    expect run_command("report a.csv --unit deg/h --min-pairs 3").stdout == """
      a: 9 readings at 1 Hz, 1 gap

      τ (s)  deviation (°/h)  95% from     to  pairs  disjoint
          1            1.414    0.8929  3.333      7         4

      white noise       not seen
      bias instability  not seen
      random walk       not seen

      Averaging helps up to about 1 s, where the deviation is 1.41 °/h.
      The curve doesn't turn up within this recording.

      """
  })
}

test "a plot needs at least one point" with scenarios {
  with_tool(() => {
    expect run_command("plot a.csv --min-pairs 1").stdout.starts_with("<svg ")
    expect run_command("plot a.csv")
      == refused("no point has enough pairs and a deviation above zero")
  })
}
