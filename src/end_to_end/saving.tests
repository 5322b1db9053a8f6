// What `-o` saves, and which files it may replace.
import sim
import server/scenarios { CommandResult, check_all_or_nothing, read_file, run_command, write_file }
import /src/helpers { quoted }
import /src/main {
  Level, csv_file, damaged, judging_commands, paused, refused, result_commands, twelve_rows,
  two_axes, with_lot, with_tool,
}
import /src/samples

// Command lines for every kind of result. Without `--min-pairs` there's no point, and so no plot.
fn result_lines() -> List<Text> {
  result_commands.map(name => "{name} b.csv --min-pairs 1")
    + result_commands.filter(name => name != "plot").map(name => "{name} b.csv")
}

fn saving_lines() -> List<Text> { result_lines() + ["simulate --hours 0.001"] }

// What the commands print for sensors with figures, ceilings, no change and no points. The longest
// results are many times what a file's start could show.
fn results_of_lot() -> List<Text> {
  ["a.csv", "c.csv --skip 20:", "b.csv d.csv --rate 1000", "c.csv a.csv ".repeat(12).trim()]
    .flat_map(
      files => ["points {files}"] + judging_commands.flat_map(name => [
        "{name} {files}",
        "{name} {files} --max-white 0.2 --max-bias 1e9 --max-walk 400",
      ])
    )
    .map(command => run_command(command).stdout)
}

// Checks that `-o` refuses a file with these contents, even under the name of a plot.
fn expect_kept(contents: [u8], command: Str = "simulate --hours 0") {
  write_file("kept.svg", contents)
  expect run_command("{command} -o kept.svg")
    == refused("kept.svg may be a recording, so it won't be overwritten")
  expect scenarios.read_file_bytes("kept.svg") is some(left) and left == contents
}

// Checks that `-o` replaces a file with these contents.
pub fn expect_replaced(contents: Str, command: Str = "simulate --hours 0") {
  write_file("out", contents)
  expect (contents, run_command("{command} -o out")) == (contents, CommandResult {})
  expect read_file("out") == run_command(command).stdout
}

test "--out saves what would be printed" with scenarios {
  with_tool(() => {
    expect run_command("points b.csv --min-pairs 1 -o out.csv") == CommandResult {}
    expect read_file("out.csv") == run_command("points b.csv --min-pairs 1").stdout
  })
}

test "a list with a fail in it is saved over an earlier list" with scenarios {
  with_lot(() => {
    expect run_command("figures a.csv -o lot.csv") == CommandResult {}
    expect run_command("figures a.csv --max-white 0.01 -o lot.csv")
      == CommandResult { exit_code: 3 }
    expect (read_file("lot.csv") else "").lines()[1]
      == "a,white,deg/sqrt(h),0.1762907,0.1418687,0.2346126,0.5,5,,0.01,fail"
    expect read_file("lot.csv") == run_command("figures a.csv --max-white 0.01").stdout
  })
}

test "a crash or a failing disk leaves the old result or the new one" with scenarios {
  with_tool(() => {
    expect run_command("points a.csv -o out") == CommandResult {}
    check_all_or_nothing("report a.csv --min-pairs 1 -o out")
  })
}

test "a recording that the command reads isn't overwritten" with scenarios {
  with_tool(() => {
    expect run_command("points a.csv b.csv -o ./b.csv")
      == refused("./b.csv is a recording, so it won't be overwritten")
    expect read_file("b.csv") == two_axes
  })
}

test "a recording that the command doesn't read isn't overwritten" with scenarios {
  contents = each(
    paused,
    damaged,
    "1.5\n2.5\n",
    "time;z\n0;1,5\n",
    "unit 7: 2 readings at 1 Hz, 0 gaps\n\ntime,z\n0,1\n1,3\n",
    "sensor,tau_s\n1,2\n",
    "sensor,noise,unit,value,low,high,from_s,to_s,at_most,limit,verdict,time\n1,2\n",
    paused + "\nNo averaging time has enough pairs.\n",
    "<svg xmlns='http://www.w3.org/2000/svg'><title>A chart recorder's trace</title></svg>\n",
    "\u{1f}\u{8b}\u{8}\u{0}",
    "\n".repeat(10_000) + paused,
  )
  with_tool(() => {
    for command in saving_lines() { expect_kept(contents, command) }
  })
}

test "forgetting the output's name costs no recording" with scenarios {
  with_tool(() => {
    expect run_command("plot --min-pairs 1 -o a.csv b.csv").exit_code == 1
    expect read_file("a.csv") == paused
  })
}

test "a simulated recording isn't overwritten" with scenarios {
  with_tool(() => {
    expect run_command("simulate --hours 0.001 -o made.csv") == CommandResult {}
    expect run_command("simulate --hours 0.001 --seed 2 -o made.csv").exit_code == 1
    expect read_file("made.csv") == run_command("simulate --hours 0.001").stdout
  })
}

test "a recording that takes a free name at any moment of a save is kept" with scenarios {
  operation = each(1..=40)
  with_tool(() => {
    (_, arrival) = sim.pause_at_file_operation(
      operation,
      1m,
      () => run_command("simulate --hours 0.001 -o new.csv"),
      _ => write_file("new.csv", paused),
    )

    if operation == 40 { expect arrival is none }  // So no moment was left out.
    if arrival is not none { expect read_file("new.csv") == paused }
  })
}

test "a result is kept if there are readings below it, or if it's part of a drawing"
    with scenarios {
  rows = """
    0,13 1,14 2,1 3,-8 4,-11 5,0 6,-10 7,-14 8,2 9,1 10,5 11,-9 12,0 13,-1 14,-15 15,5 16,3 17,24
    18,2 19,-1 20,12 21,2 22,9 23,-4
    """
  readings = csv_file("time,z", rows)
  (command, options, before, after) = each(
    ("report", "", "", readings),
    ("points", "", "", readings),
    ("figures", " --max-white 0.01", "", readings),
    ("plot", "", "<svg xmlns='http://www.w3.org/2000/svg'><text>Mine</text>\n", "</svg>\n"),
  )
  with_tool(() => {
    write_file("a.csv", readings)
    contents = "{before}{run_command("{command} a.csv").stdout}{after}"
    expect_kept(contents, "{command} a.csv{options}")
  })
}

// Text on the line where a report begins can't be told from its first sensor's name.
fn expect_kept_beside(result: Str, own: [u8]) {
  expect_kept(concat([result, own]))
  expect_kept(concat([result, own, "\n"]))
  expect_kept(concat([result, "\n", own, "\n"]))
  expect_kept(concat([own, "\n", result]))
  expect_kept(concat([result, own, "\n", result]))
}

test "any bytes before or after any result keep it from being replaced" (
  first: u8,
  rest: List<u8>,
  choice: u8,
) with scenarios {
  with_lot(() => {
    name = result_commands[choice % 4]
    result = run_command("{name} {["a.csv", "c.csv"][choice / 4 % 2]}").stdout
    expect_kept_beside(result, [first] + rest)
  })
}

test "a result is kept beside notes or readings that look like a part of it" with scenarios {
  own = each(
    "pass: looks good to me",
    "unit 7: 2 readings at 1 Hz, 0 gaps\n\ntime,z\n0,1",
    "    1  29410  21840  44990  23  12",
    "lot,white,deg/sqrt(h),,,,,,0.2,,",
    "0,512,498,505,510,500,511,509\n1,511,499,505,509,501,511,508",
    "1,1,1,1,1,1,1,1",
    "0,0,0,0,0,0,0,0,0,0,0",
    "\"an open quote",
    "<!-- Mine -->",
    "<svg xmlns=\"http://www.w3.org/2000/svg\"><text>Mine</text>\n</svg>",
  )
  with_lot(() => {
    for result in results_of_lot() { expect_kept_beside(result, own) }
  })
}

test "two results in one file are kept, and so is a drawing within a plot's outer tags"
    with scenarios {
  with_lot(() => {
    results = result_commands.map(name => run_command("{name} a.csv").stdout)
    for first in results {
      for second in results { expect_kept(first + second) }
    }

    for tag in ["<title>Sensor", "</svg>"] {
      expect_kept(results[2].replace(tag, "<text>Mine</text>\n{tag}"))
    }

    expect_kept("0,1\r1,3\r" + results[1])
  })
}

test "an earlier result or an empty file is replaced" with scenarios {
  with_tool(() => {
    earlier = result_lines().map(command => run_command(command).stdout) + [""]
    for contents in earlier {
      for command in saving_lines() { expect_replaced(contents, command) }
    }
  })
}

test "every whole result is replaced" with scenarios {
  with_lot(() => {
    for result in results_of_lot() { expect_replaced(result) }
  })
}

fn expect_results_replaced(name: Str, power: Int) {
  rows = List.filled_by(12, row => "{row}e{power},{row * row % 7}e{-power},1")
  names = ["time{name}", "{name}", "{name}2"].map(text => quoted(text))
  write_file("a.csv", csv_file(names.join(","), rows.join(" ")))
  for command in result_commands {
    result = run_command("{command} a.csv --min-pairs 1 --time-unit s")
    expect result.exit_code == 0
    expect_replaced(result.stdout)
  }
}

test "a result is replaced whatever its sensors' names and the size of its numbers" (
  name: Text,
  power: Level,
) with scenarios {
  with_tool(() => expect_results_replaced(name, 3 * power))
}

test "a result is replaced if a name is very long, or looks like a part of a result"
    with scenarios {
  name = each("", "=a\n\n\"b,@", "</svg>\n<svg ", "a: 1 reading at 1 Hz", "long".repeat(5000))
  with_tool(() => expect_results_replaced(name, 0))
}

test "a report from before there were ceilings is replaced" with scenarios {
  with_tool(() => expect_replaced("""
    a: 9 readings at 1 Hz, 1 gap

    τ (s)  deviation (°/h)  95% from     to  pairs  disjoint
        1            1.414    0.8929  3.333      7         4

    white noise       not seen
    bias instability  not seen
    random walk       not seen

    Averaging helps up to about 1 s, where the deviation is 1.41 °/h.
    The curve doesn't turn up within this recording.

    """))
}

test "a report on two sensors is replaced, but not if it's cut short after a table" with scenarios {
  whole = samples.late_white_report
  cut = whole.cut_text("\nwhite noise       not seen\n").0
  with_tool(() => {
    write_file("a.csv", csv_file("time,z", twelve_rows))
    expect_replaced(whole, "points a.csv")
    expect_kept(cut, "points a.csv")
  })
}
