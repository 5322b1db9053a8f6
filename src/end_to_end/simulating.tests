// What `simulate` makes, read back by the other commands.
import server/scenarios { CommandResult, read_file, run_command }
import /src/main { cells, refused, with_tool }

test "a simulated recording can be read back" with scenarios {
  with_tool(() => {
    command = "simulate --hours 0.01 --rate 2.5"
    expect run_command("{command} -o made.csv") == CommandResult {}
    expect cells("made.csv", "tau_s") == ["0.4", "0.8", "1.2", "1.6", "2", "2.4", "3.2"]
    expect cells("made.csv", "pairs")[0] == "89"
    expect read_file("made.csv") == run_command(command).stdout
    expect read_file("made.csv") != run_command("{command} --seed 2").stdout
    expect run_command("simulate --hours 0") == CommandResult { stdout: "time,rate\n" }
    expect run_command("simulate --hours 1e30") == refused("that's too many readings to count")
  })
}

test "simulated noise of any size can be read back" with scenarios {
  power = each(-90, -60, -40, 0, 40, 60, 90)
  with_tool(() => {
    command = "simulate --hours 0.5 --rate 1 --white 1e{power} --bias 0 --walk 0 -o made.csv"
    expect run_command(command) == CommandResult {}
    expect cells("made.csv", "deviation_deg_h")[0].to_float() is some(deviation)
      and (deviation / F64.from_decimal(60, power)).is_near(1.0, 0.05)
  })
}

test "each of simulate's noises comes back from the report" with scenarios {
  (options, title, truth) = each(
    ("--white 0.3 --bias 0 --walk 0", "white noise", 0.3),
    ("--white 0 --bias 7 --walk 0", "bias instability", 7.0),
    ("--white 0 --bias 0 --walk 40", "random walk", 40.0),
  )
  with_tool(() => {
    expect run_command("simulate --hours 1 --rate 4 {options} -o made.csv") == CommandResult {}
    report = run_command("report made.csv").stdout
    figure = report.cut_text(title).1?.words().first()
    expect figure?.to_float() is some(value) and (value / truth).is_near(1.0, 0.05)
    expect report.count("not seen") == 2
  })
}
