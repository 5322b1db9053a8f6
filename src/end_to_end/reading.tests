// How a recording's columns are understood, and what becomes of a damaged or cut one.
import server/scenarios { CommandResult, read_file, run_command, write_file }
import /src/main { cells, csv_file, listed, paused, refused, twelve_rows, with_tool }

test "a sensor is named by its file, its column or both" with scenarios {
  with_tool(() => {
    expect cells("b.csv --min-pairs 1", "sensor") == ["x", "y"]
    expect cells("b.csv --min-pairs 1 -c y", "sensor") == ["b"]
    expect cells("a.csv b.csv --min-pairs 1", "sensor") == ["a", "a", "b x", "b y"]
  })
}

test "readings are converted to degrees an hour" with scenarios {
  with_tool(() => {
    expect cells("a.csv --min-pairs 4", "deviation_deg_h") == ["5091.169"]
    expect cells("a.csv --min-pairs 4 --unit rad/s", "deviation_deg_h") == ["291702.5"]
  })
}

test "each column's name gives its unit, and t (s) is the time" with scenarios {
  rows = """
    0,1,1,1 1,3,3,3 2,2,2,2 3,5,5,5 4,4,4,4 5,2,2,2
    20,91,91,91 21,94,94,94 22,92,92,92 23,93,93,93 24,90,90,90 25,95,95,95
    """
  with_tool(() => {
    write_file("a.csv", csv_file("t (s),gx [rad/s],gy (deg/h),grad", rows))
    expect run_command("points a.csv") == listed("""
      gx [rad/s],1,1,377526.6,251500.1,751771.8,10,6
      gy (deg/h),1,1,1.830301,1.219307,3.644693,10,6
      grad,1,1,6589.082,4389.505,13120.89,10,6
      """)
  })
}

test "--rate doesn't hide a pause in t (s), and --unit overrides a name" with scenarios {
  rows = "0,1 1,3 2,2 3,5 4,4 5,2 20,91 21,94 22,92 23,93 24,90 25,95"
  with_tool(() => {
    write_file("a.csv", csv_file("t (s),gx [rad/s]", rows))
    expect run_command("points a.csv --rate 1 --unit deg/h")
      == listed("a,1,1,1.830301,1.219307,3.644693,10,6")
  })
}

// Checks that a column with this name gets what --unit gives a plain one, with or without --unit.
fn expect_unit(name: Str, unit: Str) {
  rows = "0,1,1 1,3,3 2,2,2"
  write_file("plain.csv", csv_file("time,x,y", rows))

  // The file's name has no say, and nor does another column's.
  write_file("rad.csv", csv_file("time,{name},y", rows))
  for given in ["", "deg/s", "rad/s", "deg/h"] {
    named = cells(
      "rad.csv --min-pairs 1" + if given == "" { "" } else { " --unit {given}" },
      "deviation_deg_h",
    )
    units = if given == "" { [unit, "deg/s"] } else { [given, given] }
    plain = units.flat_map(
      meant => cells("plain.csv -c x --min-pairs 1 --unit {meant}", "deviation_deg_h")
    )
    expect (name, named) == (name, plain)
  }
}

test "rad means rad/s wherever no letter touches it, in any alphabet" with scenarios {
  (before, is_apart_before) = each(
    ("", true),
    ("gz (", true),
    ("gz_", true),
    ("z1", true),
    ("ω·", true),
    ("g", false),
    ("M", false),
    ("µ", false),
  )
  (after, is_apart_after) =
    each(("", true), ("/s)", true), ("_s", true), ("·s⁻¹", true), ("ius", false), ("é", false))
  with_tool(() => {
    for word in ["rad", "RAD"] {
      expect_unit(
        "{before}{word}{after}",
        if is_apart_before and is_apart_after { "rad/s" } else { "deg/s" },
      )
    }
  })
}

test "a name without rad is in deg/h if it says so, and otherwise in deg/s" with scenarios {
  (name, unit) = each(
    ("gy (deg/h)", "deg/h"),
    ("gyDEG/HR", "deg/h"),
    ("z [°/h]", "deg/h"),
    ("z °/H", "deg/h"),
    ("grad (deg/h)", "deg/h"),
    ("grad (Rad/s)", "rad/s"),
    ("deg/h from rad", "rad/s"),
    ("gz (deg/s)", "deg/s"),
    ("z °/s", "deg/s"),
    ("deg_h", "deg/s"),
    ("km/h", "deg/s"),
  )
  with_tool(() => expect_unit(name, unit))
}

test "a time unit is heeded in wide brackets, or after a dash or a no-break space" with scenarios {
  (name, step) = each(
    ("Time（ms）", 20),
    ("time【ms】", 20),
    ("time–ms", 20),
    ("time\u{a0}ms", 20),
    ("time（µs）", 20_000),
  )
  readings = [5, -18, -8, 1, 15, 0, -17, 3, -12, 12, -3, 18]
  with_tool(() => {
    rows = List.filled_by(readings.size, row => "{row * step},{readings[row]}")
    write_file("a.csv", csv_file("{name},z", rows.join(" ")))
    expect run_command("points a.csv --unit deg/h")
      == listed("a,0.02,1,12.2233,8.201008,23.85602,11,6")
  })
}

test "each file's header gives its own time column and its own units" with scenarios {
  with_tool(() => {
    write_file(
      "a.csv",
      csv_file(
        "t（°C）,t（ms）,z（rad/s）",
        """
          -12,0,5 -11,20,-18 7,40,-8 -23,60,1 -1,80,15 -23,100,0 11,1000,-17 2,1020,3 14,1040,-12
          -5,1060,12 4,1080,-3 -3,1100,18
          """,
      ),
    )
    write_file(
      "b.csv",
      csv_file(
        "µrad,TimeUS",
        """
          5,0 -18,20000 -8,40000 1,60000 15,80000 0,100000 -17,1000000 3,1020000 -12,1040000 12,1060000
          -3,1080000 18,1100000
          """,
      ),
    )
    write_file(
      "c.csv",
      csv_file(
        "milli_seconds,z °/h",
        """
          0,-12 20,-11 40,7 60,-23 80,-1 100,-23 1000,11 1020,2 1040,14 1060,-5 1080,4 1100,-3
          """,
      ),
    )
    expect run_command("points a.csv b.csv c.csv") == listed("""
      a t（°C）,0.02,1,43416.96,28923.44,86456.54,10,6
      a z（rad/s）,0.02,1,2525375,1682351,5028801,10,6
      b,0.02,1,44076.12,29362.56,87769.13,10,6
      c,0.02,1,12.06027,8.03429,24.01571,10,6
      """)
  })
}

test "a time column with two units in its name is refused" with scenarios {
  with_tool(() => {
    write_file("a.csv", csv_file("time_min (s),z", twelve_rows))
    expect run_command("points a.csv")
      == refused("a.csv: the unit of time_min (s) isn't clear, so give --time-unit")
  })
}

test "a byte-order mark isn't part of the first line" with scenarios {
  with_tool(() => {
    expected = run_command("points a.csv --min-pairs 1")
    expect_left_out("", "\u{feff}", true)
    for start in ["\u{feff}", "\u{feff} \n"] {
      write_file("a.csv", start + paused)
      expect run_command("points a.csv --min-pairs 1") == expected
    }
  })
}

test "a bad recording is named, and nothing is saved" with scenarios {
  with_tool(() => {
    expect run_command("points a.csv bad.csv -o out.csv")
      == refused("bad.csv: line 3: the z cell isn't a number")
    expect run_command("points gone.csv") == refused("\"gone.csv\": no such file or folder")
    expect read_file("out.csv") is none
  })
}

fn left_out(line: Int) -> Text {
  "allan: a.csv: line {line} has no line ending, so it was left out\n"
}

test "a last line that's cut short is left out, with a warning" with scenarios {
  rows = "0,8.1e-04 1,7.9e-04 2,8.4e-04 3,8.0e-04 4,8.2e-04 5,7.7e-04 6,8.3e-04 7,8.1e-04 8,7.8e-04 9,8.2e-04"
  cut = each("10,8.3", "1")
  with_tool(() => {
    write_file("a.csv", csv_file("time,x", rows) + cut)
    expect run_command("points a.csv")
      == CommandResult { ..listed("a,1,1,0.10004,0.06505721,0.2140393,9,5"), stderr: left_out(12) }
  })
}

// Checks that `rest`, which has no line ending, changes nothing but adds a warning.
fn expect_left_out(whole_lines: [u8], rest: [u8], is_blank: Bool) {
  command = "report a.csv --rate 1 --min-pairs 1"
  write_file("a.csv", whole_lines)
  without = run_command(command)
  warning = if is_blank { "" } else { left_out(whole_lines.count(byte => byte == '\n') + 1) }
  write_file("a.csv", concat([whole_lines, rest]))
  expect run_command(command) == CommandResult { ..without, stderr: warning + without.stderr }
}

test "wherever a logger is stopped, the results are those of its whole rows" with scenarios {
  log = each(
    "time,x,y\n0,8.1e-04,-12\n1,7.9e-04,NaN\n\n2,8.4e-04,\n3,8.0e-04,35\n",
    "t,\"z (°/h)\"\r\n0,\"1.5\"\r\n1,25\r\n\r\n 2, 375\r\n",
    "x\n12\n345\n \n67\n8e-1\n",
  ).bytes
  with_tool(() => {
    var line_start = 0
    for stop, byte in log {
      rest = log[line_start..stop]
      expect_left_out(log[..line_start], rest, rest.all(b => b is ' ' | '\r'))
      if byte == '\n' { line_start = stop + 1 }
    }
  })
}

test "a last line without an ending is left out whatever it holds" (junk: List<u8>) with scenarios {
  rest = junk.filter(byte => byte != '\n')
  with_tool(() => expect_left_out(paused, rest, rest.all(byte => byte.is_space())))
}

test "damage before a cut last line is refused" with scenarios {
  (row, reason) = each(("1,x", "the z cell isn't a number"), ("1,\"2", "a quote"))
  with_tool(() => {
    write_file("a.csv", "time,z\n0,1\n{row}\n2,\"")
    result = run_command("points a.csv")
    expect result.exit_code == 1 and result.stdout == ""
    expect result.stderr.contains("a.csv: line 3: {reason}")
  })
}

test "a file that's cut after a line break inside a quoted cell is refused" with scenarios {
  rest = each("", "more", "more\"")
  with_tool(() => {
    write_file("a.csv", "time,z,note\n0,1,\n1,3,\n2,1,\"one line\n{rest}")
    result = run_command("points a.csv -c z --min-pairs 1")
    expect result.exit_code == 1 and result.stdout == ""
    expect result.stderr.contains("a.csv: line 4: a quote")
  })
}
