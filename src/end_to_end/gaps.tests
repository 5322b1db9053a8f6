// Which time steps are gaps, and which stamps get a recording refused.
import server/scenarios { read_file, run_command, write_file }
import /src/main { cells, csv_file, in_degrees_an_hour, listed, refused, with_tool }

test "points are measured on each side of a gap, and not across it" with scenarios {
  with_tool(() => {
    arguments = "a.csv {in_degrees_an_hour}"
    expect cells(arguments, "tau_s") == ["1", "2"]
    expect cells(arguments, "deviation_deg_h") == ["1.414214", "0"]
    expect cells(arguments, "pairs") == ["7", "3"]
    expect cells(arguments, "disjoint_pairs") == ["4", "2"]
  })
}

test "one step that's 41% off is a gap, and one that's 39% off isn't" with scenarios {
  (off, pairs) = each((39, "199"), (-39, "199"), (41, "198"), (-41, "198"))
  with_tool(() => {
    times = List.filled_by(200, row => 100 * row + if row >= 50 { off } else { 0 })
    write_file("late.csv", "time_ms,z\n" + times.map(time => "{time},1\n").join(""))
    expect cells("late.csv", "pairs")[0] == pairs
  })
}

test "steps of 7 and 3 ms at 200 Hz are no gaps, in milliseconds, seconds or Unix time"
    with scenarios {
  readings = [
    -3, 5, -2, -3, -9, -2, 11, 4, 10, 2, 4, 2, -17, 9, 5, 5, -17, -17, -9, -5, 3, 0, 5, -6,
  ]
  with_tool(() => {
    for file in ["ms", "sec", "unix", "late"] {
      var text = if file == "ms" { "time_ms,z\n" } else { "time,z\n" }
      for row, reading in readings {
        stamp = 200 + 5 * row + if row % 4 == 2 { 2 } else { 0 }
        text.add(match file {
          "ms" => "{stamp}"
          "sec" => "0.{stamp}"
          "unix" => "1800000000.{stamp}"
          else => "1800000000.{stamp}{if row == 10 { 1 } else { 0 }}"
        })

        text.add(",{reading}\n")
      }

      write_file("{file}.csv", text)
    }

    expect run_command("points ms.csv sec.csv unix.csv late.csv --rate 200 --unit deg/h")
      == listed("""
        ms,0.005,1,7.164223,5.321591,10.96238,23,12
        ms,0.01,2,6.681976,4.686284,11.62003,21,6
        sec,0.005,1,7.164223,5.321591,10.96238,23,12
        sec,0.01,2,6.681976,4.686284,11.62003,21,6
        unix,0.005,1,7.164223,5.321591,10.96238,23,12
        unix,0.01,2,6.681976,4.686284,11.62003,21,6
        late,0.005,1,7.484905,5.513147,11.65451,21,11
        late,0.01,2,7.052325,4.845949,12.90836,17,5
        """)

    write_file("a.csv", csv_file("time,z", "0.100,1 0.105,2 0.112,1 0.115,2 0.120,1"))
    expect run_command("report a.csv --rate 200").stdout.lines()[0]
      == "a: 5 readings at 200 Hz, 0 gaps"
  })
}

test "whole milliseconds at 400 Hz give that rate and show one lost row, in either unit"
    with scenarios {
  rows = """
    0,0 2,5 5,-5 7,4 10,9 12,4 15,16 17,-9 20,1 22,-7 25,-8 27,-2 30,2 35,304 37,305 40,322 42,309
    45,284 47,302 50,294 52,295 55,313 57,298 60,280 62,303 65,297
    """
  in_seconds =
    rows.words().map(row => "7.{row.cut(',').0.pad_start(3, '0')},{row.cut(',').1 else ""}")
  with_tool(() => {
    write_file("ms.csv", csv_file("time_ms,z", rows))
    write_file("sec.csv", csv_file("time,z", in_seconds.join(" ")))
    expect run_command("points ms.csv sec.csv --unit deg/h") == listed("""
      ms,0.0025,1,9.301658,6.962859,14.01241,24,12
      ms,0.005,2,7.162402,5.028471,12.42403,20,6
      sec,0.0025,1,9.301658,6.962859,14.01241,24,12
      sec,0.005,2,7.162402,5.028471,12.42403,20,6
      """)
  })
}

test "time stamps that show 11 gaps in 35 steps are refused, and 10 in 32 aren't" with scenarios {
  rows = """
    0,-2 1,0 2,-6 4,3 5,6 6,-5 8,-7 9,-7 10,-9 12,3 13,8 14,0 16,-8 17,-2 18,7 20,8 21,2 22,-1
    24,-4 25,-6 26,-1 28,-3 29,-9 30,-1 32,-1 33,-3 34,-4 36,0 37,0 38,2 40,-7 41,1 42,3
    """
  with_tool(() => {
    write_file("a.csv", csv_file("time,x", rows))
    expect run_command("points a.csv") == listed("a,1,1,13632.98,10323.92,20074.94,22,11")

    write_file("a.csv", csv_file("time,x", "{rows} 44,7 45,-2 46,-4"))
    for command in [
      "points a.csv",
      "report b.csv a.csv -o out",
      "plot a.csv -o out",
      "figures a.csv",
    ] {
      expect run_command(command) == refused(
        "a.csv: the time stamps show 11 gaps in 35 steps, too many to trust them, so give --rate"
      )
      expect read_file("out") is none
    }
  })
}

test "with --rate, a log that lost most of its rows is averaged only where it lost none"
    with scenarios {
  rows = """
    0,-2 10,6 30,-1 60,-7 70,8 90,0 110,-9 120,0 150,9 170,0 180,7 200,-3 220,4 250,4 260,0 280,4
    290,5 310,-4 340,-2 360,0
    """
  with_tool(() => {
    write_file("a.csv", csv_file("time_ms,x", rows))
    expect run_command("points a.csv --rate 100")
      == listed("a,0.01,1,21699.77,13983.19,47784.33,6,6")
  })
}
