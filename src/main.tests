// Runs the real main on a simulated machine, for the tests in end_to_end/. Those have a file for
// each subject, and this one has what they share.
import server/scenarios { CommandResult, read_file, run_command, write_file }
import ./listing { rows_of }
import ./samples

// Its readings alternate, and jump by 100 during a pause.
pub const paused = "time,z\n0,1\n1,3\n2,1\n3,3\n60,101\n61,103\n62,101\n63,103\n64,101\n"
pub const two_axes = "time,x,y\n0,0,0\n1,1,2\n"
pub const damaged = "time,z\n0,1\n1,x\n"
pub const in_degrees_an_hour = "--unit deg/h --min-pairs 1"

// Times and readings for `csv_file`, which are just enough for one point.
pub const twelve_rows = "0,-12 1,-11 2,7 3,-23 4,-1 5,-23 6,11 7,2 8,14 9,-5 10,4 11,-3"

// The commands that read recordings. All but the last take limits.
pub const result_commands = ["figures", "report", "plot", "points"]
pub const judging_commands = result_commands[..3]

// The machine starts with three recordings: a.csv, b.csv and bad.csv.
pub fn with_tool(scene: fn()) {
  scenarios.run(
    main,
    autostart: false,
    files: [("a.csv", paused), ("b.csv", two_axes), ("bad.csv", damaged)],
    scene,
  )
}

// One column of what `points` prints, without its heading.
pub fn cells(arguments: Str, heading: Str) -> List<Text> {
  rows_of(run_command("points {arguments}").stdout).map(row => row.get(heading))
}

pub fn refused(message: Str) -> CommandResult {
  CommandResult { exit_code: 1, stderr: "allan: {message}\n" }
}

// Exactly what `points` prints for these rows.
pub fn listed(rows: Str) -> CommandResult {
  headings =
    "sensor,tau_s,readings_per_average,deviation_deg_h,low_deg_h,high_deg_h,pairs,disjoint_pairs"
  CommandResult { stdout: "{headings}\n{rows}\n" }
}

// A header and then rows, which are written here with spaces between them.
pub fn csv_file(header: Str, rows: Str) -> Text { "{header}\n{rows.words().list().join("\n")}\n" }

// Four files, a.csv to d.csv, whose sensors have figures, ceilings or neither.
pub fn with_lot(scene: fn()) {
  odd_rows = List.filled_by(24, row => {
    short = if row < 4 { "{[1, 4, 2, 6][row]}" } else { "" }
    "{row},7,{short},{row % 2 * 8}"
  })

  with_tool(() => {
    write_file("a.csv", csv_file("time,z (deg/h)", samples.white_with_gap))
    write_file("b.csv", csv_file("x,y", samples.white_and_walk))
    write_file("c.csv", csv_file("time,stuck,short,toggle", odd_rows.join(" ")))
    write_file("d.csv", csv_file("x", samples.filtered))
    scene()
  })
}

// Exactly what `figures` prints for these rows.
pub fn figures_list(rows: Str) -> Text {
  "sensor,noise,unit,value,low,high,from_s,to_s,at_most,limit,verdict\n{rows}\n"
}

pub fn expect_bad_option(command: Str, option: Str) {
  result = run_command("{command} -o out")
  expect (command, result.exit_code) == (command, 2)
  expect result.stdout == "" and result.stderr.contains(option) and read_file("out") is none
}

// A number from 0.001 to 1000, in tenths of a decade.
pub type Level = Int where -30 <= it <= 30

// A file with a row each second. Each column is its name and its readings.
pub fn columns_file(columns: [(Text, List<Text>)]) -> Text {
  rows = List.filled_by(
    columns[0].1.size,
    row => "{row},{columns.map(column => column.1[row]).join(",")}",
  )
  "time,{columns.map(column => column.0).join(",")}\n{rows.join("\n")}\n"
}

pub fn readings_in(sample: Str) -> List<Text> { sample.words().map(word => Text(word)) }
