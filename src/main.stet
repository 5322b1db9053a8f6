// The command line, and the reading of the files that it names.
import cli
import io
import streams
import system
import ./allan
import ./analysis { RateUnit, Sensor }
import ./chart
import ./numbers
import ./output
import ./parsing
import ./recording { Recording }
import ./report
import ./skips
import ./synthetic
import ./time_units { TimeUnit }
import ./timebases { Rate }
import ./verdicts { Limits }

// Whatever command is added, it can only change a file by the one call that spares recordings.
claim never uses files except [files.read, output.save]

// Shows how long averaging helps a motionless gyroscope, and what kinds of noise it has.
type Command =
  | plot(files: Files, Options, Limits)     // draw the sensors' curves and noise figures as SVG
  | report(files: Files, Options, Limits)   // print each sensor's points and noise figures
  | points(files: Files, Options)           // list the points of each curve as CSV
  | figures(files: Files, Options, Limits)  // list the noise figures and verdicts as CSV
  | simulate(Simulation)                    // make up a recording with known noise, in deg/s

type Files = List<cli.File> where it.size > 0

data Options {
  out: cli.File?,  // save to this file instead of printing
  columns: List<Text>,  // a column of readings to use; without it, all are used
  unit: RateUnit?,  // the unit of all readings; without it, what a column's name says, or deg/s
  time: Text?,  // the column of time stamps, if its name doesn't say so
  time_unit: TimeUnit?,  // what the time stamps count, if not seconds
  rate: Rate?,  // samples a second; any time stamps still show the gaps
  skips: List<skips.Range>,  // leave out these seconds from each file's start, as in 60:90 or :1800
  min_pairs: allan.MinPairs = 5,  // leave off points with fewer pairs that share no reading
}

type Amount = F64 where 0.0 <= it <= 1e100, "has to be a number that isn't negative"

data Simulation {
  out: cli.File?,        // save to this file instead of printing
  hours: Amount = 4.0,   // how long to record
  rate: Rate = 50.0,     // samples a second
  white: Amount = 0.05,  // white noise, in °/√h
  bias: Amount = 5.0,    // bias instability, in °/h
  walk: Amount = 20.0,   // random walk, in °/h/√h
  seed: Int = 1,         // the same seed makes the same recording
}

Command is cli.Cli
Simulation is cli.Cli { out as "-o --out FILE", rate as "--rate HZ" }

Options is cli.Cli {
  out as "-o --out FILE",
  columns as "-c --column NAME",
  unit as "--unit",
  time as "--time NAME",
  time_unit as "--time-unit",
  rate as "--rate HZ",
  skips as "--skip FROM:TO"
}

data Refusal { message: Text }

const byte_order_mark = "\u{feff}"

// A logger that's stopped can leave `8.3` of `8.3e-04`, and only the missing line ending shows it.
fn each_whole_line(file: cli.File, handle: fn([u8]) fails recording.Invalid) {
  var input = io.reader(file.path()), lines = streams.LineReader.new(system.no_limit)
  while lines.next(() => input.next()) catch streams.LineTooLong(_) { panic("there's no limit") } {
    var line = lines.line()
    if lines.number == 1 { line = line.strip_prefix(byte_order_mark) else line }
    if lines.line_with_ending().ends_with("\n") {
      handle(line)
    } else if not line.trim().is_empty() {
      name = system.unquoted_line(file.text())
      Log.line("allan: {name}: line {lines.number} has no line ending, so it was left out")
    }
  }
}

fn read_recording(file: cli.File, options: Options) -> Recording {
  var reader = parsing.Reader.new(parsing.Layout {
    columns: options.columns,
    time_column: options.time,
    time_unit: options.time_unit,
    rate: options.rate,
    skips: options.skips,
  })

  {
    each_whole_line(file, line => reader.add_line(line))
    reader.finish()
  } catch recording.Invalid(e) {
    fail Refusal { message: "{file.text()}: {e.reason}" }
  }
}

// A sensor is named by whichever of its file and its column tell it from the others.
fn sensor_name(file: Str, column: Str, has_other_files: Bool, has_other_columns: Bool) -> Text {
  stem = file.trim_suffix(".csv")
  if not has_other_columns { stem } else if has_other_files { "{stem} {column}" } else { column }
}

fn read_sensors(files: [cli.File], options: Options) -> List<Sensor> {
  var sensors = List<Sensor>()
  for file in files {
    if options.out is some(out) and io.is_same_file(out.path(), file.path()) {
      fail Refusal { message: "{out.text()} is a recording, so it won't be overwritten" }
    }

    source = read_recording(file, options)
    for column in source.columns {
      name = sensor_name(file.text(), column.name, files.size > 1, source.columns.size > 1)
      unit = options.unit else analysis.rate_unit_named_in(column.name)
      sensors.push(analysis.analyze(name, source, column, unit, options.min_pairs))
    }
  }

  sensors
}

fn write(text: Str, options: Options) { output.save(options.out?.path(), add => add(text)) }

// The verdicts only set the exit code once the whole output is written.
fn write_judged<E>(
  files: [cli.File],
  options: Options,
  limits: Limits,
  render: fn([Sensor], Limits) -> Text fails E,
) -> u8 {
  sensors = read_sensors(files, options)
  write(render(sensors, limits), options)
  verdicts.exit_code(sensors, limits)
}

// The list has no room for a warning, so that goes to standard error.
fn figures_with_warnings(sensors: [Sensor], limits: Limits) -> Text {
  for sensor in sensors {
    warning = report.streak_warning(sensor, sensor.name) else continue
    Log.line("allan: {system.unquoted_line(warning)}")
  }

  report.figures_csv(sensors, limits)
}

fn write_simulation(settings: Simulation) {
  rows = (settings.hours * 3600.0 * settings.rate).round().to_int()
    else fail Refusal { message: "that's too many readings to count" }
  noise = synthetic.Noise { white: settings.white, bias: settings.bias, walk: settings.walk }
  var gyro = synthetic.Gyro.new(noise, 1.0 / settings.rate, rows, settings.seed)
  output.save(settings.out?.path(), add => {
    add("time,rate\n")
    for row in 0..rows {
      add("{F64(row) / settings.rate},{numbers.compact(gyro.read() / 3600.0)}\n")
    }
  })
}

// Returns the exit code.
fn run(command: Command) -> u8 {
  match command {
    :plot(files, options, limits) => return write_judged(files, options, limits, chart.svg)
    :report(files, options, limits) => return write_judged(files, options, limits, report.text)
    :points(files, options) => write(report.points_csv(read_sensors(files, options)), options)
    :figures(files, options, limits) =>
      return write_judged(files, options, limits, figures_with_warnings)
    :simulate(settings) => write_simulation(settings)
  }

  0
}

fn main() -> u8 {
  command = cli.read<Command>("allan") catch e { return cli.report(e) }
  run(command) catch e {
    match e {
      Refusal(refusal) => io.report(1, "allan: {system.unquoted_line(refusal.message)}")
      chart.NothingToPlot(_) =>
        io.report(1, "allan: no point has enough pairs and a deviation above zero")
      output.Occupied(file) => io.report(
        1,
        "allan: {system.unquoted_line(file.name)} may be a recording, so it won't be overwritten",
      )
      io.Error(reason) => io.report(1, "allan: {reason}")
    }
  }
}
