// Reads a recording from CSV, a line at a time: a header, and then a row for each sample.
import csv
import ./recording { Column, Invalid, Recording }
import ./skips
import ./time_names { names_a_time, time_unit_named_in }
import ./time_units { TimeUnit }
import ./timebases { Rate, Timebase, with_interval_and_gaps }

// Within this size, nothing that's worked out from a recording can overflow.
const largest = 1e100

// What the user said about the files. Whatever is left out is taken from the header.
pub data Layout {
  columns: List<Text> = [],
  time_column: Text? = none,
  time_unit: TimeUnit? = none,
  rate: Rate? = none,
  skips: List<skips.Range> = [],
}

// Which cells of a row to use.
data Plan { timebase: Timebase, reading_cells: List<Int> }

pub type Reader {
  layout: Layout,
  rows: csv.LineReader,
  plan: Plan? = none,        // It's none until the first row.
  leading_blanks: Size = 0,  // The blank lines between the header and that row.
  times: List<F64> = [],
  columns: List<Column> = [],
}

pub fn Reader.new(take layout: Layout) -> Reader {
  Reader { layout, rows: csv.named_line_reader(',') }
}

// Takes a line without its ending.
pub fn Reader.add_line(edit self, line: [u8]) {
  if line.trim().is_empty() and not @rows.is_mid_row() {
    _ = @rows.add_line("\n")
    if @plan is none and not @rows.names.is_empty() { @leading_blanks += 1 }

    // With no time stamps to say otherwise, a blank line may stand for a lost sample.
    if @plan?.timebase is some(:steady(_)) {
      for edit column in @columns { column.readings.push(F64.nan()) }
    }

    return
  }

  @accept(@rows.add_line(concat([line, "\n"])))
}

pub fn Reader.finish(take self) -> Recording {
  @accept(@rows.end())
  plan = @plan else fail Invalid { reason: "there are no rows of readings" }
  whole = with_interval_and_gaps(plan.timebase, @times, take @columns)
  skips.after_skips(whole, @layout.skips, plan.timebase, @times)
}

fn Reader.accept(edit self, outcome: csv.LineResult) {
  match outcome {
    :need_input => {}
    :invalid(kind) => fail Invalid { reason: "line {@rows.error_line()}: {kind.message()}" }
    :row => @add_row()
  }
}

fn Reader.add_row(edit self) {
  if @plan is none {
    names = @rows.names.map(name => Text(name.trim()))
    chosen = plan_for(names, @layout)

    // Samples that were lost at the start still take up time, which a range to skip has to count.
    lost = List.filled(if chosen.timebase is :steady(_) { @leading_blanks } else { 0 }, F64.nan())
    @columns = chosen.reading_cells.map(cell => Column { name: names[cell], readings: lost })
    @plan = chosen
  }

  plan = @plan else panic("the plan was just made")
  if plan.timebase is :stamps(cell, _, _) {
    time = number_in(@rows, cell)
    if @times.last() is some(previous) and time <= previous {
      fail Invalid { reason: "line {@rows.line}: the time isn't later than the row before" }
    }

    @times.push(time)
  }

  for i, cell in plan.reading_cells {
    reading = if is_missing(@rows.row[cell].trim()) { F64.nan() } else { number_in(@rows, cell) }
    @columns[i].readings.push(reading)
  }
}

fn is_missing(cell: Str) -> Bool {
  cell.is_empty() or cell.trim_prefix("-").equals_no_case_ascii("nan") or cell == "NA"
}

fn number_in(rows: csv.LineReader, cell: Int) -> F64 {
  number = rows.row[cell].trim().to_float()
  if number is some(value) and value.abs() <= largest { return value }
  fault = if number is none { "isn't a number" } else { "is too large" }
  fail Invalid { reason: "line {rows.line}: the {rows.names[cell].trim()} cell {fault}" }
}

fn plan_for(names: [Text], layout: Layout) -> Plan {
  if names.all(name => is_missing(name) or name.to_float() is not none) {
    fail Invalid { reason: "the first line has to name the columns" }
  }

  time_cell = if layout.time_column is some(name) {
    cell_named(names, name)
  } else {
    names.find_where(name => names_a_time(name))
  }

  timebase: Timebase = match (time_cell, layout.rate) {
    (some(cell), rate) => :stamps(cell, layout.time_unit else clear_time_unit(names[cell]), rate)
    (none, some(rate)) => :steady(rate)
    (none, none) => fail Invalid { reason: "there's no time column, so give --time or --rate" }
  }

  var reading_cells = List<Int>()
  for name in layout.columns { reading_cells.push_unique(cell_named(names, name)) }
  if layout.columns.is_empty() {
    reading_cells = List.filled_by(names.size, cell => Int(cell))
  }

  reading_cells.retain(cell => cell != time_cell)
  if reading_cells.is_empty() {
    fail Invalid { reason: "there's no comma-separated column of readings" }
  }

  Plan { timebase, reading_cells }
}

fn clear_time_unit(name: Str) -> TimeUnit {
  time_unit_named_in(name)
    else fail Invalid { reason: "the unit of {name} isn't clear, so give --time-unit" }
}

fn cell_named(names: [Text], wanted: Str) -> Int {
  names.find_where(name => name == wanted)
    else fail Invalid { reason: "there's no column {wanted}, only {names.join(", ")}" }
}
