// Tells a file that holds one whole result, and nothing else, from any other.
//
// The formats are spelled out here, and not shared with the code that writes them, because a result
// from an earlier version has to be recognized too. So add to them, and take nothing away.
import csv

// How many of a file's first bytes `may_begin_with` is given, if the file has so many.
pub const start_size = 8192

// A quick test of a file's start, which spares reading all of a long recording. It never turns a
// result away, and `is_whole` decides about whatever it lets through.
pub fn may_begin_with(start: [u8]) -> Bool {
  (line, rest) = start.cut('\n')

  // A report begins with a sensor's name, which may be longer than `start_size`. All that's known
  // of a name is that it has no control characters.
  if rest is none { return line.all(byte => byte >= ' ') }

  line.starts_with("sensor,") or line.starts_with("<svg ") or line.contains(" Hz, ")
}

pub fn is_whole(contents: [u8]) -> Bool {
  text = contents.utf8() else return false
  is_plot(text) or after_report(text) == "" or is_points_list(text) or is_figures_list(text)
}

const number_bytes = ascii_set("0123456789.,e+-")

// What follows the pattern, if the text starts with it. In a pattern, `_` stands for a number, and
// a space for any number of spaces.
fn after(text: Str, pattern: Str) -> Str? {
  from text

  var at = 0
  for byte in pattern.bytes {
    if byte == ' ' {
      at = text.skip(at, " ")
    } else if byte == '_' and text.get(at) is some('0'..='9') {
      at = text.skip(at, number_bytes)
    } else if byte != '_' and text.get(at) == byte {
      at += 1
    } else {
      return none
    }
  }

  text[at..]
}

const plot_start = """
  <svg xmlns="http://www.w3.org/2000/svg" width="_" height="_" viewBox="_ _ _ _" font-family="Helvetica, Arial, sans-serif" font-size="_" fill="#222">
  <title>Sensor noise over time</title>
  """
const plot_end = "where another kind of noise overlaps its stretch.</text>\n</svg>\n"

fn is_plot(text: Str) -> Bool {
  rest = after(text, plot_start) else return false
  rest.ends_with(plot_end) and not rest.contains("<svg") and rest.count("</svg") == 1
}

fn after_report(text: Str) -> Str? {
  var rest = try after_section(text)
  while not rest.is_empty() { rest = try after_section(try after(rest, "\n")) }
  rest
}

fn after_section(text: Str) -> Str? {
  var rest = try after_heading(text)
  rest = after(rest, "It may be stuck or too coarse: _ readings are in streaks.\n") else rest
  rest = after(rest, "\nNo averaging time has enough pairs.\n") else try after_curve(rest)
  after_verdicts(rest) else rest
}

fn after_heading(text: Str) -> Str? {
  (name, some(_)) = text.cut('\n').0.cut_last(':') else return none
  if name.bytes.any(byte => byte < ' ') { return none }

  var rest = text[name.size..]
  rest = after(rest, ": _ readings") else try after(rest, ": 1 reading")
  rest = after(rest, " at _ Hz, _ gaps") else try after(rest, " at _ Hz, 1 gap")
  after(rest, ", _ skipped\n") else after(rest, "\n")
}

const noises = [("white noise", "°/√h"), ("bias instability", "°/h"), ("random walk", "°/h/√h")]

fn after_curve(text: Str) -> Str? {
  var rest = try after(text, "\n τ (s) deviation (°/h) 95% from to pairs disjoint\n")
  while after(rest, " _ _ _ _ _ _\n") is some(next) { rest = next }
  rest = try after(rest, "\n")
  for (title, unit) in noises {
    rest = after(rest, "{title} _ {unit} (scatter _ to _) from τ = _ to _ s\n")
      else after(rest, "{title} not seen (at most _ {unit})\n")
      else try after(rest, "{title} not seen\n")
  }

  if after(rest, "\nThe readings never change.\n") is some(end) { return end }
  rest = try after(rest, "\nAveraging helps up to about _ s, where the deviation is _ °/h.\n")
  after(rest, "Longer averages get worse.\n")
    else after(rest, "The curve doesn't turn up within this recording.\n")
}

const verdict_words = ["pass", "unsure", "fail"]

fn after_verdicts(text: Str) -> Str? {
  start = try after(text, "\n")
  var rest = start
  for (title, unit) in noises {
    word = verdict_words.first_where(each => rest.starts_with(each)) else break
    rest = after(rest, "{word}: {title}, limit _ {unit}\n") else rest
  }

  if rest.size < start.size { rest } else { none }
}

// How many rows are under the headings. It's none unless they all fit, with nothing between them.
fn count_rows(text: Str, headings: Str, fits: fn([Text], Int) -> Bool) -> Int? {
  body = try (try text.strip_prefix(headings)).strip_prefix("\n")
  if body.is_empty() { return 0 }

  var reader = csv.line_reader(','), count = 0
  reader.max_row_bytes = body.size
  for line in (try body.strip_suffix("\n")).split('\n') {
    match reader.add_line("{line}\n") {
      :row if reader.row.size == headings.count(",") + 1 and fits(reader.row, count) => count += 1
      :need_input if reader.is_mid_row() => {}
      else => return none
    }
  }

  if reader.is_mid_row() { none } else { count }
}

const points_headings =
  "sensor,tau_s,readings_per_average,deviation_deg_h,low_deg_h,high_deg_h,pairs,disjoint_pairs"

// A recording can be eight columns of numbers too, so the numbers have to make sense as a curve.
fn is_points_list(text: Str) -> Bool {
  var last_name = "", last_length = 0.0
  count_rows(text, points_headings, (cells, _) => {
    [_, length, deviation, low, high, pairs, disjoint] =
      cells[1..].filter_map(cell => cell.to_float()) else return false
    is_in_order = length == 1.0 or (cells[0] == last_name and length > last_length)
    (last_name, last_length) = (cells[0], length)

    // A run of n readings has n - 2 * length + 1 pairs, and n / (2 * length) disjoint ones, rounded
    // down. That's at most 2 * length pairs for each disjoint one, in any run and so in all of
    // them.
    is_in_order
      and (low < deviation < high or [low, deviation, high] == [0.0; 3])
      and 1.0 <= disjoint <= pairs <= 2.0 * length * disjoint
  }) is not none
}

const figures_headings = "sensor,noise,unit,value,low,high,from_s,to_s,at_most,limit,verdict"
const listed_noises = [("white", "deg/sqrt(h)"), ("bias", "deg/h"), ("walk", "deg/h/sqrt(h)")]

fn is_figures_list(text: Str) -> Bool {
  count_rows(text, figures_headings, (cells, index) => {
    (noise, unit) = listed_noises[index % 3]
    cells[1] == noise
      and cells[2] == unit
      and cells[3..10].all(cell => cell.is_empty() or cell.to_float() is not none)
      and (cells[10].is_empty() or verdict_words.has(cells[10]))
  }) is some(count)
    and count > 0
    and count % 3 == 0
}
