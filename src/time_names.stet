// Tells from a column's name whether it holds the time, and in what unit.
import unicode
import ./time_units { TimeUnit }

pub fn names_a_time(name: Str) -> Bool {
  name.lower_ascii().contains("time") or words_of(name).has("seconds") or uses_t_for_time(name)
}

// Only a small `t` counts, since a capital one is a temperature.
fn uses_t_for_time(name: Str) -> Bool {
  rest = name.strip_prefix("t") else return false
  mark = rest.chars.first() else return true
  if mark is '_' | ' ' | '(' | '[' { return true }

  // Outside ASCII, such as in full-width brackets, the marks are too many to list. So any will do,
  // but only with a unit of time: `t（ms）` is the time, and `t（°C）` is a sensor.
  is_ascii = mark.utf8_size() == 1
  not is_ascii and words_of(name) is ["t", unit] and unit_spelled(unit) is not none
}

// As in `time_ms`, `TimeUS` or `timestamp [nanoseconds]`. A name with no unit means seconds. It's
// none if the name has several.
pub fn time_unit_named_in(name: Str) -> TimeUnit? {
  bare = name.lower_ascii().replace("timestamp", " ").replace("time", " ")
  var units = List<TimeUnit>()
  for word in words_of(bare) + words_of(spaced_at_capitals(name)) {
    if unit_spelled(word) is some(unit) { units.push_unique(unit) }
  }

  // Seconds may be part of a smaller unit's name, as in `milli_seconds` or `mS`.
  if units.any(unit => unit is :ms | :us | :ns) { units.retain(unit => unit is not :s) }
  if units.size > 1 { return none }
  units.first() else TimeUnit.s
}

fn unit_spelled(word: Str) -> TimeUnit? {
  var short = Text(word)
  for long in ["seconds", "second", "secs", "sec"] { short = short.replace(long, "s") }

  match short {
    "s" => :s
    "ms" | "milli" | "millis" => :ms
    "us" | "\u{b5}s" | "\u{3bc}s" | "micro" | "micros" => :us  // The micro sign, and a Greek mu.
    "ns" | "nano" | "nanos" => :ns
    "min" | "mins" | "minute" | "minutes" => :min
    "h" | "hr" | "hrs" | "hour" | "hours" => :h
    else => none
  }
}

fn words_of(name: Str) -> List<Text> {
  unicode
    .split_where(name.lower_ascii(), character => not is_in_word(character))
    .filter(word => not word.is_empty())
    .map(word => Text(word))
}

// An accent may be a character of its own, after its letter.
fn is_in_word(character: Char) -> Bool {
  unicode.is_letter(character) or unicode.category(character) is :nonspacing_mark
}

fn spaced_at_capitals(name: Str) -> Text {
  var spaced = "", previous: Char = ' '
  for character in name.chars {
    if previous is 'a'..='z' and character is 'A'..='Z' { spaced.push(' ') }
    spaced.push_char(character)
    previous = character
  }

  spaced
}
