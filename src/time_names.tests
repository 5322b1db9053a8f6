import ./helpers { quoted }
import ./parsing { Layout, parse, refusal, shown }
import ./timebases { Rate }

// Every space, punctuation mark and symbol that Unicode has, and the spaces that have no width.
fn separators() -> List<Char> {
  List
      .filled_by(0x20000, code => Char.of(u32(code)))
      .filter_map(character => character)
      .filter(character => unicode.category(character).label[0] is 'Z' | 'P' | 'S')
    + ['\t', '\u{200b}', '\u{2060}', '\u{feff}']
}

test "the time column is found by its name" {
  name = each("t", "t_rel", "Timestamp", "elapsed seconds")
  expect shown(parse("temp,{name}\n7,0\n5,1")) == ["temp [7, 5]"]
}

test "a small t is the time, and shows its gaps, whatever sets its unit off" {
  (open, close) =
    each((" ", ""), ("_", ""), ("(", ")"), ("[", "]"), (" (", ")"), (" [", "]"), (" / ", ""))
  (unit, seconds) = each(("s", 1.0), ("ms", 1e-3), ("µs", 1e-6), ("elapsed", 1.0))
  rate: Rate? = each(none, Rate.of(1.0 / seconds))
  recording = parse("x,t{open}{unit}{close}\n7,0\n5,1\n6,2\n9,60", Layout { rate })
  expect (recording.interval / seconds).is_near(1.0, 1e-12)
  expect recording.follows_gap == [false, false, false, true]
  expect shown(recording) == ["x [7, 5, 6, 9]"]
}

test "a small t with only a unit of time is the time, if what parts them isn't ASCII" {
  for mark in separators().filter(character => Int(character) > 127) {
    recording = parse("t{mark}°C,t{mark}ms{mark}\n7,0\n5,1\n6,60", Layout { rate: 1000.0 })
    expect recording.follows_gap == [false, false, true]
    expect shown(recording) == ["t{mark}°C [7, 5, 6]"]
  }
}

test "a temperature or a tilt isn't the time" {
  name = each("T", "T (°C)", "T[K]", "T_die", "temp (C)", "t1 (C)", "tilt (deg)", "out (V)")
  expect shown(parse("{name},t (s)\n7,0\n5,1")) == ["{name} [7, 5]"]
}

test "the time's unit comes from the user, or else from its name" {
  expect parse("time_ms,x\n0,1\n500,1").interval == 0.5
  expect parse("#timestamp [ns],x\n0,1\n1000000000,1").interval == 1.0
  expect parse("t,x\n0,1\n250,1", Layout { time_unit: :ms }).interval == 0.25
}

test "a unit in the time's name isn't mistaken for seconds" {
  (name, seconds) = each(
    ("s1_time_ms", 1e-3),
    ("TimeUS", 1e-6),
    ("Time (µs)", 1e-6),
    ("time (milliseconds)", 1e-3),
    ("Time (min)", 60.0),
  )
  expect parse("{name},x\n0,1\n1,1").interval == seconds
}

test "a time's unit is understood however it's spelled, and wherever it is in the name" {
  (spellings, seconds) = each(
    ("s sec secs second seconds", 1.0),
    ("ms mS msec mSecs millis millisec milliseconds milli_seconds", 1e-3),
    ("us uS \u{b5}s \u{3bc}s usec \u{b5}sec micros microSeconds micro-second", 1e-6),
    ("ns nsec nsecs nanos nanosec nanoseconds", 1e-9),
    ("min mins minute minutes", 60.0),
    ("h hr hrs hour hours", 3600.0),
  )
  for unit in spellings.words() {
    var names: List<Text> = [
      "t_{unit}",
      "Time ({unit})",
      "time/{unit}",
      "{unit}_time",
      "timestamp{unit}",
      "TIME{unit.upper_ascii()}",
      "time_{unit.lower_ascii()}SinceBoot",
    ]
    if seconds <= 1.0 { names.append(["s1_time_{unit}", "sensor's time [{unit}]"]) }
    for name in names {
      expect (name, parse("{name},x\n0,1\n1,1").interval) == (name, seconds)
      expect parse("{name},x\n0,1\n1,1", Layout { time_unit: :ms }).interval == 1e-3
    }
  }
}

test "any space or punctuation sets a time's unit apart" {
  (unit, seconds) = each(("ms", 1e-3), ("µs", 1e-6), ("Min", 60.0))
  for mark in separators() {
    for name in ["Time{mark}{unit}{mark}", "{unit}{mark}time", "時間{mark}{unit} time"] {
      expect (name, parse("{quoted(name)},x\n0,1\n1,1").interval) == (name, seconds)
    }

    expect shown(parse("x,{quoted("elapsed{mark}seconds")}\n7,0\n5,1")) == ["x [7, 5]"]
  }
}

test "a letter of any alphabet, or an accent, makes a time's unit part of another word" {
  name = each("time éms", "time hôte", "time hμ", "time min\u{303}o", "time e\u{301}h")
  expect parse("{name},x\n0,1\n1,1").interval == 1.0
}

test "a time column's name without a unit means seconds" {
  name = each("time", "timestamps", "bus_time", "timeStatus", "MEMS time", "admin_time", "time_n")
  expect parse("{name},x\n0,1\n1,1").interval == 1.0
}

test "a time column's name with two units isn't guessed at" {
  name = each("h1_time_ms", "s1_time_min", "time_min (s)", "US time [ms]", "time（h）（ms）")
  expect refusal("{name},x\n0,1\n1,1") == "the unit of {name} isn't clear, so give --time-unit"
  expect parse("{name},x\n0,1\n1,1", Layout { time_unit: :ms }).interval == 1e-3
}
