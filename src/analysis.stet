// Turns one column of a recording into everything that's reported about that sensor.
import cli
import math { pi }
import unicode
import ./allan
import ./confidence
import ./noise
import ./pair_rules { deviation_of, disjoint_pairs_in, pairs_in }
import ./recording { Column, Recording }
import ./runs { Run }
import ./streaks

// What a recording's readings are measured in. Results are always in degrees an hour.
pub table RateUnit | degrees_per_hour: F64 {
  degrees_a_second | 3600.0
  radians_a_second | 3600.0 * 180.0 / pi
  degrees_an_hour  | 1.0
}

pub RateUnit is cli.Cli {
  degrees_a_second as "deg/s", radians_a_second as "rad/s", degrees_an_hour as "deg/h"
}

// As in `gz (rad/s)` or `z [°/h]`. A letter of any alphabet makes `rad` part of another word, as in
// `grad` or `µrad`.
pub fn rate_unit_named_in(column: Str) -> RateUnit {
  name = column.lower_ascii()
  characters = name.char_list()
  if characters.split_where(c => not unicode.is_letter(c)).any(word => word == ['r', 'a', 'd']) {
    return :radians_a_second
  }

  if name.contains("deg/h") or name.contains("°/h") { :degrees_an_hour } else { :degrees_a_second }
}

pub data Point {
  tau: F64,  // The averaging time, in seconds.
  length: allan.Length,
  deviation: F64,
  low: F64,  // The ends of the deviation's 95% interval.
  high: F64,
  degrees_of_freedom: F64,
  pairs: Int,
  disjoint_pairs: Int,
}

pub data Sensor {
  name: Text,
  interval: F64,
  readings: Int,
  gaps: Int,
  skipped: Int? = none,  // It's none if the user gave no range to skip.
  in_streaks: Int = 0,   // How many of the readings are in streaks.
  points: List<Point>,
}

pub fn analyze(
  take name: Text,
  source: Recording,
  column: Column,
  unit: RateUnit,
  min_pairs: allan.MinPairs,
) -> Sensor {
  spec readings = column.readings
  spec follows_gap = source.follows_gap

  // Each point counts every pair that spans no gap, and no other.
  claim every point in result.points {
    point.pairs == pairs_in(readings, follows_gap, point.length, readings.size)
      and point.disjoint_pairs
        == disjoint_pairs_in(readings, follows_gap, point.length, readings.size)
  }

  // Its deviation is made of just those pairs.
  claim every point in result.points {
    identical(
      point.deviation,
      deviation_of(readings, follows_gap, point.length) * unit.degrees_per_hour,
    ) and identical(point.tau, F64(point.length) * source.interval)
  }

  // A length with too few pairs is left off, and no other is.
  claim every point in result.points { point.pairs >= point.disjoint_pairs >= min_pairs }
  claim result.points.map(point => point.length) == allan.lengths_for(readings.size)
    .filter(length => disjoint_pairs_in(readings, follows_gap, length, readings.size) >= min_pairs)

  claim result.readings == readings.count(reading => not reading.is_nan())

  all_runs = runs.find(column.readings, source.follows_gap)
  lengths = allan.lengths_for(column.readings.size)
  points = allan.curve(column.readings, source.follows_gap, lengths, min_pairs)
    .map(point => with_units_and_band(point, all_runs, source.interval, unit))

  Sensor {
    name,
    interval: source.interval,
    readings: all_runs.sum(run => run.size()),
    gaps: max(all_runs.size - 1, 0),
    skipped: column.skipped,
    in_streaks: streaks.count(column.readings),
    points,
  }
}

fn with_units_and_band(
  point: allan.Point,
  all_runs: [Run],
  interval: F64,
  unit: RateUnit,
) -> Point {
  claim result.length == point.length
    and result.pairs == point.pairs
    and result.disjoint_pairs == point.disjoint_pairs
  claim identical(result.deviation, point.deviation * unit.degrees_per_hour)
    and identical(result.tau, F64(point.length) * interval)

  deviation = point.deviation * unit.degrees_per_hour
  degrees_of_freedom = confidence.degrees_of_freedom(all_runs, point.length)
  band = confidence.band(degrees_of_freedom)
  Point {
    tau: F64(point.length) * interval,
    length: point.length,
    deviation,
    low: deviation * band.low,
    high: deviation * band.high,
    degrees_of_freedom,
    pairs: point.pairs,
    disjoint_pairs: point.disjoint_pairs,
  }
}

// Whether the readings never change between gaps. Such a sensor is dead, and fails every limit.
pub fn Sensor.never_changes(self) -> Bool { @points.first()?.deviation == 0.0 }

// Whether more than 1 in 100 of the readings are in streaks. Those make the curve too low, so they
// hold back a pass, but they fail no sensor.
pub fn Sensor.has_too_many_streaks(self) -> Bool { 100 * @in_streaks > @readings }

// The point that's surest to be low. The lowest one is often just a dip in the scatter of the tail.
//
// A sensor's filter makes its curve start low, which says nothing for short averages. So nothing
// before the white noise counts, and if the curve ever falls, only a point that it has fallen to.
// With no white noise, points before 1 s count here, though drift isn't sought among them.
pub fn Sensor.best_point(self) -> Point? {
  points = @points[(noise.find_settling(@points).white?.first else 0)..]
  fallen_to =
    points.filter(point => points.any(other => other.tau < point.tau and other.low > point.high))
  fallen_to.min_by(point => point.high) else points.min_by(point => point.high)
}

// Whether some longer average is worse than `best` by more than the bands can explain.
pub fn Sensor.rises_after(self, best: Point) -> Bool {
  @points.any(point => point.tau > best.tau and point.low > best.high)
}
