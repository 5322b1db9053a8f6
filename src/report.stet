// Writes the results as text.
import csv
import ./analysis { Sensor }
import ./numbers { significant }

pub fn points_csv(sensors: [Sensor]) -> Text {
  var out = csv.Writer.for_people(',', line_ending: :lf)
  out.write_row([
    "sensor", "tau_s", "readings_per_average", "deviation_deg_h", "low_deg_h", "high_deg_h",
    "pairs", "disjoint_pairs",
  ])
  for sensor in sensors {
    for point in sensor.points {
      out.write_row([
        sensor.name,
        significant(point.tau, 7),
        "{point.length}",
        significant(point.deviation, 7),
        significant(point.low, 7),
        significant(point.high, 7),
        "{point.pairs}",
        "{point.disjoint_pairs}",
      ])
    }
  }

  out.take_text()
}
