import ./allan
import ./analysis { Point, Sensor }
import ./recording { Column, Recording }
import ./synthetic { Gyro, Noise }

// Records a made-up gyroscope ten times a second, and analyzes that.
pub fn simulated(noise: Noise, rows: Size, seed: Int, rows_between_gaps: Int? = none) -> Sensor {
  var gyro = Gyro.new(noise, 0.1, rows, seed)
  analyzed("seed {seed}", List.filled_by(rows, _ => gyro.read()), 0.1, rows_between_gaps)
}

// The same behind a low-pass filter, each of whose stages remembers about `memory` readings.
pub fn filtered(
  noise: Noise,
  rows: Size,
  stages: Size,
  memory: F64,
  interval: F64 = 0.1,
) -> Sensor {
  var gyro = Gyro.new(noise, interval, rows, 1)
  var readings = List.filled_by(rows, _ => gyro.read())
  for _ in 0..stages {
    var level = 0.0
    for edit reading in readings {
      level += (reading - level) / memory
      reading = level
    }
  }

  analyzed("filtered", readings, interval, none)
}

fn analyzed(name: Str, take readings: List<F64>, interval: F64, rows_between_gaps: Int?) -> Sensor {
  follows_gap =
    List.filled_by(readings.size, row => rows_between_gaps is some(period) and row % period == 0)
  source = Recording { interval, follows_gap, columns: [] }
  analysis.analyze(name, source, Column { name: "z", readings }, :degrees_an_hour, 5)
}

// A curve without scatter, from 0.1 to 10,000 seconds.
pub fn ideal(deviation_at: fn(F64) -> F64) -> List<Point> {
  allan.lengths_for(200_000).map(length => {
    tau = F64(length) / 10.0
    deviation = deviation_at(tau)
    Point {
      tau,
      length,
      deviation,
      low: deviation,
      high: deviation,
      degrees_of_freedom: 1e6 / tau,
      pairs: 9,
      disjoint_pairs: 9,
    }
  })
}

// A sensor whose curve is straight pieces with cliffs between them, so that it's plain where each
// stretch starts and ends. Its figures are 0.5 °/√h, 5 °/h and 300 °/h/√h.
pub fn stepped() -> Sensor {
  points = ideal(tau => {
    hours = tau / 3600.0
    if 0.4 <= tau <= 5.0 { return 0.5 / hours.sqrt() }
    if 6.4 <= tau <= 100.0 { return 0.664 * 5.0 }
    if 125.0 <= tau <= 2000.0 { return 300.0 * (hours / 3.0).sqrt() }
    900.0
  })
    .map(point => Point {
      ..point,
      low: point.deviation * 0.8,
      high: point.deviation * 1.25,
      pairs: 200_001 - 2 * point.length,
      disjoint_pairs: 100_000 / point.length,
    })

  Sensor { name: "stepped", interval: 0.1, readings: 200_000, gaps: 0, points }
}

// A CSV cell that holds this text, whatever is in it.
pub fn quoted(name: Str) -> Text { "\"{name.replace("\"", "\"\"")}\"" }
