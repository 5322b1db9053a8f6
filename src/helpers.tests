import ./analysis { Sensor }
import ./recording { Column, Recording }
import ./synthetic { Gyro, Noise }

// Records a made-up gyroscope ten times a second, and analyzes that.
pub fn simulated(noise: Noise, rows: Size, seed: Int, rows_between_gaps: Int? = none) -> Sensor {
  var gyro = Gyro.new(noise, 0.1, rows, seed)
  column = Column { name: "z", readings: List.filled_by(rows, _ => gyro.read()) }
  follows_gap = List.filled_by(rows, row => rows_between_gaps is some(period) and row % period == 0)
  source = Recording { interval: 0.1, follows_gap, columns: [] }
  analysis.analyze("seed {seed}", source, column, :degrees_an_hour, 5)
}
