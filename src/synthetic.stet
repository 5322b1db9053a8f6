// A made-up gyroscope with known noise, for trying the program and for testing it.
import math { pi }
import random

// In a data sheet's units: °/√h, °/h and °/h/√h.
pub data Noise { white: F64 = 0.0, bias: F64 = 0.0, walk: F64 = 0.0 }

// A random level that keeps a share of itself from one reading to the next.
data Wander { level: F64, kept: F64, kick: F64 }

pub type Gyro { rng: random.Rng, white_size: F64, wanders: List<Wander> }

// The ratio between the memories of neighboring wanders.
const spacing = 4.0

// Bias instability is 1/f noise, which is made here from equal wanders whose memories are evenly
// spread on a log scale, up to the length of the recording. A random walk never forgets.
pub fn Gyro.new(noise: Noise, interval: F64, rows: Int, seed: Int) -> Gyro {
  var rng = random.new(seed)
  var wanders: List<Wander> = [
    Wander { level: 0.0, kept: 1.0, kick: noise.walk / 60.0 * interval.sqrt() },
  ]

  size = noise.bias * (spacing.ln() / pi).sqrt()
  var memory = 0.5
  while size > 0.0 and memory < F64(rows) * spacing {
    kept = (-1.0 / memory).exp()
    wanders.push(Wander {
      level: size * rng.normal(),
      kept,
      kick: size * (1.0 - kept * kept).sqrt(),
    })

    memory *= spacing
  }

  Gyro { rng, white_size: noise.white * 60.0 / interval.sqrt(), wanders }
}

// The next reading, in degrees an hour.
pub fn Gyro.read(edit self) -> F64 {
  var reading = @white_size * @rng.normal()
  for edit wander in @wanders {
    wander.level = wander.level * wander.kept + wander.kick * @rng.normal()
    reading += wander.level
  }

  reading
}
