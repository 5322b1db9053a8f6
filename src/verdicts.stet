// Judges a sensor against the limits on a data sheet.
import cli
import ./analysis { Sensor }
import ./noise { Kind }

pub type Limit = F64 where 0.0 < it <= F64.max_value(), "has to be a finite number above zero"

pub data Limits {
  max_white: Limit? = none,  // the most white noise that passes, in °/√h
  max_bias: Limit? = none,   // the most bias instability that passes, in °/h
  max_walk: Limit? = none,   // the most random walk that passes, in °/h/√h
}

pub Limits is cli.Cli

pub fn Limits.on(self, kind: Kind) -> Limit? {
  match kind {
    :white => @max_white
    :bias => @max_bias
    :walk => @max_walk
  }
}

// From the best to the worst.
pub table Verdict | word: Str | exit_code: u8 {
  passed          | "pass"    | 0
  unsure          | "unsure"  | 4
  failed          | "fail"    | 3
}

pub fn judge(sensor: Sensor, kind: Kind, limit: Limit) -> Verdict {
  if sensor.is_stuck() { return :failed }
  match noise.evidence(sensor.points, kind) {
    :figure(figure) if figure.low > limit => :failed
    :figure(figure) if figure.high <= limit => :passed
    :ceiling(ceiling) if ceiling <= limit => :passed
    else => :unsure
  }
}

// That of the worst verdict, or 0 if there are no limits.
pub fn exit_code(sensors: [Sensor], limits: Limits) -> u8 {
  var worst = Verdict.passed
  for sensor in sensors {
    for kind in Kind.all {
      limit = limits.on(kind) else continue
      verdict = judge(sensor, kind, limit)
      if Int(verdict) > Int(worst) { worst = verdict }
    }
  }

  worst.exit_code
}
