// Judges a sensor against the limits on a data sheet.
import cli
import ./analysis { Point, Sensor }
import ./noise { Kind }

pub type Limit = F64 where 0.0 < it <= F64.max_value(), "has to be a finite number above zero"

pub data Limits {
  max_white: Limit? = none,  // the most white noise that passes, in °/√h
  max_bias: Limit? = none,   // the most bias instability that passes, in °/h
  max_walk: Limit? = none,   // the most random walk that passes, in °/h/√h
}

pub Limits is cli.Cli

pub fn Limits.on(self, kind: Kind) -> Limit? {
  match kind {
    :white => @max_white
    :bias => @max_bias
    :walk => @max_walk
  }
}

// From the best to the worst.
pub table Verdict | word: Str | exit_code: u8 {
  passed          | "pass"    | 0
  unsure          | "unsure"  | 4
  failed          | "fail"    | 3
}

spec fn is_shown_within(points: [Point], kind: Kind, limit: F64) -> Bool {
  (any figure in noise.figures(points) { figure.kind == kind and figure.high <= limit })
    or any point in noise.settled_points(points) {
      point.deviation > 0.0 and noise.read_through(point, kind) <= limit
    }
}

pub fn judge(sensor: Sensor, kind: Kind, limit: Limit) -> Verdict {
  spec shown = noise.evidence(sensor.points, kind)
  spec never_changes = sensor.points.size > 0 and sensor.points[0].deviation == 0.0
  spec has_few_streaks = 100 * sensor.in_streaks <= sensor.readings

  claim (result is :failed) == (never_changes or (shown is :figure(figure) and figure.low > limit))
  claim if result is not :failed {
    (result is :passed)
      == (has_few_streaks
        and ((shown is :figure(figure) and figure.high <= limit)
          or (shown is :ceiling(most) and most <= limit)))
  }

  // Nothing passes for want of evidence: the sensor's own curve has to show that it's in the limit.
  claim if result is :passed {
    sensor.points.size > 0
      and sensor.points[0].deviation != 0.0
      and has_few_streaks
      and is_shown_within(sensor.points, kind, limit)
  }

  if sensor.never_changes() { return :failed }
  match noise.evidence(sensor.points, kind) {
    :figure(figure) if figure.low > limit => :failed
    _ if sensor.has_too_many_streaks() => :unsure
    :figure(figure) if figure.high <= limit => :passed
    :ceiling(ceiling) if ceiling <= limit => :passed
    else => :unsure
  }
}

pub proof fn a_higher_limit_is_never_worse(
  sensor: Sensor,
  kind: Kind,
  lower: Limit,
  higher: Limit,
) {
  require lower <= higher

  claim if judge(sensor, kind, lower) is :passed { judge(sensor, kind, higher) is :passed }
  claim if judge(sensor, kind, higher) is :failed { judge(sensor, kind, lower) is :failed }
}

// Whether one of the limits gives the sensor this verdict.
spec fn gets(sensor: Sensor, limits: Limits, verdict: Verdict) -> Bool {
  (limits.max_white is some(white) and judge(sensor, :white, white) == verdict)
    or (limits.max_bias is some(bias) and judge(sensor, :bias, bias) == verdict)
    or (limits.max_walk is some(walk) and judge(sensor, :walk, walk) == verdict)
}

// That of the worst verdict, or 0 if there are no limits.
pub fn exit_code(sensors: [Sensor], limits: Limits) -> u8 {
  claim result
    == if any sensor in sensors { gets(sensor, limits, :failed) } {
      3
    } else if any sensor in sensors { gets(sensor, limits, :unsure) } {
      4
    } else {
      0
    }

  var worst = Verdict.passed
  for sensor in sensors {
    for kind in Kind.all {
      limit = limits.on(kind) else continue
      verdict = judge(sensor, kind, limit)
      if Int(verdict) > Int(worst) { worst = verdict }
    }
  }

  worst.exit_code
}
