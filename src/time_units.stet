// What a recording's time stamps count.

// Each size is a whole number, which a float holds exactly. So a scale that's worked out from it is
// rounded only once, and is as good as one that's written out.
pub table TimeUnit | nanoseconds: F64 {
  s                | 1e9
  ms               | 1e6
  us               | 1e3
  ns               | 1.0
  min              | 60e9
  h                | 3600e9
}

pub fn TimeUnit.to_seconds(self, time: F64) -> F64 { time * (@nanoseconds / 1e9) }

pub fn TimeUnit.to_milliseconds(self, time: F64) -> F64 { time * (@nanoseconds / 1e6) }

expect TimeUnit.all.map(unit => unit.to_seconds(1.0)) == [1.0, 1e-3, 1e-6, 1e-9, 60.0, 3600.0]
expect TimeUnit.all.map(unit => unit.to_milliseconds(1.0)) == [1e3, 1.0, 1e-3, 1e-6, 60e3, 3600e3]
