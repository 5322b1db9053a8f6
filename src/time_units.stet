// What a recording's time stamps count.

pub table TimeUnit | seconds: F64 | milliseconds: F64 {
  s                | 1.0          | 1e3
  ms               | 1e-3         | 1.0
  us               | 1e-6         | 1e-3
  ns               | 1e-9         | 1e-6
  min              | 60.0         | 60e3
  h                | 3600.0       | 3600e3
}
