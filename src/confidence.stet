// How far the true Allan deviation may be from a measured one.
import ./allan { Length }
import ./runs { Run }

// What to multiply a measured deviation by, for the two ends of its 95% interval.
pub data Band { low: F64, high: F64 }

// A measured variance is close to chi-squared, with this many degrees of freedom.
//
// Overlapping pairs are worth less than independent ones. How much less depends on the kind of
// noise, so this assumes the worst of the three: white noise for single readings, and a random walk
// for longer averages (NIST Special Publication 1065, table 5). The runs are then pooled by the
// Welch-Satterthwaite formula.
pub fn degrees_of_freedom(all_runs: [Run], length: Length) -> F64 {
  pairs_per_degree = max(1.5, 1.08 * F64(length))
  var total = 0.0, spread = 0.0
  for run in all_runs {
    pairs = F64(run.size() - 2 * length + 1)
    if pairs < 1.0 { continue }
    total += pairs
    spread += pairs * pairs / (1.0 + (pairs - 1.0) / pairs_per_degree)
  }

  total * total / spread
}

pub fn band(degrees: F64) -> Band {
  Band {
    low: (degrees / chi_squared_quantile(degrees, :upper)).sqrt(),
    high: (degrees / chi_squared_quantile(degrees, :lower)).sqrt(),
  }
}

table Tail | probability: F64 | normal_quantile: F64 {
  lower    | 0.025            | -1.959964
  upper    | 0.975            | 1.959964
}

fn chi_squared_quantile(degrees: F64, tail: Tail) -> F64 {
  // Wilson and Hilferty's formula is good to four digits here, but fails with few degrees.
  if degrees > 100.0 {
    variance = 2.0 / (9.0 * degrees)
    return degrees * (1.0 - variance + tail.normal_quantile * variance.sqrt()).powi(3)
  }

  var low = 0.0, high = 2.0 * degrees + 10.0
  for _ in 0..50 {
    middle = (low + high) / 2.0
    if chance_below(degrees, middle) < tail.probability { low = middle } else { high = middle }
  }

  high
}

// The chi-squared distribution function, by the series for the incomplete gamma function.
fn chance_below(degrees: F64, value: F64) -> F64 {
  shape = degrees / 2.0
  x = value / 2.0
  var term = 1.0, sum = 1.0, divisor = shape
  while term > sum * F64.epsilon() {
    divisor += 1.0
    term *= x / divisor
    sum += term
  }

  sum * (shape * x.ln() - x - (shape + 1.0).ln_gamma()).exp()
}
