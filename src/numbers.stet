// Writes measurements for people to read.
import printf

// Rounds to this many significant digits. Only very large and very small numbers get an exponent.
pub fn significant(number: F64, digits: Int) -> Text {
  require 1 <= digits <= 15

  with_exponent = printf.format_double(number, 'e', digits - 1)
  if number == 0.0 { return "0" }
  if not 1e-5 <= number.abs() < 1e7 { return with_exponent }
  (with_exponent.to_float() else panic("printf writes a number")).without_exponent()
}

// The same, but it keeps trailing zeros, which show how precise a measurement is.
pub fn measured(number: F64, digits: Int) -> Text {
  require 1 <= digits <= 15

  if not 1e-5 <= number.abs() < 10.0.powi(digits - 1) { return significant(number, digits) }
  (printf.format("%#.*g", [:int(digits), :float(number)]) catch _ {
    panic("the format is valid")
  }).trim_suffix(".")
}

// About eight digits, which is quick to write. A number that's near an F32's limits keeps them all.
pub fn compact(number: F64) -> Text {
  if 1e-37 <= number.abs() <= 1e38 { "{F32(number)}" } else { "{number}" }
}

expect significant(0.012345, 3) == "0.0123"
expect significant(98765.0, 3) == "98800"
expect significant(0.09999999, 3) == "0.1"
expect significant(1.5e-9, 2) == "1.5e-09"
expect significant(2e7, 1) == "2e+07"
expect significant(0.0, 3) == "0"
expect measured(7.0, 4) == "7.000"
expect measured(0.09999999, 3) == "0.100"
expect measured(99.99, 3) == "100"
expect measured(98765.0, 3) == "98800"
