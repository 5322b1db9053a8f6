// Writes measurements for people to read.
import printf

// Rounds to this many significant digits. Only very large and very small numbers get an exponent.
pub fn significant(number: F64, digits: Int) -> Text {
  require 1 <= digits <= 15

  with_exponent = printf.format_double(number, 'e', digits - 1)
  if number == 0.0 { return "0" }
  if not 1e-5 <= number.abs() < 1e9 { return with_exponent }
  (with_exponent.to_float() else panic("printf writes a number")).without_exponent()
}

expect significant(0.012345, 3) == "0.0123"
expect significant(98765.0, 3) == "98800"
expect significant(0.09999999, 3) == "0.1"
expect significant(1.5e-9, 2) == "1.5e-09"
expect significant(0.0, 3) == "0"
