// A logarithmic axis: where a value goes, and which values get a grid line.

// `low` and `high` are the powers of ten at the pixels `from` and `to`.
pub data Axis { low: F64, high: F64, from: F64, to: F64 }

pub data Tick { value: F64, is_decade: Bool, is_labeled: Bool }

// An axis that holds these values, with a margin. It covers over a decade, so it always has labels.
pub fn Axis.around(values: [F64], margin: F64, from: F64, to: F64) -> Axis {
  require not values.is_empty(), values.all(value => value > 0.0)

  low = (values.min() else panic("there are values")).log10()
  high = (values.max() else panic("there are values")).log10()
  middle = (low + high) / 2.0
  reach = max(high - low, 1.0) * (0.5 + margin)
  Axis { low: middle - reach, high: middle + reach, from, to }
}

pub fn Axis.pixel(self, value: F64) -> F64 { @pixel_of_power(value.log10()) }

pub fn Axis.pixel_of_power(self, power: F64) -> F64 {
  @from + (power - @low) / (@high - @low) * (@to - @from)
}

// A short axis also labels 2 and 5, and a long one has only decades, or only some of those.
pub fn Axis.ticks(self) -> List<Tick> {
  decades = @high - @low
  stride = whole((decades / 10.0).ceil())
  var ticks = List<Tick>()
  for power in whole(@low.floor())..=whole(@high.floor()) {
    if power % stride != 0 { continue }
    for digit in 1..=9 {
      value = F64.from_decimal(digit, power)
      if not @low <= value.log10() <= @high or (digit > 1 and decades > 8.0) { continue }
      is_labeled = digit == 1 or (decades < 3.5 and digit is 2 | 5)
      ticks.push(Tick { value, is_decade: digit == 1, is_labeled })
    }
  }

  ticks
}

fn whole(decades: F64) -> Int {
  decades.to_int() else panic("a float has only some 600 decades")
}
