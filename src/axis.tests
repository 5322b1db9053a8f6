fn labels(values: [F64]) -> List<F64> {
  Axis.around(values, 0.05, 0.0, 100.0)
    .ticks()
    .filter(tick => tick.is_labeled)
    .map(tick => tick.value)
}

test "each decade takes the same room" {
  axis = Axis.around([1.0, 100.0], 0.0, 500.0, 100.0)
  expect [1.0, 10.0, 100.0].map(value => axis.pixel(value)) == [500.0, 300.0, 100.0]
}

test "labels thin out as the axis grows" {
  expect labels([3.0]) == [1.0, 2.0, 5.0, 10.0]
  expect labels([0.01, 1000.0]) == [0.01, 0.1, 1.0, 10.0, 100.0, 1000.0]
  expect labels([1e-20, 1e20]) == [1e-20, 1e-15, 1e-10, 1e-5, 1.0, 1e5, 1e10, 1e15, 1e20]
}

test "every value is on the axis, among a readable number of labels" (first: i8, second: i8) {
  values = [1.7.powi(first), 1.7.powi(second)]
  axis = Axis.around(values, 0.05, 0.0, 100.0)
  expect values.all(value => 0.0 < axis.pixel(value) < 100.0)
  expect 2 <= labels(values).size <= 12
}
