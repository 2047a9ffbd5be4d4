import math

// Measuring from the first value makes the mean of equal values exact, so they show no spread.
pub fn mean(values: [F64]) -> F64 {
  require values.size > 0

  first = values[0]
  first + math.sum_of(values, value => value - first) / F64(values.size)
}

// The sample variance.
pub fn variance(values: [F64]) -> F64 {
  require values.size > 1

  center = mean(values)
  math.sum_of(values, value => (value - center) * (value - center)) / F64(values.size - 1)
}

expect mean([1.0, 2.0, 6.0]) == 3.0 and variance([1.0, 2.0, 6.0]) == 7.0
expect mean([0.1, 0.1, 0.1]) == 0.1 and variance([0.1, 0.1, 0.1]) == 0.0
