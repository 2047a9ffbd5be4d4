import math

// Measuring from the first value makes the mean of equal values exact, so they show no spread.
pub inline fn mean_of<T: Plain>(items: [T], value_of: fn(T) -> F64) -> F64 {
  require items.size > 0

  first = value_of(items[0])
  first + math.sum_of(items, item => value_of(item) - first) / F64(items.size)
}

pub fn mean(values: [F64]) -> F64 { mean_of(values, value => value) }

// The sample variance, given the mean.
pub inline fn variance_of<T: Plain>(items: [T], center: F64, value_of: fn(T) -> F64) -> F64 {
  require items.size > 1

  squares = math.sum_of(items, item => {
    gap = value_of(item) - center
    gap * gap
  })

  squares / F64(items.size - 1)
}

expect mean([1.0, 2.0, 6.0]) == 3.0 and variance_of([1.0, 2.0, 6.0], 3.0, value => value) == 7.0
expect mean([0.1, 0.1, 0.1]) == 0.1 and variance_of([0.1, 0.1, 0.1], 0.1, value => value) == 0.0
