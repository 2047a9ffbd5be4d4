// Turns a measurement's amounts into whole numbers. In binary, 3.1 and 3.3 aren't equally far from
// 3.2, but as counts of tenths they are.

// A float gives back any decimal of up to 15 digits, and an amount is at least 1e-100.
const digits_limit = 1e15
const most_places = 114

// An amount's count is how many steps it is above the lowest. `lowest` and `step` are in the last
// decimal place that the largest amount has room for, which is a unit divided by `scale`.
pub type Counter { scale: F64, lowest: F64, step: F64 }

fn scale_for(largest: F64) -> F64 {
  var places = most_places
  while largest * F64.from_decimal(1, places) >= digits_limit { places -= 1 }
  F64.from_decimal(1, places)
}

inline fn whole(number: F64) -> Int { number.to_int() else panic("it has 15 digits at most") }

// The step is the largest that lands on every amount, so the units that they're in change nothing.
pub fn Counter.of(amounts: [F64]) -> Counter {
  scale = scale_for(amounts.max() else 0.0)
  lowest = ((amounts.min() else 0.0) * scale).round()
  var step = 0
  for amount in amounts {
    above = whole((amount * scale).round() - lowest)
    if step == 0 or above % step != 0 { step = step.gcd(above) }
  }

  Counter { scale, lowest, step: F64(max(step, 1)) }
}

// The amount has to be one of those that the counter was made from.
pub inline fn Counter.count(self, amount: F64) -> Int {
  whole(((amount * @scale).round() - @lowest) / @step)
}
