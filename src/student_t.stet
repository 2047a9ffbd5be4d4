// Student's t distribution.
import math { pi }

// Returns the probability that |T| < sqrt(degrees) * tan(angle), by the finite series in Abramowitz
// and Stegun, 26.7.3 and 26.7.4.
fn probability_within(angle: F64, degrees: Int) -> F64 {
  is_odd = degrees % 2 == 1
  cosine = angle.cos()
  var term = if is_odd { cosine } else { 1.0 }, sum = 0.0
  for power in degrees % 2..degrees by 2 {
    sum += term
    term *= cosine * cosine * F64(power + 1) / F64(power + 2)
  }

  if is_odd { (angle + angle.sin() * sum) * 2.0 / pi } else { angle.sin() * sum }
}

fn multiplier_by_halving(degrees: Int) -> F64 {
  var low = 0.0, high = pi / 2.0
  for _ in 0..50 {
    middle = (low + high) / 2.0
    if probability_within(middle, degrees) < 0.95 { low = middle } else { high = middle }
  }

  F64(degrees).sqrt() * low.sin() / low.cos()
}

// The series has a term for every two degrees. From here on, this is quicker and just as exact.
const least_degrees_to_expand = 2000

// Abramowitz and Stegun, 26.7.5.
fn multiplier_by_expansion(degrees: Int) -> F64 {
  normal = 1.959963984540054
  square = normal * normal
  terms = [
    (square + 1.0) / 4.0,
    ((5.0 * square + 16.0) * square + 3.0) / 96.0,
    (((3.0 * square + 19.0) * square + 17.0) * square - 15.0) / 384.0,
    ((((79.0 * square + 776.0) * square + 1482.0) * square - 1920.0) * square - 945.0) / 92160.0,
  ]

  var excess = 0.0
  for term in reverse terms { excess = (excess + term) / F64(degrees) }
  normal * (1.0 + excess)
}

// Returns how many standard errors a 95% interval reaches to each side.
pub fn multiplier_95(degrees: Int) -> F64 {
  require degrees >= 1

  if degrees < least_degrees_to_expand {
    multiplier_by_halving(degrees)
  } else {
    multiplier_by_expansion(degrees)
  }
}

test "the expansion agrees with the series" {
  degrees = each(least_degrees_to_expand, 2001, 20_000)
  expect multiplier_95(degrees).is_near(multiplier_by_halving(degrees), 1e-11)
}

test "agrees with the printed tables" {
  (degrees, printed) =
    each((1, 12.7062), (2, 4.3027), (3, 3.1824), (10, 2.2281), (29, 2.0452), (1000, 1.9623))
  expect multiplier_95(degrees).is_near(printed, 5e-5)
}
