// Keeps a measurement's sums exactly, in the decimals that were written. So farms can be taken out
// one at a time, even wild ones, and leave no rounding error behind.
import big { Integer }
import ./balance { to_nine_places }

// The last decimal place that any of the amounts has. `powers` has those of ten that they need.
pub type Unit { exponent: Int, powers: List<Integer> }

inline fn decimal_of(amount: F64) -> (Int, Int) {
  amount.decimal_digits() else panic("a paired farm has no blanks")
}

pub fn Unit.of(amounts: [F64]) -> Unit {
  var least = 0, most = 0
  for amount in amounts {
    (_, exponent) = decimal_of(amount)
    least = min(least, exponent)
    most = max(most, exponent)
  }

  powers = List.filled_by(most - least + 1, power => Integer.from_int(10).pow(power))
  Unit { exponent: least, powers }
}

// The amount has to be one of those that the unit was made from.
pub fn Unit.count(self, amount: F64) -> Integer {
  (digits, exponent) = decimal_of(amount)
  @powers[exponent - @exponent].mul_int(digits)
}

// The number of a group's counts, their total and the total of their squares.
pub type Sums { size: Int, total: Integer, squares: Integer }

pub fn Sums.new() -> Sums {
  Sums { size: 0, total: Integer.from_int(0), squares: Integer.from_int(0) }
}

pub fn Sums.add(edit self, count: Integer) {
  @size += 1
  @total = @total.add(count)
  @squares = @squares.add(count.mul(count))
}

pub fn Sums.remove(edit self, count: Integer) {
  @size -= 1
  @total = @total.sub(count)
  @squares = @squares.sub(count.mul(count))
}

// How far a count is from the mean, either way, times the size.
pub fn Sums.deviation(self, count: Integer) -> Integer { count.mul_int(@size).sub(@total).abs() }

// The variance, times the size and one less than the size.
fn Sums.scatter(self) -> Integer { @squares.mul_int(@size).sub(@total.mul(@total)) }

// Groups with no spread are alike if they're equal, and otherwise infinitely far apart.
fn quotient(above: Integer, below: Integer, if_both_zero: F64) -> F64 {
  if above.is_zero() and below.is_zero() { return if_both_zero }

  above.divide_to_float(below) else F64.infinity()
}

// A balance table's figures, to nine places, but `ratio` is the larger variance over the smaller.
// Figures that are equal on paper are equal here.
pub data Imbalance { difference: F64, ratio: F64, enrolled_varies_more: Bool }

pub fn Imbalance.of(enrolled: Sums, outside: Sums) -> Imbalance {
  require enrolled.size == outside.size and enrolled.size >= 2

  (first, second) = (enrolled.scatter(), outside.scatter())
  gap = enrolled.total.sub(outside.total)
  squared_difference = quotient(
    gap.mul(gap).mul_int(2 * (enrolled.size - 1)),
    first.add(second).mul_int(enrolled.size),
    0.0,
  )

  enrolled_varies_more = first.compare(second) > 0
  ratio = if enrolled_varies_more {
    quotient(first, second, 1.0)
  } else {
    quotient(second, first, 1.0)
  }

  Imbalance {
    difference: to_nine_places(F64(gap.sign()) * squared_difference.sqrt()),
    ratio: to_nine_places(ratio),
    enrolled_varies_more,
  }
}
