fn counts_of(amounts: [F64]) -> List<Int> {
  counter = Counter.of(amounts)
  amounts.map(amount => counter.count(amount))
}

expect counts_of([3.3, 3.1, 3.2]) == [2, 0, 1] and counts_of([256.0, 448.0, 320.0]) == [0, 3, 1]
expect counts_of([]).is_empty() and counts_of([0.0, 0.0]) == [0, 0]
expect counts_of([0.0, 1e-100, 3e-100]) == [0, 1, 3]

// Digits past the largest amount's fifteenth are rounded off.
expect counts_of([0.3, 0.1 + 0.2, 0.4]) == [0, 0, 1] and counts_of([1.0, 2.0, 1e100]) == [0, 0, 1]

type Digits = Int where 0 <= it < 999_999_999_999_999
type Exponent = Int where -100 <= it <= 85

test "decimals of up to 15 digits are counted exactly" (
  first: Digits,
  others: List<Digits>,
  exponent: Exponent,
) {
  written = others.map(digits => Int(digits)) + [Int(first), first + 1]
  lowest = written.min() else panic("there are two")
  expect counts_of(written.map(digits => F64.from_decimal(digits, exponent)))
    == written.map(digits => digits - lowest)
}
