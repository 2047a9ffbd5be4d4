// Writes harvests and their differences as plain decimals of up to six places. It works in the
// decimals that were written, since a float's own digits would show in a large harvest or tip a
// tie.
import ./exact { Unit }

const places = 6
const millionth = 1e-6
const million = 1e6

// `digits` count millionths.
fn with_point(is_negative: Bool, digits: Str) -> Text {
  padded = digits.pad_start(places + 1, '0')
  point = padded.size - places
  sign = if is_negative { "-" } else { "" }
  "{sign}{padded[..point]}.{padded[point..]}".without_trailing_zeros()
}

fn long_difference(first: F64, second: F64) -> Text {
  unit = Unit.of([first, second, millionth])
  gap = unit.count(first).sub(unit.count(second))
  rounded = gap.div_rounded(unit.count(millionth), :half_up) else panic("a millionth isn't 0")
  with_point(rounded.negative, rounded.magnitude.decimal())
}

// Returns none unless the count is exact. No two decimals of up to 15 digits are the same float.
fn millionths_in(amount: F64) -> Int? {
  count = (amount * million).round()
  if count.abs() < 1e15 and count / million == amount { count.to_int() } else { none }
}

// The first less the second. Neither may be blank.
pub fn difference(first: F64, second: F64) -> Text {
  if millionths_in(first) is some(own) and millionths_in(second) is some(other) {
    with_point(own < other, "{(own - other).abs()}")
  } else {
    long_difference(first, second)
  }
}

pub fn text(amount: F64) -> Text { difference(amount, 0.0) }
