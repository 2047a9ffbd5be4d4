// Nobody can tell a code for "unknown", such as 9999, from a real amount. So each measurement has a
// ceiling of ten times its median, and a farm that's over one takes no part.
import sorted
import ./columns { Column }

// It moves the decimal point, since in binary 10 times 0.57 is less than 5.7.
fn ten_times(amount: F64) -> F64 {
  (digits, exponent) = amount.decimal_digits() else panic("an amount is finite")
  F64.from_decimal(digits, exponent + 1)
}

// The median is of the amounts above 0 in rows with no blank, and is the higher of two middle ones.
// If there are no such amounts, there's no ceiling.
pub fn ceiling_of(column: Column, has_blank: [Bool]) -> F64 {
  var amounts = column.amounts(), count: Size = 0
  for row, is_left_out in has_blank {
    amounts[count] = amounts[row]
    count += Int(not is_left_out and amounts[row] > 0.0)
  }

  if count == 0 { return F64.infinity() }

  sorted.select_nth(edit amounts[..count], count / 2, (a, b) => a < b)
  ten_times(amounts[count / 2])
}

expect [0.57, 0.07, 300.0, 1e-100, 1e100].map(median => ten_times(median))
  == [5.7, 0.7, 3000.0, 1e-99, 1e101]

expect ceiling_of(Column.of([4.0, 0.0, 1.0, 3.0, 2.0]), [false; 5]) == 30.0
expect ceiling_of(Column.of([0.0, 7.0]), [false, true]) == F64.infinity()
