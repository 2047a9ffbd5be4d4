// Decides which farms are set aside, and says why. Those take no part in the matching.
//
// Nobody can tell a code for "unknown", such as 9999, from a real amount. So each measurement has a
// ceiling of ten times its median, and a farm that's over one is set aside, as one with a blank is.
part faults

import parallel
import sorted
import ./columns { Column }
import ./rows { Layout, Rows }

// The first of the needed columns that a farm leaves blank, or else the first of its measurements
// that's over its ceiling.
pub type Fault = blank(column: Text) | too_large(column: Text)

const over_ceiling = "over ten times the median"

// Says why an enrolled farm has no comparison.
pub fn Fault.as_sentence(self) -> Text {
  match self {
    :blank(column) => "{column} is blank"
    :too_large(column) => "{column} is {over_ceiling}"
  }
}

// Completes "Set aside for".
pub fn Fault.as_phrase(self) -> Text {
  match self {
    :blank(column) => "a blank {column}"
    :too_large(column) => "{column} {over_ceiling}"
  }
}

// Says which of `count` rows, from `first` on, leave their district or a measurement blank.
fn blanks_in(given: Rows, first: Size, count: Size) -> List<Bool> {
  claim result.size == count
  claim every offset, flag in result { flag == has_blank(given, first + offset) }

  nameless = given.district_names.get("") else u32.max_value()
  var flags = given.districts[first..][..count].map(district => district == nameless)
  for column in given.measurements { column.flag_blanks(edit flags, first) }

  flags
}

// It moves the decimal point, since in binary 10 times 0.57 is less than 5.7.
fn ten_times(amount: F64) -> F64 {
  (digits, exponent) = amount.decimal_digits() else panic("an amount is finite")
  F64.from_decimal(digits, exponent + 1)
}

// The median is of the amounts above 0 in rows with no blank, and is the higher of two middle ones.
// If there are no such amounts, there's no ceiling.
fn ceiling_of(column: Column, is_incomplete: [Bool]) -> F64 {
  var amounts = column.amounts(), count: Size = 0
  for row, is_left_out in is_incomplete {
    amounts[count] = amounts[row]
    count += Int(not is_left_out and amounts[row] > 0.0)
  }

  if count == 0 { return F64.infinity() }

  sorted.select_nth(edit amounts[..count], count / 2, (a, b) => a < b)
  ten_times(amounts[count / 2])
}

// It has a ceiling for each measurement.
pub type Screen { ceilings: List<F64> }

pub fn Screen.of(given: Rows) -> Screen {
  claim result.ceilings.size == given.measurements.size

  blanks = blanks_in(given, 0, given.districts.size)
  Screen { ceilings: parallel.map(given.measurements, column => ceiling_of(column, blanks)) }
}

// Says which of `count` rows, from `first` on, are set aside.
pub fn Screen.flags_for(self, given: Rows, first: Size, count: Size) -> List<Bool> {
  claim result.size == count
  claim every offset, flag in result { flag == @sets_aside(given, first + offset) }

  var flags = blanks_in(given, first, count)
  for done, column in given.measurements {
    invariant every offset, flag in flags {
      flag
        == (has_blank(given, first + offset)
          or any other in 0..done { @is_too_large(given, first + offset, other) })
    }

    column.flag_over(edit flags, first, @ceilings[done])
  }

  flags
}

// The row has to be one that's set aside. `names` are those of `given.district_names`.
pub fn Screen.fault_of(self, given: Rows, layout: Layout, names: [Text], row: Size) -> Fault {
  proved require names == given.district_names.keys()
  claim @has_fault(given, layout, row, result)

  if names[given.districts[row]].is_empty() { return :blank(layout.names[layout.district]) }
  if given.measurements.find_where(column => column.is_blank(row)) is some(nth) {
    return :blank(layout.names[layout.measurements[nth]])
  }

  for nth, column in given.measurements {
    if column.amount(row) > @ceilings[nth] {
      return :too_large(layout.names[layout.measurements[nth]])
    }
  }

  panic("a farm is only set aside for a fault")
}

expect [0.57, 0.07, 300.0, 1e-100, 1e100].map(median => ten_times(median))
  == [5.7, 0.7, 3000.0, 1e-99, 1e101]

expect ceiling_of(Column.of([4.0, 0.0, 1.0, 3.0, 2.0]), [false; 5]) == 30.0
expect ceiling_of(Column.of([0.0, 7.0]), [false, true]) == F64.infinity()
