// A column of amounts, any of which may be blank.
import parallel
import ./moments

// Most surveys have amounts such as 512 or 4.5, which fit in two bytes as a count of ones or
// tenths. That's only used if it gives back every amount exactly. Otherwise a blank is a NaN.
pub type Column = counted(counts: List<u16>, per_unit: F64) | full(amounts: List<F64>)

const blank_count = u16.max_value()
const subdivisions = [1.0, 10.0, 100.0, 1000.0]

inline fn amount_of(count: u16) -> F64 {
  if count == blank_count { F64.nan() } else { F64(count) }
}

inline fn divide(edit amounts: [F64], per_unit: F64) {
  if per_unit == 1.0 { return }
  for edit amount in amounts { amount /= per_unit }
}

inline fn count_each(amounts: [F64], per_unit: F64) -> List<u16>? {
  var counts = List.filled(amounts.size, blank_count), inexact: u64 = 0
  for row, edit count in counts {
    amount = amounts[row]
    nearest = u16((amount * per_unit + 0.5).to_int_clamped(0, blank_count - 1))
    count = if amount.is_nan() { blank_count } else { nearest }
    inexact |= if amount.is_nan() | (F64(nearest) / per_unit == amount) { 0 } else { 1 }
  }

  if inexact == 0 { counts } else { none }
}

simd fn counts_of(amounts: [F64], per_unit: F64) -> List<u16>? {
  // Whole numbers get a loop of their own, which needn't divide.
  if per_unit == 1.0 { count_each(amounts, 1.0) } else { count_each(amounts, per_unit) }
}

// A NaN stands for a blank.
pub fn Column.of(amounts: [F64]) -> Column {
  for per_unit in subdivisions {
    // A unit that won't do usually fails at once.
    if counts_of(amounts.first_items(32), per_unit) is none { continue }
    if counts_of(amounts, per_unit) is some(counts) { return :counted(counts, per_unit) }
  }

  :full(amounts)
}

pub fn Column.size(self) -> Size {
  match self {
    :counted(counts, _) => counts.size
    :full(amounts) => amounts.size
  }
}

// What a row holds, however it's stored. None stands for a blank.
pub spec fn Column.value(self, row: Int) -> F64? {
  match self {
    :counted(counts, per_unit) => {
      count = try counts.get(row)
      if count == blank_count { none } else { F64(count) / per_unit }
    }
    :full(amounts) => {
      amount = try amounts.get(row)
      if amount.is_nan() { none } else { amount }
    }
  }
}

pub spec fn Column.is_selection(self, whole: Column, rows: [u32]) -> Bool {
  @size() == rows.size and every nth, row in rows { identical(@value(nth), whole.value(row)) }
}

pub inline fn Column.is_blank(self, row: Size) -> Bool {
  claim result == (@value(row) is none)

  match self {
    :counted(counts, _) => counts[row] == blank_count
    :full(amounts) => amounts[row].is_nan()
  }
}

// Sets the flag of each blank row, from the row `start` on.
pub simd fn Column.flag_blanks(self, edit flags: [Bool], start: Size) {
  claim every row, flag in flags { flag == ((old flags)[row] or @value(start + row) is none) }

  match self {
    :counted(counts, _) => {
      part = counts[start..][..flags.size]
      for row, edit flag in flags { flag = flag | (part[row] == blank_count) }
    }
    :full(amounts) => for row, edit flag in flags { flag = flag | amounts[start + row].is_nan() }
  }
}

pub spec fn Column.is_over(self, row: Int, ceiling: F64) -> Bool {
  @value(row) is some(amount) and amount > ceiling
}

// Does the same for each row whose amount is over the ceiling.
pub simd fn Column.flag_over(self, edit flags: [Bool], start: Size, ceiling: F64) {
  claim every row, flag in flags { flag == ((old flags)[row] or @is_over(start + row, ceiling)) }

  match self {
    :counted(counts, per_unit) => {
      part = counts[start..][..flags.size]
      for row, edit flag in flags { flag = flag | (amount_of(part[row]) / per_unit > ceiling) }
    }
    :full(amounts) => for row, edit flag in flags { flag = flag | (amounts[start + row] > ceiling) }
  }
}

// Fills `amounts` from the row `start` on. A blank comes out as a NaN.
pub simd fn Column.copy_to(self, edit amounts: [F64], start: Size) {
  match self {
    :counted(counts, per_unit) => {
      part = counts[start..][..amounts.size]
      for row, edit amount in amounts { amount = amount_of(part[row]) }
      divide(edit amounts, per_unit)
    }
    :full(all) => amounts.copy_from(all[start..][..amounts.size])
  }
}

// Does the same with runs of `n` rows, which start `stride` rows apart.
pub simd fn Column.copy_runs_to<n>(self, edit amounts: [F64], start: Size, stride: Size) {
  match self {
    :counted(counts, per_unit) => {
      for run in 0..amounts.size / n {
        part = counts[start + run * stride..][..n]
        edit out = amounts[run * n..][..n]
        for row in 0..n { out[row] = amount_of(part[row]) }
      }

      divide(edit amounts, per_unit)
    }
    :full(all) => for run in 0..amounts.size / n {
      amounts.chunk(run, n).copy_from(all[start + run * stride..][..n])
    }
  }
}

// A blank comes out as a NaN.
pub inline fn Column.amount(self, row: Size) -> F64 {
  match self {
    :counted(counts, per_unit) => amount_of(counts[row]) / per_unit
    :full(amounts) => amounts[row]
  }
}

pub fn Column.amounts(self) -> List<F64> {
  var all = List.filled(@size(), 0.0)
  @copy_to(edit all, 0)
  all
}

pub fn Column.mean(self) -> F64 {
  match self {
    :counted(counts, per_unit) => moments.mean_of(counts, count => amount_of(count) / per_unit)
    :full(amounts) => moments.mean(amounts)
  }
}

// The sample variance, given the mean.
pub fn Column.variance(self, mean: F64) -> F64 {
  match self {
    :counted(counts, per_unit) =>
      moments.variance_of(counts, mean, count => amount_of(count) / per_unit)
    :full(amounts) => moments.variance_of(amounts, mean, amount => amount)
  }
}

pub fn Column.select(self, rows: [u32]) -> Column {
  claim result.is_selection(self, rows)

  match self {
    :counted(counts, per_unit) => :counted(parallel.map(rows, row => counts[row]), per_unit)
    :full(amounts) => :full(parallel.map(rows, row => amounts[row]))
  }
}

// The whole column is only rewritten if its unit can't count the new amounts.
pub fn Column.append(edit self, more: Column) {
  if edit self is :full(amounts) { return amounts.append(more.amounts()) }
  if edit self is :counted(counts, per_unit) {
    if more is :counted(others, their_unit) and their_unit == per_unit {
      return counts.extend(others)
    }

    if counts_of(more.amounts(), per_unit) is some(others) { return counts.extend(others) }
  }

  self = Column.of(@amounts() + more.amounts())
}

pub fn Column.followed_by(self, more: Column) -> Column {
  var all = self
  all.append(more)
  all
}
