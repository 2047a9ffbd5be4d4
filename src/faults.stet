// What it means for a row to be set aside, and to have a fault, for use in claims.
part of screening

spec fn has_blank(given: Rows, row: Int) -> Bool {
  given.districts.get(row) == (given.district_names.get("") else u32.max_value())
    or any column in given.measurements { column.value(row) is none }
}

spec fn Screen.is_too_large(self, given: Rows, row: Int, nth: Int) -> Bool {
  given.measurements.get(nth) is some(column)
    and @ceilings.get(nth) is some(ceiling)
    and column.is_over(row, ceiling)
}

// No harvest sets a farm aside, or harvests would decide who can be matched.
pub spec fn Screen.sets_aside(self, given: Rows, row: Int) -> Bool {
  has_blank(given, row) or any nth in 0..given.measurements.size { @is_too_large(given, row, nth) }
}

spec fn leaves_blank(given: Rows, layout: Layout, row: Int, name: Str) -> Bool {
  (given.district_name(row) == "" and layout.names.get(layout.district) == name)
    or any nth, column in given.measurements {
      column.value(row) is none
        and layout.measurements.get(nth) is some(place)
        and layout.names.get(place) == name
    }
}

// A measurement is only blamed for its size if the row has no blank, and no earlier one is too
// large.
pub spec fn Screen.has_fault(self, given: Rows, layout: Layout, row: Int, fault: Fault) -> Bool {
  match fault {
    :blank(name) => leaves_blank(given, layout, row, name)
    :too_large(name) => given.district_name(row) != ""
      and (every column in given.measurements { column.value(row) is not none })
      and any nth in 0..given.measurements.size {
        @is_too_large(given, row, nth)
          and (every earlier in 0..nth { not @is_too_large(given, row, earlier) })
          and layout.measurements.get(nth) is some(place)
          and layout.names.get(place) == name
      }
  }
}
