// What was known about the farms before the lessons. The matching sees these types and nothing
// else, so no later harvest may be added to them.

// `measurements` has a value for each of `Farms.measurement_names`.
pub data Farm { id: Text, district: Text, measurements: List<F64> }

// A farm that can't be compared, with the first of the needed columns that it leaves blank.
pub data Incomplete { id: Text, district: Text, blank_column: Text }

// Each list is sorted by district and then by id. Ties in the matching go by this order. The file's
// own order wouldn't do, since the file may have been sorted by harvest.
pub data Farms {
  measurement_names: List<Text>,
  enrolled: List<Farm>,
  outside: List<Farm>,
  incomplete_enrolled: List<Incomplete> = [],
  incomplete_outside: List<Incomplete> = [],
}
