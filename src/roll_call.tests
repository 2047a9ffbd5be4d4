import ./farms { Incomplete }
import ./pairing { Limits }
import ./samples { farms_with_acres, study_of }

test "each enrolled farm has a comparison or a reason" {
  // The seven acreages have a standard deviation of exactly 2.
  var farms = farms_with_acres(
    [("East", 4.0), ("East", 4.0), ("East", 9.0), ("West", 7.0)],
    [("Coast", 7.0), ("East", 4.0), ("North", 7.0)],
  )

  farms.incomplete_enrolled.push(Incomplete { id: "x", district: 1, blank_column: "acreage" })
  found = study_of(farms, Limits { reuse: 1, max_distance: 1.0 })
  roll = RollCall.of(farms, found)
  all = List.filled_by(roll.size(), number => roll.entry(number))
  expect all.map(entry => {
    partner = entry.comparison().map(farm => farms.outside.ids.at(farm.outside))
    "{entry.id_text()}: {partner else ""}{entry.reason() else ""}"
  })
    == [
      "e0: o1",
      "e1: the close farms all reached the reuse limit",
      "e2: the nearest in its district is too far (2.500)",
      "e3: its district has no usable outside farm",
      "x: acreage is blank",
    ]

  expect all[2].nearest_anywhere == Neighbor { outside: 0, distance: 1.0 }
}
