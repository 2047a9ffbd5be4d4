import ./farms { SetAside }
import ./pairing { Limits }
import ./samples { column_of, farms_with_acres, study_of, usual_standard }
import ./survey { Survey }
import ./trimming { Percent }

test "each enrolled farm has a comparison or a reason" {
  // The seven acreages have a standard deviation of exactly 2.
  var farms = farms_with_acres(
    [("East", 4.0), ("East", 4.0), ("East", 9.0), ("West", 7.0)],
    [("Coast", 7.0), ("East", 4.0), ("North", 7.0)],
  )

  farms.set_aside_enrolled.push(SetAside { id: "x", district: 1, fault: :blank("acreage") })
  found = study_of(farms, Limits { reuse: 1, max_distance: 1.0 })
  roll = RollCall.of(farms, found)
  all = List.filled_by(roll.size(), number => roll.entry(number))
  expect all.map(entry => {
    partner = entry.comparison().map(farm => farms.outside.ids.at(farm.outside))
    "{entry.id_text()}: {partner else ""}{entry.reason() else ""}"
  })
    == [
      "e0: o1",
      "e1: the close farms all reached the reuse limit",
      "e2: the nearest in its district is too far (2.500)",
      "e3: its district has no usable outside farm",
      "x: acreage is blank",
    ]

  expect all[2].nearest_anywhere == Neighbor { outside: 0, distance: 1.0 }
}

fn harvests_shown(
  farms: Farms,
  enrolled: [F64?],
  outside: [F64?],
  trim: Percent = 0,
) -> List<(F64, F64)?> {
  harvests: List<Harvest> = [
    Harvest { name: "", enrolled: column_of(enrolled), outside: column_of(outside) },
  ]
  found = study.run(
    Survey { farms, harvests, ignored_columns: [] },
    Limits { reuse: 2, max_distance: 1.0 },
    usual_standard,
    trim,
  )

  roll = RollCall.of(farms, found)
  List.filled_by(roll.size(), number => roll.harvests_of(number, harvests, 0))
}

test "only kept pairs that meet the standard have their harvests shown" {
  // The last pair spoils the balance.
  farms =
    farms_with_acres([("A", 1.0), ("B", 5.0), ("C", 4.0)], [("A", 1.0), ("B", 5.0), ("C", 3.0)])
  expect harvests_shown(farms, [7.0, 8.0, 9.0], [1.0, 2.0, 3.0]) == [none, none, none]
  expect harvests_shown(farms, [7.0, 8.0, none], [1.0, 2.0, 3.0]) == [none, none, none]
  expect harvests_shown(farms, [7.0, 8.0, 9.0], [1.0, 2.0, 3.0], trim: 50)
    == [some((7.0, 1.0)), some((8.0, 2.0)), none]

  // A lone pair's balance can't be judged.
  expect harvests_shown(farms, [7.0, 8.0, 9.0], [1.0, none, 3.0], trim: 50) == [none, none, none]
}

test "pairs that meet the standard have their harvests shown, even with only one comparison" {
  farms = farms_with_acres([("A", 1.0), ("A", 1.0)], [("A", 1.0)])
  expect harvests_shown(farms, [7.0, 8.0], [1.0]) == [some((7.0, 1.0)), some((8.0, 1.0))]
}
