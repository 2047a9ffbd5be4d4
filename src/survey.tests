import random
import ./rows { Problem }
import ./samples { any_spaces, column_of, header }

fn refusal(text: Str) -> Text {
  _ = parse(text) catch problem { return problem.message() }
  "accepted"
}

// Each farm's id, district and measurements.
fn Farms.listed(self, group: Group) -> List<Text> {
  List.filled_by(group.size(), farm => {
    amounts = group.measurements.map(column => column.amounts()[farm])
    "{group.ids.at(farm)} {@district_names[group.district_of(farm)]} {amounts}"
  })
}

test "farms are sorted by district and id, and their harvests follow them" {
  survey = parse(
    header + "c,West,no,1,2,3,10\nb,East,no,4,5,6,\na,West,no,7,8,9,30\nd,East,yes,0,1,2.5,40"
  )
  farms = survey.farms
  expect farms.listed(farms.outside) == ["b East [4, 5, 6]", "a West [7, 8, 9]", "c West [1, 2, 3]"]
  expect farms.listed(farms.enrolled) == ["d East [0, 1, 2.5]"]
  expect survey.harvests == [
    Harvest {
      name: "later_harvest",
      enrolled: column_of([40.0]),
      outside: column_of([none, 30.0, 10.0]),
    },
  ]
}

test "columns are found by name, and unknown ones aren't matched on" {
  survey = parse(
    "\u{feff}Later Harvest 27, Acreage ,yield_27,Farm,Earlier yield 24,earlier_yield_25,tree_age,"
      + "enrolled,district\r\n9, 1 ,9, a ,2,3,4, Yes , East \r\n,,,,,,,,\r\n"
  )
  expect survey.farms.measurement_names
    == ["earlier_yield_24", "earlier_yield_25", "tree_age", "acreage"]
  expect survey.farms.listed(survey.farms.enrolled) == ["a East [2, 3, 4, 1]"]
  expect survey.harvests.map(harvest => harvest.name) == ["later_harvest_27"]
  expect survey.ignored_columns == ["yield_27"]
}

test "a farm with a blank measurement or district is kept apart" {
  farms = parse(header + "a,East,1,5,NA,,9\nb,,0,5,6,7,9\n").farms
  expect farms.enrolled.size() == 0 and farms.outside.size() == 0
  expect farms.district_names == ["", "East"]
  expect farms.set_aside_enrolled == [SetAside { id: "a", district: 1, fault: :blank("tree_age") }]
  expect farms.set_aside_outside == Map.of_pairs([(Fault.blank("district"), 1)])
}

test "a mistake is refused with its place" {
  expect refusal("") == "there is no farm column"
  expect refusal("farm,district,enrolled,tree_age,acreage") == "there is no earlier_yield column"
  expect refusal(header + ",East,yes,1,2,3,4") == "line 2: farm should be an id"
  expect refusal(header + "a,East,maybe,1,2,3,4") == "line 2: enrolled should be yes or no"
  expect refusal(header + "a,East,yes,1,2,3,nan")
    == "line 2: later_harvest should be a number such as 12.5, or a blank"
  expect refusal(header + "a,East,yes,,-99,3,4")
    == "line 2: tree_age should be 0 or more (leave an unknown value blank)"
  expect refusal(header + "a,East,yes,1,2,{each("1e101", "1e-101")},4")
    == "line 2: acreage should be 0, or a number from 1e-100 to 1e100"
  expect refusal(header + "a,East,yes,1,2,3,4\na,West,no,1,2,3,4")
    == "line 3: farm a is also on line 2"
  expect parse(header + "a,East,yes,1,2,3") fails Problem.not_csv(_)
}

test "any kind of space around a cell is trimmed" {
  space = each(" ", "\t", "\u{a0}", "\u{202f}", "\u{3000}")
  text = header + "a,East,yes,1,2,3,4\nb,East,no,5,6,7,\nc,,no,1,2,3,4\n"
  expect parse(text.replace(",", "{space},{space}")) == parse(text)
  expect refusal(text + "b{space},East,no,5,6,7,\n") == "line 5: farm b is also on line 3"
}

test "a no-break space doesn't make another district" {
  expect parse(header + "a,East\u{a0},yes,1,2,3,4\nb,East,no,1,2,3,4").farms.district_names
    == ["East"]
}

// Writes each single underscore as any run of spaces, which any underscores may touch.
fn respelled(edit rng: random.Rng, name: Str) -> Text {
  words = name.split('_').list()
  var heading = any_spaces(edit rng) + words[0]
  for word in words[1..] {
    for _ in 0..=rng.below(2) { heading.add("_".repeat(rng.below(3)) + any_spaces(edit rng)) }
    heading.add("_".repeat(rng.below(3)) + word)
  }

  "\"{heading}{any_spaces(edit rng)}\""
}

test "the kind and number of spaces in a heading change nothing" (seed: Int) {
  var rng = random.new(seed)
  names = "farm district enrolled earlier_yield_1 tree_age acreage later_harvest_é my_notes".words()
    .list()
  lines = "\na,East,yes,1,2,3,4,x\nb,East,no,5,6,7,8,y\n"
  headings = names.map(name => respelled(edit rng, name))
  expect parse(headings.join(",") + lines) == parse(names.join(",") + lines)

  twice = names.map(name => "{name}") + [headings[rng.below(headings.size)]]
  expect refusal(twice.join(",")) == "two columns have the same name, on line 1"
}

test "underscores that touch no space stay as they're written" {
  survey = parse(header.replace("\n", ",tree__age, _farm,acreage_ ,_ a__b _\n"))
  expect survey.ignored_columns == ["tree__age", "_farm", "acreage_", "_a__b_"]
}
