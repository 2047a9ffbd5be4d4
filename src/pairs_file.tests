import random
import ./blame { TrimReason }
import ./farms { SetAside }
import ./pairing { Limits }
import ./samples { farms_with_acres, ids_of, study_of }

// Has the CSV library write every row.
fn plain_text(roll: RollCall) -> Text {
  var writer = csv.Writer.for_people(',', line_ending: :lf)
  headings = headings_for(roll)
  writer.write_row(headings.map(heading => "{heading.name}"))
  for number in 0..roll.size() {
    writer.write_row(row(roll.entry(number), roll.farms, headings))
  }

  writer.take_text()
}

fn expect_plain_text(farms: Farms) {
  var found = study_of(farms, Limits { reuse: 1, max_distance: 0.5 })
  edit trimming = found.comparison.trimming
  trimming.percent = each(0, 50)
  if trimming.percent > 0 {
    trimming.reasons[3] = TrimReason { measurement: 0, mismatch: :higher }
  }

  roll = RollCall.of(farms, found)
  expect parts_of(roll, []).flatten().utf8() == plain_text(roll)
}

fn any_name(edit rng: random.Rng) -> Text {
  odd = [
    "-",
    "_",
    ".",
    "/",
    " ",
    "+",
    "=",
    "@",
    ",",
    ";",
    "\"",
    "\t",
    "é",
    "\u{feff}",
    "sep=",
    "ID",
  ]
  List
    .filled_by(1 + rng.below(4), _ => {
      if rng.chance(0.8) { ["a", "E", "1"][rng.below(3)] } else { odd[rng.below(odd.size)] }
    })
    .join("")
}

test "the file is what the CSV library would write, whatever the names" (seed: Int) {
  var rng = random.new(seed)
  var farms = farms_with_acres(
    [("A", 1.0), ("A", 1.0), ("A", 9.0), ("B", 9.0 * rng.float()), ("C", 2.0)],
    [("A", 1.0 + rng.float()), ("B", 2.0), ("B", 9.0 * rng.float())],
  )

  farms.enrolled.ids = ids_of(List.filled_by(5, _ => any_name(edit rng)))
  farms.outside.ids = ids_of(List.filled_by(3, _ => any_name(edit rng)))
  farms.district_names = List.filled_by(3, _ => any_name(edit rng))
  farms.measurement_names = [any_name(edit rng)]
  farms.set_aside_enrolled.push(SetAside {
    id: "x",
    district: 0,
    fault: :blank(any_name(edit rng)),
  })

  expect_plain_text(farms)
}

test "a row with an id that starts with ID is quoted" {
  var farms = farms_with_acres([("A", 1.0)], [("A", 1.0)])
  farms.outside.ids = ids_of([each("ID", "ID0001")])
  expect_plain_text(farms)
}

test "no row is lost between parts" {
  var farms = farms_with_acres([], [("A", 1.0)])
  farms.set_aside_enrolled = List.filled_by(
    each(0, rows_per_part, 2 * rows_per_part + 1),
    number => {
      SetAside { id: "{number}", district: 0, fault: :blank("acreage") }
    },
  )

  expect_plain_text(farms)
}

test "a distance is rounded as to_fixed rounds it" (twentieths: u32) {
  tie = F64(twentieths % 300_000) / 20_000.0
  distance = each(tie, tie + 1e-15, tie + 1e-7, tie * 0.999_999, 9.99995, 0.03125)
  var out = List<u8>()
  add_distance(edit out, distance)
  expect out.utf8() == distance.to_fixed(4)
}
