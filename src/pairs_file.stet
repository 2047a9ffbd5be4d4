// The list that officers take to the field, with a row for each enrolled farm.
import csv
import ./farms { Farms }
import ./roll_call { Entry, RollCall }

const columns: List<Text> = [
  "farm", "district", "comparison", "distance", "unmatched_reason",
  "nearest_anywhere", "nearest_district", "nearest_distance",
]

fn row(entry: Entry, farms: Farms) -> List<Text> {
  (partner, nearest) = (entry.comparison(), entry.nearest_anywhere)
  [
    entry.id_text(),
    farms.district_names[entry.district],
    partner.map(farm => farms.outside.ids.at(farm.outside)) else "",
    partner.map(farm => farm.distance.to_fixed(4)) else "",
    entry.reason() else "",
    nearest.map(farm => farms.outside.ids.at(farm.outside)) else "",
    nearest.map(farm => farms.district_names[farms.outside.district_of(farm.outside)]) else "",
    nearest.map(farm => farm.distance.to_fixed(4)) else "",
  ]
}

pub fn text(roll: RollCall) -> Text {
  var writer = csv.Writer.for_people(',', line_ending: :lf)
  writer.write_row(columns)
  for number in 0..roll.size() { writer.write_row(row(roll.entry(number), roll.farms)) }
  writer.take_text()
}
