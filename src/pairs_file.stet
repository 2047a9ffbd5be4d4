// The list that officers take to the field, with a row for each enrolled farm.
import csv
import ./roll_call { Entry }

const columns: List<Text> = [
  "farm", "district", "comparison", "distance", "unmatched_reason",
  "nearest_anywhere", "nearest_district", "nearest_distance",
]

fn row(entry: Entry) -> List<Text> {
  (partner, nearest) = (entry.comparison(), entry.nearest_anywhere)
  [
    entry.id,
    entry.district,
    partner?.id else "",
    partner.map(farm => farm.distance.to_fixed(4)) else "",
    entry.reason() else "",
    nearest?.id else "",
    nearest?.district else "",
    nearest.map(farm => farm.distance.to_fixed(4)) else "",
  ]
}

pub fn text(entries: [Entry]) -> Text {
  var writer = csv.Writer.for_people(',', line_ending: :lf)
  writer.write_row(columns)
  for entry in entries { writer.write_row(row(entry)) }
  writer.take_text()
}
