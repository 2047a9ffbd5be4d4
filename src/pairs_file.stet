// The list that officers take to the field, with a row for each enrolled farm.
import csv
import parallel
import ./farms { Farms }
import ./figures
import ./roll_call { Entry, RollCall }
import ./survey { Harvest }

// The columns that tell of the matching, in their order. Any harvests' columns follow them.
type Heading =
  | farm
  | district
  | comparison
  | distance
  | unmatched_reason
  | nearest_anywhere
  | nearest_district
  | nearest_distance
  | trimmed_reason

fn headings_for(roll: RollCall) -> List<Heading> {
  Heading.all.filter(heading => heading != :trimmed_reason or roll.trimming.percent > 0)
}

// A farm's cells, made plainly. It's used for the rows that may need escaping, and `add_unescaped`
// is tested against it.
fn row(entry: Entry, farms: Farms, headings: [Heading]) -> List<Text> {
  (partner, nearest) = (entry.comparison(), entry.nearest_anywhere)
  headings.map(heading => match heading {
    :farm => entry.id_text()
    :district => farms.district_names[entry.district]
    :comparison => partner.map(farm => farms.outside.ids.at(farm.outside)) else ""
    :distance => partner.map(farm => farm.distance.to_fixed(4)) else ""
    :unmatched_reason => entry.reason() else ""
    :nearest_anywhere => nearest.map(farm => farms.outside.ids.at(farm.outside)) else ""
    :nearest_district =>
      nearest.map(farm => farms.district_names[farms.outside.district_of(farm.outside)]) else ""
    :nearest_distance => nearest.map(farm => farm.distance.to_fixed(4)) else ""
    :trimmed_reason => entry.trimmed.map(reason => reason.text(farms)) else ""
  })
}

// Joins the cells, with no line ending. It quotes those that need it, and guards any that a
// spreadsheet would run.
fn escaped(cells: [Text]) -> Text {
  var writer = csv.Writer.for_people(',', line_ending: :lf)
  writer.write_row(cells)
  var joined = writer.take_text()
  _ = joined.pop()
  joined
}

const letter_or_digit = ascii_set_where(c => c is 'a'..='z' | 'A'..='Z' | '0'..='9')
const joiner = ascii_set("-_./")

// True of ids such as F0123 and GH-ASH/12, which `escaped` would leave as they are. It quotes
// a cell that starts with ID, which Excel could take for another kind of file.
inline fn is_ordinary(id: [u8]) -> Bool {
  var all_fit = true, may_join = false
  for byte in id {
    is_word = letter_or_digit.has(byte)
    all_fit = all_fit & (is_word | (may_join & joiner.has(byte)))
    may_join = is_word
  }

  all_fit and not id.starts_with("ID")
}

inline fn digit(number: Int, place: Int) -> u8 { u8('0' + number / place % 10) }

// Adds `distance.to_fixed(4)`, which is only called if it's large or too near a tie to be sure of.
inline fn add_distance(edit out: List<u8>, distance: F64) {
  claim (old out).is_prefix_of(out)

  scaled = distance * 10_000.0
  rounded = scaled.round()
  if not 0.0 <= rounded < 100_000.0 or (scaled - rounded).abs() > 0.4999 {
    return out.extend(distance.to_fixed(4))
  }

  units = rounded.to_int() else panic("it's small")
  out.extend([
    digit(units, 10_000),
    '.',
    digit(units, 1000),
    digit(units, 100),
    digit(units, 10),
    digit(units, 1),
  ])
}

// `ordinary_districts` says whose names `escaped` would leave as they are.
type Sheet {
  roll: read RollCall,
  headings: List<Heading>,
  harvests: [Harvest],
  ordinary_districts: List<Bool>,
}

fn Sheet.of(roll: RollCall, harvests: [Harvest]) -> Sheet {
  ordinary_districts = roll.farms.district_names.map(name => escaped([name, ""]) == "{name},")
  Sheet { roll, headings: headings_for(roll), harvests, ordinary_districts }
}

// The cells start with the farm's id and district, and then have its comparison or its reason.
spec fn accounts_for(cells: [u8], entry: Entry, farms: Farms) -> Bool {
  outcome = match entry.comparison() {
    some(partner) => copy farms.outside.ids.id(partner.outside)
    none => [',', ','] + (entry.reason() else "").bytes
  }

  farms.district_names.get(entry.district) is some(district)
    and cells.starts_with(entry.id + [','] + district.bytes + [','] + outcome + [','])
}

// Adds the row without making a Text of each cell. Returns false if one of them may need escaping.
inline fn Sheet.add_unescaped(self, edit out: List<u8>, entry: Entry) -> Bool {
  claim if result and (old out).is_empty() { accounts_for(out, entry, @roll.farms) }

  // A reason for trimming has a column's name in it, which could be anything.
  if entry.trimmed is not none { return false }

  (outside, district_names) = (@roll.farms.outside, @roll.farms.district_names)
  nearest = entry.nearest_anywhere else return false
  partner = entry.comparison()
  partner_id = if partner is some(farm) { outside.ids.bytes_at(farm.outside) } else { "".bytes }
  nearest_id = outside.ids.bytes_at(nearest.outside)
  nearest_district = outside.district_of(nearest.outside)
  if not (is_ordinary(entry.id)
      and is_ordinary(partner_id)
      and is_ordinary(nearest_id)
      and @ordinary_districts[entry.district]
      and @ordinary_districts[nearest_district]) {
    return false
  }

  add_cell(edit out, entry.id)
  add_cell(edit out, district_names[entry.district])
  add_cell(edit out, partner_id)
  if partner is some(farm) { add_distance(edit out, farm.distance) }
  out.push(',')
  if partner is none { out.extend(entry.reason() else "") }
  out.push(',')
  add_cell(edit out, nearest_id)
  add_cell(edit out, district_names[nearest_district])
  add_distance(edit out, nearest.distance)

  // The farm wasn't trimmed, so any heading that's left gets an empty cell.
  out.grow_by(@headings.size - 1 - Int(Heading.nearest_distance), ',')
  true
}

inline fn add_cell(edit out: List<u8>, cell: [u8]) {
  out.extend(cell)
  out.push(',')
}

const rows_per_part = 1024
const usual_row_size = 80
const rows_ahead = 16

// The farm's cells under `headings`, joined and ready to write.
fn Sheet.matching_cells(self, number: Size) -> List<u8> {
  claim accounts_for(result, @roll.entry(number), @roll.farms)
    or result == escaped(row(@roll.entry(number), @roll.farms, @headings)).bytes

  @roll.prefetch(number + rows_ahead)
  entry = @roll.entry(number)
  var out = List<u8>()
  out.reserve_exact(usual_row_size)
  if @add_unescaped(edit out, entry) { return out }

  escaped(row(entry, @roll.farms, @headings)).into_bytes()
}

// A figure is a plain number, which needs no escaping.
fn harvest_cells(amounts: (F64, F64)?) -> Text {
  (own, other) = amounts else return ",,"
  "{figures.text(own)},{figures.text(other)},{figures.difference(own, other)}"
}

// Each harvest's names are escaped by themselves, since one odd name can get all those beside it
// quoted.
fn Sheet.header_line(self) -> List<u8> {
  var line = escaped(@headings.map(heading => "{heading.name}"))
  for harvest in @harvests {
    line.push(',')
    line.add(escaped([harvest.name, "comparison_{harvest.name}", "difference_{harvest.name}"]))
  }

  line.push('\n')
  line.into_bytes()
}

fn Sheet.line(self, number: Size) -> List<u8> {
  // Harvests change none of the other cells, and add just the figures of the farm's own pair.
  claim result
    == @matching_cells(number)
      + range_list(0, @harvests.size).flat_map(nth => {
        [','] + harvest_cells(@roll.harvests_of(number, @harvests, nth)).bytes
      })
      + ['\n']

  var line = @matching_cells(number)
  for nth in 0..@harvests.size {
    line.push(',')
    line.extend(harvest_cells(@roll.harvests_of(number, @harvests, nth)))
  }

  line.push('\n')
  line
}

fn Sheet.part_from(self, start: Size) -> List<u8> {
  claim result
    == range_list(start, min(start + rows_per_part, @roll.size())).flat_map(number => @line(number))

  var out = List<u8>()
  out.reserve_exact(usual_row_size * rows_per_part)
  for number in start..min(start + rows_per_part, @roll.size()) { out.extend(@line(number)) }
  out
}

// Returns the file in parts, which are made on all cores. `harvests` are all of the survey's, or
// none if the file isn't to have their columns.
pub fn parts_of(roll: RollCall, harvests: [Harvest]) -> List<List<u8>> {
  // The parts after the header follow on from each other, and reach the last enrolled farm.
  claim result.size > 0 and (result.size - 1) * rows_per_part >= roll.size()
  claim every nth in 1..result.size {
    result[nth] == Sheet.of(roll, harvests).part_from((nth - 1) * rows_per_part)
  }

  sheet = Sheet.of(roll, harvests)
  var parts = parallel.filled_by(
    roll.size().ceil_div(rows_per_part),
    nth => sheet.part_from(nth * rows_per_part),
  )
  parts.insert(0, sheet.header_line())
  parts
}
