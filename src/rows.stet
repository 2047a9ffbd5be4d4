// Reads the rows of the officers' CSV file into columns, in the file's own order.
import csv
import unicode
import ./columns { Column }
import ./ids { Ids }

pub type Problem =
  | not_csv(csv.ParseError)
  | missing_column(name: Text)
  | bad_cell(line: Int, column: Text, expected: Expected)
  | repeated_farm(line: Int, id: Text, first_line: Int)

// Within these amounts, sums of squares neither overflow nor vanish.
const smallest_amount = 1e-100
const largest_amount = 1e100

pub table Expected | description: Str {
  id               | "an id"
  yes_or_no        | "yes or no"
  number           | "a number such as 12.5, or a blank"
  not_negative     | "0 or more (leave an unknown value blank)"
  in_range         | "0, or a number from 1e-100 to 1e100"
}

pub fn Problem.message(self) -> Text {
  match self {
    :not_csv(error) => "{error}"
    :missing_column(name) => "there is no {name} column"
    :bad_cell(line, column, expected) => "line {line}: {column} should be {expected.description}"
    :repeated_farm(line, id, first_line) => "line {line}: farm {id} is also on line {first_line}"
  }
}

// The columns' names, and the positions of those that are used.
pub data Layout {
  names: List<Text>,
  farm: Int,
  district: Int,
  enrolled: Int,
  measurements: List<Int>,
  harvests: List<Int>,
}

// Each run of spaces inside a heading, with any underscores that touch it, becomes one underscore.
fn name_in(heading: Str) -> Text {
  var name = "", is_in_run = false
  for char in unicode.trim(heading).chars {
    if char.is_space() {
      while name.ends_with("_") { _ = name.pop() }
      name.push('_')
      is_in_run = true
    } else if char != '_' or not is_in_run {
      name.push_char(char.lower_ascii())
      is_in_run = false
    }
  }

  name
}

// A column is only matched on if its name says that it's from before the lessons.
fn Layout.of(names: [Text]) -> Layout {
  farm = find_column(names, "farm")
  district = find_column(names, "district")
  enrolled = find_column(names, "enrolled")
  yields = columns_starting(names, "earlier_yield")
  if yields.is_empty() { fail Problem.missing_column("earlier_yield") }

  measurements = yields + [find_column(names, "tree_age"), find_column(names, "acreage")]
  Layout {
    names,
    farm,
    district,
    enrolled,
    measurements,
    harvests: columns_starting(names, "later_harvest"),
  }
}

fn find_column(names: [Text], wanted: Str) -> Int {
  names.find_where(name => name == wanted) else fail Problem.missing_column(wanted)
}

fn columns_starting(names: [Text], prefix: Str) -> List<Int> {
  List.filled_by(names.size, column => column).filter(column => names[column].starts_with(prefix))
}

pub fn Layout.is_used(self, column: Int) -> Bool {
  [@farm, @district, @enrolled].has(column) or @measurements.has(column) or @harvests.has(column)
}

fn bad_cell(reader: csv.Reader, layout: Layout, column: Int, expected: Expected) -> Problem {
  :bad_cell(reader.line, layout.names[column], expected)
}

// Trims a district or a number, which comes out empty if it wasn't recorded.
fn recorded_in(untrimmed: Str) -> Str {
  cell = unicode.trim(untrimmed)
  if cell == "NA" { "" } else { cell }
}

// Returns a NaN if the value wasn't recorded.
pub fn amount_in(untrimmed: Str) -> F64 {
  cell = recorded_in(untrimmed)
  if cell.is_empty() { return F64.nan() }

  amount = cell.to_float() else fail Expected.number
  if amount < 0.0 { fail Expected.not_negative }
  if amount != 0.0 and not smallest_amount <= amount <= largest_amount { fail Expected.in_range }
  amount
}

fn read_amount(reader: csv.Reader, layout: Layout, column: Int) -> F64 {
  amount_in(reader.row[column]) catch expected { fail bad_cell(reader, layout, column, expected) }
}

pub fn yes_or_no_in(cell: Str) -> Bool? {
  match unicode.trim(cell).lower_ascii() {
    "yes" | "true" | "1" => true
    "no" | "false" | "0" => false
    else => none
  }
}

// A row's district is a position in `district_names`, which are in the order that they were met.
pub data Rows {
  ids: Ids = Ids.new(),
  district_names: Map<Text, u32> = Map(),
  districts: List<u32> = [],
  enrolled: List<Bool> = [],
  measurements: List<Column> = [],
  harvests: List<Column> = [],
}

pub spec fn Rows.district_name(self, row: Int) -> Text {
  @district_names.keys().get(@districts.get(row) else 0) else ""
}

pub spec fn Rows.is_enrolled(self, row: Int) -> Bool { @enrolled.get(row) else false }

fn Rows.number_of(edit self, district: Str) -> u32 {
  next = u32(@district_names.size)
  @district_names.get_or_insert(district, next)
}

pub fn Rows.district_in(edit self, cell: Str) -> u32 { @number_of(recorded_in(cell)) }

pub fn Rows.append(edit self, more: Rows) {
  numbers = more.district_names.map((name, _) => @number_of(name))
  for district in more.districts { @districts.push(numbers[district]) }
  @ids.append(more.ids)
  @enrolled.extend(more.enrolled)
  for index, edit column in @measurements { column.append(more.measurements[index]) }
  for index, edit column in @harvests { column.append(more.harvests[index]) }
}

// Skips any blank rows, and returns false if no other is left.
fn next_row(edit reader: csv.Reader) -> Bool {
  while reader.next() {
    if not reader.row.all(cell => cell.is_blank()) { return true }
  }

  false
}

// The library's `named_reader` would take a blank row for the header, or refuse it for its width.
fn read_names(edit reader: csv.Reader) -> List<Text> {
  if not next_row(edit reader) { return [] }

  names = reader.row.map(heading => name_in(heading))
  named = names.filter(name => not name.is_empty())
  if Set.of(named).size < named.size {
    fail csv.ParseError { line: reader.line, kind: :duplicate_column }
  }

  names
}

fn read_rows(edit reader: csv.Reader, layout: Layout) -> Rows {
  var rows = Rows {}, lines = Map<Text, Int>()
  var measurements = layout.measurements.map(_ => List<F64>())
  var harvests = layout.harvests.map(_ => List<F64>())
  while next_row(edit reader) {
    if reader.row.size != layout.names.size {
      fail csv.ParseError { line: reader.line, kind: :wrong_cell_count }
    }

    id = unicode.trim(reader.row[layout.farm])
    if id.is_empty() { fail bad_cell(reader, layout, layout.farm, :id) }
    first_line = lines.get_or_insert(id, reader.line)
    if first_line != reader.line { fail Problem.repeated_farm(reader.line, id, first_line) }

    rows.ids.push(id)
    is_enrolled = yes_or_no_in(reader.row[layout.enrolled])
      else fail bad_cell(reader, layout, layout.enrolled, :yes_or_no)
    rows.enrolled.push(is_enrolled)
    district = rows.district_in(reader.row[layout.district])
    rows.districts.push(district)
    for index, column in layout.measurements {
      measurements[index].push(read_amount(reader, layout, column))
    }

    for index, column in layout.harvests {
      harvests[index].push(read_amount(reader, layout, column))
    }
  }

  rows.measurements = measurements.map(amounts => Column.of(amounts))
  rows.harvests = harvests.map(amounts => Column.of(amounts))
  rows
}

pub fn parse(text: Str) -> (Layout, Rows) {
  {
    var reader = csv.reader(text, ',')
    layout = Layout.of(read_names(edit reader))
    rows = read_rows(edit reader, layout)
    (layout, rows)
  } catch csv.ParseError(error) {
    fail Problem.not_csv(error)
  }
}
