// Reads the officers' CSV file, and separates the later harvests from everything else.
import csv
import ./farms { Farm, Farms, Incomplete }

// One season's harvests, in the order of `Farms.enrolled` and `Farms.outside`.
pub data Harvest { name: Text, enrolled: List<F64?>, outside: List<F64?> }

pub data Survey { farms: Farms, harvests: List<Harvest>, ignored_columns: List<Text> }

pub type Problem =
  | not_csv(csv.ParseError)
  | missing_column(name: Text)
  | bad_cell(line: Int, column: Text, expected: Expected)
  | repeated_farm(line: Int, id: Text, first_line: Int)

// Within these amounts, sums of squares neither overflow nor vanish.
const smallest_amount = 1e-100
const largest_amount = 1e100

pub table Expected | description: Str {
  id               | "an id"
  yes_or_no        | "yes or no"
  number           | "a number such as 12.5, or a blank"
  not_negative     | "0 or more (leave an unknown value blank)"
  in_range         | "0, or a number from 1e-100 to 1e100"
}

pub fn Problem.message(self) -> Text {
  match self {
    :not_csv(error) => "{error}"
    :missing_column(name) => "there is no {name} column"
    :bad_cell(line, column, expected) => "line {line}: {column} should be {expected.description}"
    :repeated_farm(line, id, first_line) => "line {line}: farm {id} is also on line {first_line}"
  }
}

// The positions of the columns.
type Layout {
  farm: Int,
  district: Int,
  enrolled: Int,
  measurements: List<Int>,
  harvests: List<Int>,
}

// A column is only matched on if its name says that it's from before the lessons.
fn Layout.of(names: [Text]) -> Layout {
  farm = find_column(names, "farm")
  district = find_column(names, "district")
  enrolled = find_column(names, "enrolled")
  yields = columns_starting(names, "earlier_yield")
  if yields.is_empty() { fail Problem.missing_column("earlier_yield") }

  measurements = yields + [find_column(names, "tree_age"), find_column(names, "acreage")]
  Layout {
    farm,
    district,
    enrolled,
    measurements,
    harvests: columns_starting(names, "later_harvest"),
  }
}

fn find_column(names: [Text], wanted: Str) -> Int {
  names.find_where(name => name == wanted) else fail Problem.missing_column(wanted)
}

fn columns_starting(names: [Text], prefix: Str) -> List<Int> {
  List.filled_by(names.size, column => column).filter(column => names[column].starts_with(prefix))
}

fn Layout.is_used(self, column: Int) -> Bool {
  [@farm, @district, @enrolled].has(column) or @measurements.has(column) or @harvests.has(column)
}

fn bad_cell(reader: csv.Reader, column: Int, expected: Expected) -> Problem {
  :bad_cell(reader.line, reader.names[column], expected)
}

// Returns none if the value wasn't recorded.
fn read_amount(reader: csv.Reader, column: Int) -> F64? {
  cell = reader.row[column].trim()
  if cell.is_empty() or cell == "NA" { return none }

  amount = cell.to_float() else fail bad_cell(reader, column, :number)
  if amount < 0.0 { fail bad_cell(reader, column, :not_negative) }
  if amount != 0.0 and not smallest_amount <= amount <= largest_amount {
    fail bad_cell(reader, column, :in_range)
  }

  amount
}

fn read_yes_or_no(reader: csv.Reader, column: Int) -> Bool {
  match reader.row[column].trim().lower_ascii() {
    "yes" | "true" | "1" => true
    "no" | "false" | "0" => false
    else => fail bad_cell(reader, column, :yes_or_no)
  }
}

type Row { farm: Farm, harvests: List<F64?> }

// The enrolled farms, or the others, as they're read.
type Group { rows: List<Row> = [], incomplete: List<Incomplete> = [] }

fn Group.add(edit self, id: Str, reader: csv.Reader, layout: Layout) {
  district = reader.row[layout.district].trim()
  var blank: Int? = if district.is_empty() { layout.district } else { none }
  var measurements = List<F64>()
  for column in layout.measurements {
    if read_amount(reader, column) is some(amount) {
      measurements.push(amount)
    } else if blank is none {
      blank = column
    }
  }

  // A blank harvest doesn't make a farm incomplete, or harvests would decide who can be matched.
  harvests = layout.harvests.map(column => read_amount(reader, column))
  if blank is some(column) {
    @incomplete.push(Incomplete { id, district, blank_column: reader.names[column] })
  } else {
    @rows.push(Row { farm: Farm { id, district, measurements }, harvests })
  }
}

fn Group.sort(edit self) {
  @rows.sort_by(row => (row.farm.district[..], row.farm.id[..]))
  @incomplete.sort_by(farm => (farm.district[..], farm.id[..]))
}

fn farms_of(take rows: List<Row>) -> List<Farm> {
  var farms = List<Farm>()
  for row in take rows { farms.push(take row.farm) }
  farms
}

fn read_groups(edit reader: csv.Reader, layout: Layout) -> (Group, Group) {
  var enrolled = Group {}, outside = Group {}, lines = Map<Text, Int>()
  while reader.next() {
    if reader.row.all(cell => cell.is_blank()) { continue }

    id = reader.row[layout.farm].trim()
    if id.is_empty() { fail bad_cell(reader, layout.farm, :id) }
    first_line = lines.get_or_insert(id, reader.line)
    if first_line != reader.line { fail Problem.repeated_farm(reader.line, id, first_line) }

    edit group = if read_yes_or_no(reader, layout.enrolled) { enrolled } else { outside }
    group.add(id, reader, layout)
  }

  enrolled.sort()
  outside.sort()
  (enrolled, outside)
}

fn read_table(text: Str) -> Survey {
  var reader = csv.named_reader(text, ',')
  reader.rename_columns(name => name.trim().lower_ascii().replace(" ", "_"))
  layout = Layout.of(reader.names)
  (enrolled, outside) = read_groups(edit reader, layout)

  var harvests = List<Harvest>()
  for season, column in layout.harvests {
    harvests.push(Harvest {
      name: reader.names[column],
      enrolled: enrolled.rows.map(row => row.harvests[season]),
      outside: outside.rows.map(row => row.harvests[season]),
    })
  }

  var ignored_columns = List<Text>()
  for column, name in reader.names {
    if not layout.is_used(column) and not name.is_empty() { ignored_columns.push(name) }
  }

  farms = Farms {
    measurement_names: layout.measurements.map(column => reader.names[column]),
    enrolled: farms_of(take enrolled.rows),
    outside: farms_of(take outside.rows),
    incomplete_enrolled: take enrolled.incomplete,
    incomplete_outside: take outside.incomplete,
  }

  Survey { farms, harvests, ignored_columns }
}

pub fn parse(text: Str) -> Survey {
  read_table(text) catch csv.ParseError(error) { fail Problem.not_csv(error) }
}
