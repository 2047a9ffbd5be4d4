// Sorts the file's rows into groups, and separates the later harvests from everything else.
import parallel
import ./buckets { Buckets }
import ./columns { Column }
import ./farms { District, Farms, Group, Incomplete }
import ./id_order
import ./ids { Ids }
import ./rows { Layout, Rows }

// One season's harvests, in the order of `Farms.enrolled` and `Farms.outside`.
pub data Harvest { name: Text, enrolled: Column, outside: Column }

pub data Survey { farms: Farms, harvests: List<Harvest>, ignored_columns: List<Text> }

type Standing = enrolled | outside | incomplete_enrolled | incomplete_outside

// By whether a farm is incomplete, and then by whether it's enrolled.
const standings: [[Standing; 2]; 2] = [
  [:outside, :enrolled],
  [:incomplete_outside, :incomplete_enrolled],
]

// The rows' numbers, sorted by standing, then by district and then by id.
type Sorted { district_names: List<Text>, rows: Buckets }

// A blank harvest doesn't make a farm incomplete, or harvests would decide who can be matched.
fn blank_column(given: Rows, layout: Layout, row: Size, district: Str) -> Int? {
  if district.is_empty() { return layout.district }

  layout.measurements[try given.measurements.find_where(column => column.is_blank(row))]
}

// Numbers each row's standing and district together, in the order that they're sorted in.
fn classes_of(given: Rows, district_names: [Text]) -> List<u32> {
  ranks =
    given.district_names.map((name, _) => district_names.partition_point(other => other < name))
  nameless = given.district_names.get("") else u32.max_value()
  var classes = List.filled(given.districts.size, u32(0))
  classes.parallel_chunks(8192, (first, edit part) => {
    var incomplete = given.districts[first..][..part.size].map(district => district == nameless)
    for column in given.measurements { column.flag_blanks(edit incomplete, first) }
    for offset, edit class in part {
      standing = standings[Int(incomplete[offset])][Int(given.enrolled[first + offset])]
      class = u32(Int(standing) * ranks.size + ranks[given.districts[first + offset]])
    }
  })

  classes
}

fn Sorted.of(given: Rows, by_id: [u32]) -> Sorted {
  district_names = given.district_names.keys().sorted()
  classes = {
    by_row = classes_of(given, district_names)
    parallel.map(by_id, row => by_row[row])
  }

  class_count = Standing.all.size * district_names.size
  Sorted {
    district_names,
    rows: buckets.sort_as(by_id.size, class_count, nth => classes[nth], nth => by_id[nth]),
  }
}

// Where each district's rows of this standing start, and where the last one's end.
fn Sorted.starts_of(self, standing: Standing) -> [u32] {
  @rows.starts[Int(standing) * @district_names.size..][..@district_names.size + 1]
}

fn Sorted.rows_of(self, standing: Standing) -> [u32] {
  starts = @starts_of(standing)
  @rows.order[starts[0]..starts[starts.size - 1]]
}

fn Sorted.group(self, standing: Standing, ids: Ids) -> Group {
  starts = @starts_of(standing)
  Group {
    ids: ids.select(@rows_of(standing)),
    starts: starts.map(start => Size(start - starts[0])),
    measurements: [],
  }
}

// Takes the ids, so that they're freed as soon as they've been shared out.
fn Sorted.groups(self, take ids: Ids) -> (Group, Group) {
  (@group(:enrolled, ids), @group(:outside, ids))
}

fn Sorted.split(self, take column: Column) -> (Column, Column) {
  (column.select(@rows_of(:enrolled)), column.select(@rows_of(:outside)))
}

fn Sorted.each_incomplete(
  self,
  given: Rows,
  layout: Layout,
  standing: Standing,
  visit: fn(Size, District, Str),
) {
  starts = @starts_of(standing)
  for district, name in @district_names {
    for row in @rows.order[starts[district]..starts[district + 1]] {
      column = blank_column(given, layout, row, name) else panic("it's incomplete")
      visit(row, district, layout.names[column])
    }
  }
}

fn Sorted.incomplete_enrolled(self, given: Rows, layout: Layout) -> List<Incomplete> {
  var farms = List<Incomplete>()
  @each_incomplete(given, layout, :incomplete_enrolled, (row, district, column) => {
    farms.push(Incomplete { id: given.ids.at(row), district, blank_column: column })
  })

  farms
}

fn Sorted.incomplete_outside(self, given: Rows, layout: Layout) -> Map<Text, Int> {
  var counts = Map<Text, Int>()
  @each_incomplete(given, layout, :incomplete_outside, (_, _, column) => counts.increment(column))
  counts
}

fn ignored_columns_of(layout: Layout) -> List<Text> {
  var ignored = List<Text>()
  for column, name in layout.names {
    if not layout.is_used(column) and not name.is_empty() { ignored.push(name) }
  }

  ignored
}

// Fails if an id is repeated.
pub fn Survey.of(layout: Layout, take given: Rows) -> Survey {
  sorted = Sorted.of(given, id_order.rows_of(given.ids))
  (given.districts, given.enrolled) = ([], [])
  (incomplete_enrolled, incomplete_outside) = parallel.both_complete(
    () => sorted.incomplete_enrolled(given, layout),
    () => sorted.incomplete_outside(given, layout),
  )

  (enrolled, outside) = sorted.groups(take given.ids)
  var farms = Farms {
    measurement_names: layout.measurements.map(column => layout.names[column]),
    district_names: sorted.district_names,
    enrolled,
    outside,
    incomplete_enrolled,
    incomplete_outside,
  }

  for column in take given.measurements {
    (of_enrolled, of_outside) = sorted.split(column)
    farms.enrolled.measurements.push(of_enrolled)
    farms.outside.measurements.push(of_outside)
  }

  var harvests = List<Harvest>()
  for column in take given.harvests {
    (of_enrolled, of_outside) = sorted.split(column)
    name = layout.names[layout.harvests[harvests.size]]
    harvests.push(Harvest { name, enrolled: of_enrolled, outside: of_outside })
  }

  Survey { farms, harvests, ignored_columns: ignored_columns_of(layout) }
}

pub fn parse(text: Str) -> Survey {
  (layout, given) = rows.parse(text)
  Survey.of(layout, given) catch id_order.Repeated {} { panic("the reader refuses a repeated id") }
}
