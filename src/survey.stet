// Sorts the file's rows into groups, and separates the later harvests from everything else.
import parallel
import ./buckets { Buckets }
import ./columns { Column }
import ./farms { District, Farms, Group, Incomplete }
import ./id_order
import ./rows { Layout, Rows }

// One season's harvests, in the order of `Farms.enrolled` and `Farms.outside`.
pub data Harvest { name: Text, enrolled: Column, outside: Column }

pub data Survey { farms: Farms, harvests: List<Harvest>, ignored_columns: List<Text> }

type Standing = enrolled | outside | incomplete_enrolled | incomplete_outside

// The rows' numbers, sorted by standing, then by district and then by id.
type Sorted { district_names: List<Text>, rows: Buckets }

// A blank harvest doesn't make a farm incomplete, or harvests would decide who can be matched.
fn blank_column(given: Rows, layout: Layout, row: Size, district: Str) -> Int? {
  if district.is_empty() { return layout.district }

  layout.measurements[try given.measurements.find_where(column => column.is_blank(row))]
}

fn Sorted.of(given: Rows, layout: Layout, by_id: [u32]) -> Sorted {
  met = given.district_names.keys()
  district_names = met.sorted()
  ranks = met.map(name => district_names.partition_point(other => other < name))
  classes = parallel.filled_by(by_id.size, row => {
    district = given.districts[row]
    standing: Standing = match (
      blank_column(given, layout, row, met[district]),
      given.enrolled[row],
    ) {
      (none, true) => :enrolled
      (none, false) => :outside
      (some(_), true) => :incomplete_enrolled
      (some(_), false) => :incomplete_outside
    }

    u32(Int(standing) * met.size + ranks[district])
  })

  var sorted = buckets.sort(by_id.size, Standing.all.size * met.size, nth => classes[by_id[nth]])
  for edit row in sorted.order { row = by_id[row] }
  Sorted { district_names, rows: sorted }
}

// Where each district's rows of this standing start, and where the last one's end.
fn Sorted.starts_of(self, standing: Standing) -> [u32] {
  @rows.starts[Int(standing) * @district_names.size..][..@district_names.size + 1]
}

fn Sorted.rows_of(self, standing: Standing) -> [u32] {
  starts = @starts_of(standing)
  @rows.order[starts[0]..starts[starts.size - 1]]
}

fn Sorted.group(self, given: Rows, standing: Standing) -> Group {
  (members, starts) = (@rows_of(standing), @starts_of(standing))
  Group {
    ids: given.ids.select(members),
    starts: starts.map(start => Size(start - starts[0])),
    measurements: parallel.map(given.measurements, column => column.select(members)),
  }
}

fn Sorted.each_incomplete(
  self,
  given: Rows,
  layout: Layout,
  standing: Standing,
  visit: fn(Size, District, Str),
) {
  starts = @starts_of(standing)
  for district, name in @district_names {
    for row in @rows.order[starts[district]..starts[district + 1]] {
      column = blank_column(given, layout, row, name) else panic("it's incomplete")
      visit(row, district, layout.names[column])
    }
  }
}

fn Sorted.farms(self, given: Rows, layout: Layout) -> Farms {
  var incomplete_enrolled = List<Incomplete>(), incomplete_outside = Map<Text, Int>()
  @each_incomplete(given, layout, :incomplete_enrolled, (row, district, column) => {
    incomplete_enrolled.push(Incomplete { id: given.ids.at(row), district, blank_column: column })
  })

  @each_incomplete(given, layout, :incomplete_outside, (_, _, column) => {
    incomplete_outside.increment(column)
  })

  Farms {
    measurement_names: layout.measurements.map(column => layout.names[column]),
    district_names: @district_names,
    enrolled: @group(given, :enrolled),
    outside: @group(given, :outside),
    incomplete_enrolled,
    incomplete_outside,
  }
}

// Fails if an id is repeated.
pub fn Survey.of(layout: Layout, given: Rows) -> Survey {
  sorted = Sorted.of(given, layout, id_order.rows_of(given.ids))
  harvests = parallel.filled_by(layout.harvests.size, season => Harvest {
    name: layout.names[layout.harvests[season]],
    enrolled: given.harvests[season].select(sorted.rows_of(:enrolled)),
    outside: given.harvests[season].select(sorted.rows_of(:outside)),
  })

  var ignored_columns = List<Text>()
  for column, name in layout.names {
    if not layout.is_used(column) and not name.is_empty() { ignored_columns.push(name) }
  }

  Survey { farms: sorted.farms(given, layout), harvests, ignored_columns }
}

pub fn parse(text: Str) -> Survey {
  (layout, given) = rows.parse(text)
  Survey.of(layout, given) catch id_order.Repeated {} { panic("the reader refuses a repeated id") }
}
