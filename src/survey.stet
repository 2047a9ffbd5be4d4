// Sorts the file's rows into groups, and separates the later harvests from everything else.
part filing, proofs/survey

import parallel
import ./buckets { Buckets }
import ./columns { Column }
import ./farms { Farms, Group, SetAside }
import ./id_order
import ./ids { Ids }
import ./rows { Layout, Rows }
import ./screening { Fault, Screen }

// One season's harvests, in the order of `Farms.enrolled` and `Farms.outside`.
pub data Harvest { name: Text, enrolled: Column, outside: Column }

pub data Survey { farms: Farms, harvests: List<Harvest>, ignored_columns: List<Text> }

pub type Standing = enrolled | outside | set_aside_enrolled | set_aside_outside

// By whether a farm is set aside, and then by whether it's enrolled.
const standings: [[Standing; 2]; 2] = [
  [:outside, :enrolled],
  [:set_aside_outside, :set_aside_enrolled],
]

// The rows' numbers, sorted by standing, then by district and then by id.
type Sorted { district_names: List<Text>, rows: Buckets }

// `ranks` has the position in `district_names` of each of the rows' own districts.
fn fill_classes(edit classes: [u32], first: Size, given: Rows, screen: Screen, ranks: [Int]) {
  claim every offset, class in classes {
    row = first + offset
    row < given.districts.size
      and given.districts[row] < ranks.size
      and class == Int(standing_of(given, screen, row)) * ranks.size + ranks[given.districts[row]]
  }

  is_set_aside = screen.flags_for(given, first, classes.size)
  for offset, edit class in classes {
    standing = standings[Int(is_set_aside[offset])][Int(given.enrolled[first + offset])]
    class = u32(Int(standing) * ranks.size + ranks[given.districts[first + offset]])
  }
}

// Numbers each row's standing and district together, in the order that they're sorted in.
fn classes_of(given: Rows, screen: Screen, district_names: [Text]) -> List<u32> {
  proved require district_names.size == given.district_names.size
  claim every row, class in result { is_class_of(class, given, screen, row, district_names) }

  ranks = given.district_names.keys().map(name => rank_of(name, district_names))
  var classes = List.filled(given.districts.size, u32(0))
  classes.parallel_chunks(8192, (first, edit part) => {
    fill_classes(edit part, first, given, screen, ranks)
  })

  classes
}

fn rank_of(name: Str, sorted_names: [Text]) -> Int {
  claim 0 <= result < sorted_names.size and sorted_names[result] == name

  rank = sorted_names.partition_point(other => other < name)
  if sorted_names[rank] != name { panic("the names are sorted") }
  rank
}

fn Sorted.of(given: Rows, screen: Screen, by_id: [u32]) -> Sorted {
  proved require is_permutation(by_id.map(row => Int(row)), range_list(0, given.ids.size()))
  claim result.is_of(given, screen) and are_distinct(result.district_names)

  district_names = given.district_names.keys().sorted()
  classes = {
    by_row = classes_of(given, screen, district_names)
    parallel.map(by_id, row => by_row[row])
  }

  class_count = Standing.all.size * district_names.size
  sorted = Sorted {
    district_names,
    rows: buckets.sort_as(by_id.size, class_count, nth => classes[nth], nth => by_id[nth]),
  }

  spec keys = classes.map(class => Int(class))
  prove keys == range_list(0, by_id.size).map(nth => Int(classes[nth]))
  prove by_id == range_list(0, by_id.size).map(nth => by_id[nth])
  proof classes_sort_rows(sorted, given, screen, keys, by_id)
  sorted
}

// Where each district's rows of this standing start, and where the last one's end.
fn Sorted.starts_of(self, standing: Standing) -> [u32] {
  @rows.starts[Int(standing) * @district_names.size..][..@district_names.size + 1]
}

fn Sorted.rows_of(self, standing: Standing) -> [u32] {
  claim result == @listed(standing)

  starts = @starts_of(standing)
  @rows.order[starts[0]..starts[starts.size - 1]]
}

fn Sorted.group(self, standing: Standing, ids: Ids) -> Group {
  starts = @starts_of(standing)
  Group {
    ids: ids.select(@rows_of(standing)),
    starts: starts.map(start => Size(start - starts[0])),
    measurements: [],
  }
}

// Takes the ids, so that they're freed as soon as they've been shared out.
fn Sorted.groups(self, take ids: Ids) -> (Group, Group) {
  claim @has_ids_of(result.0, :enrolled, old ids) and @has_ids_of(result.1, :outside, old ids)

  (@group(:enrolled, ids), @group(:outside, ids))
}

// Returns the enrolled farms' columns and the outside farms', and frees each one as it goes.
fn Sorted.split(self, take columns: List<Column>) -> (List<Column>, List<Column>) {
  claim @has_columns_of(result.0, :enrolled, old columns)
    and @has_columns_of(result.1, :outside, old columns)

  var enrolled = List<Column>(), outside = List<Column>()
  for column in take columns {
    enrolled.push(column.select(@rows_of(:enrolled)))
    outside.push(column.select(@rows_of(:outside)))
  }

  (enrolled, outside)
}

fn Sorted.set_aside_enrolled(self, given: Rows, screen: Screen, layout: Layout) -> List<SetAside> {
  claim result.size == @listed(:set_aside_enrolled).size
  claim every nth, row in @listed(:set_aside_enrolled) {
    is_listing_of(result[nth], @district_names, given, screen, layout, row)
  }

  names = given.district_names.keys()
  @rows_of(:set_aside_enrolled).map(row => SetAside {
    id: given.ids.at(row),
    district: rank_of(names[given.districts[row]], @district_names),
    fault: screen.fault_of(given, layout, names, row),
  })
}

fn Sorted.set_aside_outside(self, given: Rows, screen: Screen, layout: Layout) -> Map<Fault, Int> {
  names = given.district_names.keys()
  var counts = Map<Fault, Int>()
  for row in @rows_of(:set_aside_outside) {
    counts.increment(screen.fault_of(given, layout, names, row))
  }

  counts
}

fn Sorted.farms(self, take given: Rows, screen: Screen, layout: Layout) -> Farms {
  proved require @is_of(given, screen) and are_distinct(@district_names)
  claim are_the_rows(result, old given, screen, layout)
  claim @has_ids_of(result.enrolled, :enrolled, (old given).ids)
    and @has_ids_of(result.outside, :outside, (old given).ids)

  (set_aside_enrolled, set_aside_outside) = parallel.both_complete(
    () => @set_aside_enrolled(given, screen, layout),
    () => @set_aside_outside(given, screen, layout),
  )

  (given.districts, given.enrolled) = ([], [])
  (enrolled, outside) = @groups(take given.ids)
  (of_enrolled, of_outside) = @split(take given.measurements)
  farms = Farms {
    measurement_names: layout.measurements.map(column => layout.names[column]),
    district_names: @district_names,
    enrolled: Group { ..enrolled, measurements: of_enrolled },
    outside: Group { ..outside, measurements: of_outside },
    set_aside_enrolled,
    set_aside_outside,
  }

  proof group_is_its_rows(self, old given, screen, farms.enrolled, :enrolled)
  proof group_is_its_rows(self, old given, screen, farms.outside, :outside)
  proof set_aside_are_their_rows(self, old given, screen, layout, farms.set_aside_enrolled)
  farms
}

fn Sorted.harvests(self, layout: Layout, take columns: List<Column>) -> List<Harvest> {
  claim result.size == (old columns).size
  claim every nth, harvest in result {
    layout.harvests.get(nth) is some(place)
      and layout.names.get(place) == harvest.name
      and harvest.enrolled.is_selection((old columns)[nth], @listed(:enrolled))
      and harvest.outside.is_selection((old columns)[nth], @listed(:outside))
  }

  var harvests = List<Harvest>()
  for nth, column in take columns {
    harvests.push(Harvest {
      name: layout.names[layout.harvests[nth]],
      enrolled: column.select(@rows_of(:enrolled)),
      outside: column.select(@rows_of(:outside)),
    })
  }

  harvests
}

fn ignored_columns_of(layout: Layout) -> List<Text> {
  var ignored = List<Text>()
  for column, name in layout.names {
    if not layout.is_used(column) and not name.is_empty() { ignored.push(name) }
  }

  ignored
}

// Fails if an id is repeated.
pub fn Survey.of(layout: Layout, take given: Rows) -> Survey {
  claim if succeeds {
    known = without_harvests(old given)
    are_the_rows(result.farms, known, Screen.of(known), layout)
  }

  // Each harvest stays with its farm, under its own column's name.
  claim if succeeds {
    (ids, by_row) = ((old given).ids, (old given).harvests)
    result.harvests.size == by_row.size and every nth, harvest in result.harvests {
      layout.harvests.get(nth) is some(place)
        and layout.names.get(place) == harvest.name
        and are_harvests_of(harvest.enrolled, result.farms.enrolled, ids, by_row[nth])
        and are_harvests_of(harvest.outside, result.farms.outside, ids, by_row[nth])
    }
  }

  harvests = replace(edit given.harvests, [])
  by_id = id_order.rows_of(given.ids)
  screen = Screen.of(given)
  sorted = Sorted.of(given, screen, by_id)
  proof listed_rows(sorted, given, screen, :enrolled)
  proof listed_rows(sorted, given, screen, :outside)
  Survey {
    farms: sorted.farms(given, screen, layout),
    harvests: sorted.harvests(layout, harvests),
    ignored_columns: ignored_columns_of(layout),
  }
}

// Whatever the harvests are, the rows give the same farms.
pub proof fn harvests_change_no_farm(layout: Layout, given: Rows, others: List<Column>) {
  claim if Survey.of(layout, given) returns first {
    if Survey.of(layout, Rows { ..given, harvests: others }) returns second {
      identical(first.farms, second.farms)
    }
  }
}

pub fn parse(text: Str) -> Survey {
  (layout, given) = rows.parse(text)
  Survey.of(layout, given) catch id_order.Repeated {} { panic("the reader refuses a repeated id") }
}
