// What it means for the farms to be the file's rows, for use in claims.
part of survey

spec fn standing_of(given: Rows, screen: Screen, row: Int) -> Standing {
  is_set_aside = screen.sets_aside(given, row)
  if given.is_enrolled(row) {
    if is_set_aside { :set_aside_enrolled } else { :enrolled }
  } else if is_set_aside {
    :set_aside_outside
  } else {
    :outside
  }
}

pub spec fn without_harvests(given: Rows) -> Rows { Rows { ..given, harvests: [] } }

// The farm has the row's id and measurements, and is filed under the district that the row names.
pub spec fn is_row(group: Group, farm: Int, district_names: [Text], given: Rows, row: Int) -> Bool {
  group.ids.id(farm) == given.ids.id(row)
    and (every district, name in district_names {
      if group.is_in(farm, district) { name == given.district_name(row) }
    })
    and group.measurements.size == given.measurements.size
    and every nth, column in given.measurements {
      identical(group.measurements[nth].value(farm), column.value(row))
    }
}

// The group has all the rows of this standing, and no others.
pub spec fn is_group_of(
  group: Group,
  district_names: [Text],
  given: Rows,
  screen: Screen,
  standing: Standing,
) -> Bool {
  group.is_cut_into(district_names.size)
    and (every farm in 0..group.size() {
      any row in 0..given.ids.size() {
        standing_of(given, screen, row) == standing
          and is_row(group, farm, district_names, given, row)
      }
    })
    and every row in 0..given.ids.size() {
      if standing_of(given, screen, row) == standing {
        any farm in 0..group.size() { is_row(group, farm, district_names, given, row) }
      }
    }
}

// It has the row's id and district, and the row really has the fault that it's blamed for.
spec fn is_listing_of(
  farm: SetAside,
  district_names: [Text],
  given: Rows,
  screen: Screen,
  layout: Layout,
  row: Int,
) -> Bool {
  farm.id.bytes == given.ids.id(row)
    and district_names.get(farm.district) == given.district_name(row)
    and screen.has_fault(given, layout, row, farm.fault)
}

spec fn are_set_aside_rows(
  farms: [SetAside],
  district_names: [Text],
  given: Rows,
  screen: Screen,
  layout: Layout,
) -> Bool {
  (every farm in farms {
    any row in 0..given.ids.size() {
      standing_of(given, screen, row) is :set_aside_enrolled
        and is_listing_of(farm, district_names, given, screen, layout, row)
    }
  })
    and every row in 0..given.ids.size() {
      if standing_of(given, screen, row) is :set_aside_enrolled {
        any farm in farms {
          is_listing_of(farm, district_names, given, screen, layout, row)
        }
      }
    }
}

spec fn are_distinct(names: [Text]) -> Bool {
  every later, name in names {
    every earlier in 0..later { names[earlier] != name }
  }
}

// No enrolled row is lost or listed twice, and no farm is made up or filed in the wrong place.
pub spec fn are_the_rows(farms: Farms, given: Rows, screen: Screen, layout: Layout) -> Bool {
  are_distinct(farms.district_names)
    and is_group_of(farms.enrolled, farms.district_names, given, screen, :enrolled)
    and is_group_of(farms.outside, farms.district_names, given, screen, :outside)
    and are_set_aside_rows(farms.set_aside_enrolled, farms.district_names, given, screen, layout)
    and farms.enrolled.size() + farms.set_aside_enrolled.size
      == range_list(0, given.ids.size()).count(row => given.is_enrolled(row))
}

// Each farm's harvest is that of the row with its id.
pub spec fn are_harvests_of(harvests: Column, group: Group, ids: Ids, by_row: Column) -> Bool {
  every farm in 0..group.size() {
    any row in 0..ids.size() {
      group.ids.id(farm) == ids.id(row) and identical(harvests.value(farm), by_row.value(row))
    }
  }
}
