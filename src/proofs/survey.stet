part of survey

// The class has the row's own standing, and the district that the row names.
spec fn is_class_of(
  class: Int,
  given: Rows,
  screen: Screen,
  row: Int,
  district_names: [Text],
) -> Bool {
  district = class - Int(standing_of(given, screen, row)) * district_names.size
  0 <= district < district_names.size and district_names[district] == given.district_name(row)
}

// Every row is there, and each is in its own class.
spec fn Sorted.is_of(self, given: Rows, screen: Screen) -> Bool {
  (order, starts, districts) = (@rows.order, @rows.starts, @district_names.size)
  starts.size == 4 * districts + 1
    and (every later, start in starts {
      start <= order.size and every earlier in 0..later { starts[earlier] <= start }
    })
    and (every class in 0..4 * districts {
      every at in Int(starts[class])..Int(starts[class + 1]) {
        order[at] < given.ids.size()
          and is_class_of(class, given, screen, order[at], @district_names)
      }
    })
    and (every row in 0..given.ids.size() { @has(row, standing_of(given, screen, row)) })
    and starts[districts] - starts[0] + starts[3 * districts] - starts[2 * districts]
      == range_list(0, given.ids.size()).count(row => given.is_enrolled(row))
}

spec fn Sorted.has(self, row: Int, standing: Standing) -> Bool {
  first = Int(standing) * @district_names.size
  @rows.starts.size == 4 * @district_names.size + 1 and any at, found in @rows.order {
    found == row and @rows.starts[first] <= at < @rows.starts[first + @district_names.size]
  }
}

proof fn classes_sort_rows(sorted: Sorted, given: Rows, screen: Screen, keys: [Int], by_id: [u32]) {
  require is_permutation(by_id.map(row => Int(row)), range_list(0, given.ids.size()))
  require sorted.rows.starts.size == 4 * sorted.district_names.size + 1
  require sorted.rows.sorts(keys, by_id)
  require every nth, key in keys {
    is_class_of(key, given, screen, by_id[nth], sorted.district_names)
  }

  claim sorted.is_of(given, screen)

  spec (order, starts, districts) =
    (sorted.rows.order, sorted.rows.starts, sorted.district_names.size)
  spec numbers = by_id.map(row => Int(row))
  prove every later in 0..starts.size {
    every earlier in 0..later { starts[earlier] <= starts[later] }
  }

  prove every class in 0..4 * districts {
    every at in Int(starts[class])..Int(starts[class + 1]) {
      at < order.size
        and order[at] < given.ids.size()
        and is_class_of(class, given, screen, order[at], sorted.district_names)
    }
  } by {
    buckets.bucket_has_only_its_own(sorted.rows, keys, by_id, class, at)
  }

  prove every nth in 0..keys.size {
    sorted.has(by_id[nth], standing_of(given, screen, by_id[nth]))
  } by {
    buckets.place_is_in_bucket(keys, nth)
  }

  enrolled_classes(keys, numbers, given, screen, sorted.district_names)
}

proof fn enrolled_classes(keys: [Int], numbers: [Int], given: Rows, screen: Screen, names: [Text]) {
  require keys.size == numbers.size
  require every nth, key in keys { is_class_of(key, given, screen, numbers[nth], names) }
  claim buckets.count_below(keys, names.size)
      - buckets.count_below(keys, 0)
      + buckets.count_below(keys, 3 * names.size)
      - buckets.count_below(keys, 2 * names.size)
    == numbers.count(row => given.is_enrolled(row))

  if keys.size > 0 {
    enrolled_classes(keys[..keys.size - 1], numbers[..keys.size - 1], given, screen, names)
  }
}

spec fn Sorted.start(self, standing: Standing, district: Int) -> Int {
  @rows.starts.get(Int(standing) * @district_names.size + district) else 0
}

// What `rows_of` returns.
spec fn Sorted.listed(self, standing: Standing) -> [u32] {
  @rows.order.slice(@start(standing, 0), @start(standing, @district_names.size)) else []
}

spec fn Sorted.has_ids_of(self, group: Group, standing: Standing, ids: Ids) -> Bool {
  group.size() == @listed(standing).size
    and (every farm, row in @listed(standing) { group.ids.id(farm) == ids.id(row) })
    and group.starts.size == @district_names.size + 1
    and every district, start in group.starts {
      start == @start(standing, district) - @start(standing, 0)
    }
}

spec fn Sorted.has_columns_of(
  self,
  columns: [Column],
  standing: Standing,
  whole: [Column],
) -> Bool {
  columns.size == whole.size
    and every nth, column in columns { column.is_selection(whole[nth], @listed(standing)) }
}

// The district whose class has this place in the list.
spec fn Sorted.district_at(self, standing: Standing, nth: Int, below: Int) -> Int {
  decreases max(below, 0)
  claim if below >= 0 and 0 <= nth < @start(standing, below) - @start(standing, 0) {
    0 <= result < below
      and @start(standing, result) <= @start(standing, 0) + nth < @start(standing, result + 1)
  }

  if below <= 0 or @start(standing, below - 1) <= @start(standing, 0) + nth {
    below - 1
  } else {
    @district_at(standing, nth, below - 1)
  }
}

proof fn listed_row(
  sorted: Sorted,
  given: Rows,
  screen: Screen,
  standing: Standing,
  nth: Int,
  district: Int,
) {
  require sorted.is_of(given, screen),
    0 <= nth < sorted.listed(standing).size,
    0 <= district < sorted.district_names.size
  require sorted.start(standing, district)
    <= sorted.start(standing, 0) + nth
    < sorted.start(standing, district + 1)

  spec row = sorted.listed(standing)[nth]
  claim row < given.ids.size()
    and standing_of(given, screen, row) == standing
    and sorted.district_names[district] == given.district_name(row)

  spec class = Int(standing) * sorted.district_names.size + district
  prove is_class_of(class, given, screen, row, sorted.district_names)
}

proof fn listed_rows(sorted: Sorted, given: Rows, screen: Screen, standing: Standing) {
  require sorted.is_of(given, screen)

  spec listed = sorted.listed(standing)
  claim listed.size
    == sorted.start(standing, sorted.district_names.size) - sorted.start(standing, 0)
  claim every nth, row in listed {
    row < given.ids.size() and standing_of(given, screen, row) == standing
  } by {
    listed_row(
      sorted,
      given,
      screen,
      standing,
      nth,
      sorted.district_at(standing, nth, sorted.district_names.size),
    )
  }

  claim every row in 0..given.ids.size() {
    if standing_of(given, screen, row) == standing {
      any nth in 0..listed.size { listed[nth] == row }
    }
  }
}

proof fn group_is_its_rows(
  sorted: Sorted,
  given: Rows,
  screen: Screen,
  group: Group,
  standing: Standing,
) {
  require sorted.is_of(given, screen), sorted.has_ids_of(group, standing, given.ids)
  require sorted.has_columns_of(group.measurements, standing, given.measurements)
  claim is_group_of(group, sorted.district_names, given, screen, standing)
  claim group.size()
    == sorted.start(standing, sorted.district_names.size) - sorted.start(standing, 0)

  spec listed = sorted.listed(standing)
  listed_rows(sorted, given, screen, standing)
  prove every farm in 0..listed.size {
    every district in 0..sorted.district_names.size {
      if group.is_in(farm, district) {
        sorted.district_names[district] == given.district_name(listed[farm])
      }
    }
  } by {
    listed_row(sorted, given, screen, standing, farm, district)
  }

  prove every farm, row in listed { is_row(group, farm, sorted.district_names, given, row) }
}

proof fn set_aside_are_their_rows(
  sorted: Sorted,
  given: Rows,
  screen: Screen,
  layout: Layout,
  farms: [SetAside],
) {
  spec listed = sorted.listed(:set_aside_enrolled)

  require sorted.is_of(given, screen), farms.size == listed.size
  require every nth, row in listed {
    is_listing_of(farms[nth], sorted.district_names, given, screen, layout, row)
  }

  claim are_set_aside_rows(farms, sorted.district_names, given, screen, layout)
  claim farms.size
    == sorted.start(:set_aside_enrolled, sorted.district_names.size)
      - sorted.start(:set_aside_enrolled, 0)

  listed_rows(sorted, given, screen, :set_aside_enrolled)
}
