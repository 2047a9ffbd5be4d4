import ./samples { farms_with_acres }

const single_use = Limits { reuse: 1, max_distance: 1.0 }

test "farms are measured across districts, but only paired within them" {
  farms = farms_with_acres(
    [("East", 1.0), ("North", 2.0), ("West", 3.0), ("West", 3.1), ("West", 20.0)],
    [("Coast", 1.0), ("East", 9.0), ("East", 2.0), ("West", 4.0)],
  )

  found = match_farms(farms, single_use)
  expect found.outcomes[0] is :matched(2, _)
  expect found.outcomes[1] == :unmatched(:no_outside_farms)
  expect found.outcomes[2] == :unmatched(:close_ones_used_up)
  expect found.outcomes[3] is :matched(3, _)
  expect found.outcomes[4] is :unmatched(:none_close_enough(_))
  expect found.nearest_anywhere[0] == Hit { index: 0, squared_distance: 0.0 }
  expect found.nearest_anywhere[4]?.index == 1
}

test "either group may be empty" {
  expect match_farms(farms_with_acres([], [("East", 1.0)]), single_use).outcomes.is_empty()
  alone = match_farms(farms_with_acres([("East", 1.0)], []), single_use)
  expect alone.outcomes == [:unmatched(:no_outside_farms)] and alone.nearest_anywhere == [none]
}

test "the last check refuses each kind of wrong answer" {
  farms =
    farms_with_acres([("East", 1.0), ("East", 1.0)], [("East", 1.0), ("East", 1.0), ("West", 1.0)])

  first = Outcome.matched(0, 0.0)
  expect obeys_limits([first, :matched(1, 1.0)], farms, single_use)
  expect not obeys_limits([first], farms, single_use)
  (outside, distance) = each((0, 0.0), (2, 0.0), (3, 0.0), (1, 1.5), (1, F64.nan()))
  expect not obeys_limits([first, :matched(outside, distance)], farms, single_use)
}
