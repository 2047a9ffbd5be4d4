import ./samples { farms_with_acres }

fn outcomes_of(farms: Farms) -> List<Outcome> {
  match_farms(farms, Draw.of(farms), Space.of(farms), single_use)
}

const single_use = Limits { reuse: 1, max_distance: 1.0 }

test "farms are measured across districts, but only paired within them" {
  farms = farms_with_acres(
    [("East", 1.0), ("North", 2.0), ("West", 3.0), ("West", 3.1), ("West", 20.0)],
    [("Coast", 1.0), ("East", 9.0), ("East", 2.0), ("West", 4.0)],
  )

  (outcomes, anywhere) =
    (outcomes_of(farms), nearest_anywhere(farms, Draw.of(farms), Space.of(farms)))
  expect outcomes[0] is :matched(2, _)
  expect outcomes[1] == :unmatched(:no_outside_farms)
  expect outcomes[2] == :unmatched(:close_ones_used_up)
  expect outcomes[3] is :matched(3, _)
  expect outcomes[4] is :unmatched(:none_close_enough(_))
  expect anywhere[0] == Hit { index: 0, squared_distance: 0.0 }
  expect anywhere[4]?.index == 1
}

test "either group may be empty" {
  expect outcomes_of(farms_with_acres([], [("East", 1.0)])).is_empty()
  alone = farms_with_acres([("East", 1.0)], [])
  expect outcomes_of(alone) == [:unmatched(:no_outside_farms)]
  expect nearest_anywhere(alone, Draw.of(alone), Space.of(alone)) == [none]
}

test "the last check refuses each kind of wrong answer" {
  farms =
    farms_with_acres([("East", 1.0), ("East", 1.0)], [("East", 1.0), ("East", 1.0), ("West", 1.0)])

  first = Outcome.matched(0, 0.0)
  expect obeys_limits([first, :matched(1, 1.0)], farms, single_use)
  expect not obeys_limits([first], farms, single_use)
  (outside, distance) = each((0, 0.0), (2, 0.0), (3, 0.0), (1, 1.5), (1, F64.nan()))
  expect not obeys_limits([first, :matched(outside, distance)], farms, single_use)
}
