import ./samples { farms_with_acres }

const usual = Standard { max_difference: 0.1, max_variance_ratio: 2.0 }

fn contrast_of(name: Str, enrolled: [F64], outside: [F64]) -> Contrast {
  contrast(name, Column.of(enrolled), Column.of(outside))
}

test "a contrast, worked by hand" {
  // The variances are 1 and 7, so the pooled standard deviation is 2.
  expect contrast_of("acreage", [1.0, 2.0, 3.0], [1.0, 2.0, 6.0]) == Contrast {
    name: "acreage",
    enrolled_mean: 2.0,
    outside_mean: 3.0,
    difference: -0.5,
    variance_ratio: 1.0 / 7.0,
  }
}

test "the limits are inclusive, and apply in both directions" {
  (narrow, wide) = ([1.0, 2.0, 3.0], [1.0, 2.0, 6.0])
  found = each(contrast_of("", narrow, wide), contrast_of("", wide, narrow))
  expect found.meets(Standard { max_difference: 0.5, max_variance_ratio: 7.0 })
  expect not found.meets(Standard { max_difference: 0.49, max_variance_ratio: 7.0 })
  expect not found.meets(Standard { max_difference: 0.5, max_variance_ratio: 6.9 })
}

test "groups with no spread are only alike if they're equal" {
  expect contrast_of("", [0.1, 0.1, 0.1], [0.1, 0.1]).meets(usual)
  expect not contrast_of("", [1.0, 1.0], [1.01, 1.01]).meets(usual)
  expect not contrast_of("", [2.0, 2.0], [1.0, 3.0]).meets(usual)
  expect not contrast_of("", [1.0, 3.0], [2.0, 2.0]).meets(usual)
}

test "a reused farm counts each time, and a wild unmatched one hides no gap" {
  farms = farms_with_acres(
    [("East", 3.0), ("East", 3.0), ("East", 6.0), ("East", 9000.0)],
    [("East", 1.0), ("East", 4.0), ("East", 9000.0)],
  )

  found = compare(farms, [0, 1, 2], [0, 0, 1]) else panic("there are three pairs")
  expect found.contrasts[0].outside_mean == 2.0 and found.contrasts[0].variance_ratio == 1.0
  expect not found.meets(usual)
  expect compare(farms, [0], [0]) is none
}
