import random
import ./audit { Totals }
import ./samples { farms_with_acres, usual_standard }

fn contrast_of(name: Str, enrolled: [F64], outside: [F64]) -> Contrast {
  contrast(name, Column.of(enrolled), Column.of(outside))
}

test "a contrast, worked by hand" {
  // The variances are 1 and 7, so the pooled standard deviation is 2.
  expect contrast_of("acreage", [1.0, 2.0, 3.0], [1.0, 2.0, 6.0]) == Contrast {
    name: "acreage",
    enrolled_mean: 2.0,
    outside_mean: 3.0,
    difference: -0.5,
    variance_ratio: 1.0 / 7.0,
  }
}

test "the limits are inclusive, and apply in both directions" {
  (narrow, wide) = ([1.0, 2.0, 3.0], [1.0, 2.0, 6.0])
  found = each(contrast_of("", narrow, wide), contrast_of("", wide, narrow))
  expect found.meets(Standard { max_difference: 0.5, max_variance_ratio: 7.0 })
  expect not found.meets(Standard { max_difference: 0.49, max_variance_ratio: 7.0 })
  expect not found.meets(Standard { max_difference: 0.5, max_variance_ratio: 6.9 })
}

test "groups with no spread are only alike if they're equal" {
  expect contrast_of("", [0.1, 0.1, 0.1], [0.1, 0.1]).meets(usual_standard)
  expect not contrast_of("", [1.0, 1.0], [1.01, 1.01]).meets(usual_standard)
  expect not contrast_of("", [2.0, 2.0], [1.0, 3.0]).meets(usual_standard)
  expect not contrast_of("", [1.0, 3.0], [2.0, 2.0]).meets(usual_standard)
}

test "a reused farm counts each time, and a wild unmatched one hides no gap" {
  farms = farms_with_acres(
    [("East", 3.0), ("East", 3.0), ("East", 6.0), ("East", 9000.0)],
    [("East", 1.0), ("East", 4.0), ("East", 9000.0)],
  )

  found = compare(farms, [0, 1, 2], [0, 0, 1]) else panic("there are three pairs")
  expect found.contrasts[0].outside_mean == 2.0 and found.contrasts[0].variance_ratio == 1.0
  expect not found.meets(usual_standard)
  expect compare(farms, [0], [0]) is none
}

// Each unit is stored in another way. The offset makes the spread small beside the mean.
fn contrast_in(enrolled: [Int], outside: [Int], per_unit: F64, offset: Int) -> Contrast {
  contrast_of(
    "",
    enrolled.map(amount => F64(amount + offset) / per_unit),
    outside.map(amount => F64(amount + offset) / per_unit),
  )
}

test "the figures and the verdict are those of exact arithmetic, even at a limit" (seed: Int) {
  var rng = random.new(seed)
  for _ in 0..100 {
    n = 2 + rng.below(7)
    (enrolled, outside) =
      (List.filled_by(n, _ => rng.below(5)), List.filled_by(n, _ => rng.below(5)))
    (a, b) = (Totals.of(enrolled), Totals.of(outside))
    per_unit = [1.0, 10.0, 7.0][rng.below(3)]
    offset = [0, 60_000][rng.below(2)]
    found = contrast_in(enrolled, outside, per_unit, offset)
    expect found.enrolled_mean.is_near(F64(a.sum + n * offset) / F64(n) / per_unit, 1e-9)
    expect found.outside_mean.is_near(F64(b.sum + n * offset) / F64(n) / per_unit, 1e-9)

    // The difference's square is `above / below`.
    gap = a.sum - b.sum
    (above, below) = (2 * (n - 1) * gap * gap, n * (a.scatter + b.scatter))
    if b.scatter > 0 {
      expect found.difference.is_near(F64(gap.sign()) * (F64(above) / F64(below)).sqrt(), 1e-8)
      expect found.variance_ratio.is_near(F64(a.scatter) / F64(b.scatter), 1e-8)
    }

    (tenths, factor) = ([0, 1, 5, 10][rng.below(4)], 1 + rng.below(3))
    standard = Standard { max_difference: F64(tenths) / 10.0, max_variance_ratio: F64(factor) }
    expect found.has_close_means(standard) == (100 * above <= tenths * tenths * below)
    expect found.has_close_variances(standard)
      == (a.scatter <= factor * b.scatter and b.scatter <= factor * a.scatter)
  }
}

test "rounding doesn't push a figure that's exactly at a limit past it" {
  (first, second) = each(
    ([9, 5, 4, 8, 6, 4, 5], [7, 8, 6, 9, 4, 4, 1]),
    ([4, 1, 3, 1, 8, 2, 6], [1, 3, 3, 5, 4, 4, 7]),
  )
  expect contrast_in(first, second, 1.0, 0).has_close_variances(usual_standard)
  expect contrast_in([8, 1, 4], [3, 9, 1], 1.0, 0).difference == 0.0
}

test "a large group's figures are those of exact arithmetic" {
  var rng = random.new(5)
  (enrolled, outside) =
    (List.filled_by(5003, _ => rng.below(900)), List.filled_by(20_001, _ => rng.below(800)))
  (a, b) = (Totals.of(enrolled), Totals.of(outside))
  spread = ((a.variance() + b.variance()) / 2.0).sqrt()
  found = contrast_in(enrolled, outside, each(1.0, 10.0, 7.0, 1e-90, 1e90), 0)
  expect found.difference.is_near((a.mean() - b.mean()) / spread, 1e-8)
  expect found.variance_ratio.is_near(a.variance() / b.variance(), 1e-8)
}
