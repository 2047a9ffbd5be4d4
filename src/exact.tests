import random
import ./audit { Totals }

fn sums_of(amounts: [F64], unit: Unit) -> Sums {
  var sums = Sums.new()
  for amount in amounts { sums.add(unit.count(amount)) }
  sums
}

fn imbalance_of(enrolled: [F64], outside: [F64]) -> Imbalance {
  unit = Unit.of(enrolled + outside)
  Imbalance.of(sums_of(enrolled, unit), sums_of(outside, unit))
}

test "amounts are counted in the last place that any of them has" {
  amounts = [3.25, 0.0, 400.0, 1e20]
  unit = Unit.of(amounts)
  expect amounts.map(amount => "{unit.count(amount)}")
    == ["325", "0", "40000", "1" + "0".repeat(22)]
}

test "an imbalance, worked by hand" {
  // The variances are 1 and 7, so the pooled standard deviation is 2.
  (narrow, wide) = ([1.0, 2.0, 3.0], [1.0, 2.0, 6.0])
  expect imbalance_of(narrow, wide)
    == Imbalance { difference: -0.5, ratio: 7.0, enrolled_varies_more: false }
  expect imbalance_of(wide, narrow)
    == Imbalance { difference: 0.5, ratio: 7.0, enrolled_varies_more: true }
}

test "groups with no spread are only alike if they're equal" {
  same = imbalance_of([0.1, 0.1], [0.1, 0.1])
  expect same.difference == 0.0 and same.ratio == 1.0
  apart = imbalance_of([0.1, 0.1], [0.2, 0.2])
  expect apart.difference == -F64.infinity() and apart.ratio == 1.0
  expect imbalance_of([2.0, 2.0], [1.0, 3.0]).ratio == F64.infinity()
}

test "amounts either side of the mean are equally far from it" {
  amounts = [3.1, 3.2, 3.3]
  unit = Unit.of(amounts)
  sums = sums_of(amounts, unit)
  expect amounts.map(amount => "{sums.deviation(unit.count(amount))}") == ["3", "0", "3"]
}

test "a wild amount that's taken out leaves nothing behind" {
  (usual, wild) = ([4.1, 0.30000000000000004, 7.0], each(1e100, 1e-100))
  unit = Unit.of(usual + [wild])
  var sums = sums_of(usual + [wild], unit)
  sums.remove(unit.count(wild))
  expect sums == sums_of(usual, unit)
}

type Exponent = Int where -100 <= it <= 85

test "the figures are the textbook's, and the same in any units and from any zero" (
  seed: Int,
  zero: u32,
  exponent: Exponent,
) {
  var rng = random.new(seed)
  n = 2 + rng.below(7)
  (enrolled, outside) = (List.filled_by(n, _ => rng.below(5)), List.filled_by(n, _ => rng.below(5)))
  found = imbalance_of(enrolled.map(amount => F64(amount)), outside.map(amount => F64(amount)))
  expect found == imbalance_of(
    enrolled.map(amount => F64.from_decimal(amount + zero, exponent)),
    outside.map(amount => F64.from_decimal(amount + zero, exponent)),
  )

  (a, b) = (Totals.of(enrolled), Totals.of(outside))
  expect found.enrolled_varies_more == (a.scatter > b.scatter)
  if min(a.scatter, b.scatter) > 0 {
    spread = ((a.variance() + b.variance()) / 2.0).sqrt()
    expect found.difference.is_near((a.mean() - b.mean()) / spread, 1e-9)
    expect found.ratio.is_near(
      F64(max(a.scatter, b.scatter)) / F64(min(a.scatter, b.scatter)),
      1e-9,
    )
  }
}
