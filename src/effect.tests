import math
import random

type PairHarvests { outside: Size, enrolled_harvest: F64, outside_harvest: F64 }

// One measurement of the farms in each pair.
type Measured { enrolled: List<F64>, outside: List<F64> }

fn side_of(columns: [List<F64>]) -> Side {
  Side { columns: columns.map(amounts => Column.of(amounts)) }
}

fn estimate_from(pairs: [PairHarvests], measurements: [Measured]) -> Effect? {
  estimate(Pairs {
    outside_farms: pairs.map(each => u32(each.outside)),
    enrolled: side_of(
      measurements.map(each => each.enrolled) + [pairs.map(each => each.enrolled_harvest)]
    ),
    outside: side_of(
      measurements.map(each => each.outside) + [pairs.map(each => each.outside_harvest)]
    ),
  })
}

fn pair(outside: Size, enrolled_harvest: F64, outside_harvest: F64) -> PairHarvests {
  PairHarvests { outside, enrolled_harvest, outside_harvest }
}

fn estimated(pairs: [PairHarvests]) -> Effect {
  estimate_from(pairs, []) else panic("too few clusters")
}

// Student's sleep data, whose paired t interval is in many textbooks.
fn sleep_pairs() -> List<PairHarvests> {
  first = [0.7, -1.6, -0.2, -1.2, -0.1, 3.4, 3.7, 0.8, 0.0, 2.0]
  second = [1.9, 0.8, 1.1, 0.1, -0.1, 4.4, 5.5, 1.6, 4.6, 3.4]
  List.filled_by(10, index => pair(index, second[index], first[index]))
}

test "with no reuse, it's the paired t interval" {
  found = estimated(sleep_pairs())
  expect found.enrolled_mean.is_near(2.33, 1e-9) and found.outside_mean.is_near(0.75, 1e-9)
  expect found.difference.is_near(1.58, 1e-9)
  expect found.low.is_near(0.7001142, 1e-6) and found.high.is_near(2.4598858, 1e-6)
}

test "using the same outside farms again doesn't narrow the interval" {
  once = estimated(sleep_pairs())
  thrice = estimated(sleep_pairs() + sleep_pairs() + sleep_pairs())
  expect thrice.low.is_near(once.low, 1e-9) and thrice.high.is_near(once.high, 1e-9)
}

test "clusters of different sizes, worked by hand" {
  // Harvests with a variance of 1 would give each residual one of 6/9 + 8/9, and the mean one of
  // 8/9. The residuals are -3 and 3, so the mean's is 8/9 * 9 / (14/9).
  found = estimated([pair(0, 1.0, 0.0), pair(1, 6.0, 0.0), pair(0, 2.0, 0.0)])
  expect found.difference == 3.0 and found.standard_error.is_near((36.0 / 7.0).sqrt(), 1e-9)
}

test "what's left of the gap between the measurements doesn't pass for an effect" {
  // A harvest is 10 for each acre, less 2 for each year, and the lessons add 5.
  acres = Measured { enrolled: [2.0, 2.5, 4.0, 7.0], outside: [1.0, 2.0, 4.0, 6.0] }
  years = Measured { enrolled: [1.0, 4.0, 2.0, 8.0], outside: [2.0, 3.0, 3.0, 9.0] }
  pairs = List.filled_by(
    4,
    index => pair(
      index,
      10.0 * acres.enrolled[index] - 2.0 * years.enrolled[index] + 5.0,
      10.0 * acres.outside[index] - 2.0 * years.outside[index],
    ),
  )

  found = estimate_from(pairs, [acres, acres, years]) else panic("there are four clusters")
  expect found.explained.is_near(7.25, 1e-9) and found.difference.is_near(5.0, 1e-9)
  expect found.standard_error < 1e-9
}

test "one outside farm isn't enough, however often it's used" {
  expect estimate_from([], []) is none
  expect estimate_from([pair(7, 1.0, 0.0), pair(7, 2.0, 0.0), pair(7, 4.0, 0.0)], []) is none
}

test "about 95% of intervals hold the true difference when farms are reused" {
  var rng = random.new(4), covered = 0
  for _ in 0..1000 {
    var pairs = List<PairHarvests>()
    for outside in 0..20 {
      outside_harvest = 500.0 + 50.0 * rng.normal()
      for _ in 0..rng.between(1, 5) {
        pairs.push(pair(outside, 540.0 + 50.0 * rng.normal(), outside_harvest))
      }
    }

    found = estimated(pairs)
    if found.low <= 40.0 <= found.high { covered += 1 }
  }

  expect 930 <= covered <= 970
}

test "the interval holds when one outside farm is in most of the pairs" {
  var rng = random.new(5), covered = 0
  for _ in 0..400 {
    shared_harvest = 500.0 + 30.0 * rng.normal()
    pairs = List.filled_by(60, nth => {
      outside_harvest = if nth < 40 { shared_harvest } else { 500.0 + 30.0 * rng.normal() }
      pair(max(nth, 39), 540.0 + 30.0 * rng.normal(), outside_harvest)
    })

    found = estimated(pairs)
    if found.low <= 40.0 <= found.high { covered += 1 }
  }

  expect covered >= 368
}

// All that's known of some pairs before the harvest. The outside farms are numbered from 0.
type Design { farm_count: Size, outside_farms: List<Size>, measurements: List<Measured> = [] }

// Some farms are used once, some a few times and some far more often.
fn any_reuse(edit rng: random.Rng) -> Design {
  farm_count = 2 + rng.below(12)
  var outside_farms = List<Size>()
  for farm in 0..farm_count {
    most = [1, 1, 1, 3, 3, 40][rng.below(6)]
    outside_farms.grow_by(1 + rng.below(most), farm)
  }

  rng.shuffle(edit outside_farms)
  Design { farm_count, outside_farms }
}

fn Design.harvest_count(self) -> Size { @farm_count + @outside_farms.size }

// The outside farms' harvests come first, and then the enrolled ones'.
fn Design.effect_of(self, harvests: [F64]) -> Effect {
  pairs = List.filled_by(@outside_farms.size, nth => {
    pair(@outside_farms[nth], harvests[@farm_count + nth], harvests[@outside_farms[nth]])
  })

  estimate_from(pairs, @measurements) else panic("there are two outside farms")
}

// The estimate is linear in the harvests, and its squared standard error is quadratic. So giving
// each farm a unit of luck in turn adds up to exactly what they average when every farm has luck.
fn Design.expect_true_variance(self) {
  effects = List.filled_by(@harvest_count(), lucky => {
    @effect_of(List.filled_by(@harvest_count(), farm => if farm == lucky { 1.0 } else { 0.0 }))
  })

  actual = math.sum_of(effects, found => found.difference.powi(2))
  reported = math.sum_of(effects, found => found.standard_error.powi(2))
  expect (reported / actual).is_near(1.0, 1e-6)
}

// The harvests are all luck, so about 15 of these intervals should leave out 0.
fn Design.expect_few_false_effects(self, edit rng: random.Rng) {
  effects =
    List.filled_by(300, _ => @effect_of(List.filled_by(@harvest_count(), _ => rng.normal())))
  expect effects.count(found => not found.low <= 0.0 <= found.high) <= 27
}

test "the standard error is the estimate's real one, however the farms are reused" (seed: Int) {
  var rng = random.new(seed)
  any_reuse(edit rng).expect_true_variance()
}

test "luck rarely passes for an effect, however the farms are reused" {
  set_time_limit(120s)
  var rng = random.new(each(0..12))
  any_reuse(edit rng).expect_few_false_effects(edit rng)
}

// The measurements mostly agree with each other. In each, the enrolled farms are all ahead or all
// behind by some amount, give or take `scatter`.
fn Design.measure(edit self, edit rng: random.Rng, scatter: F64) {
  vigors = List.filled_by(@farm_count, _ => rng.normal())
  for _ in 0..1 + rng.below(4) {
    (amounts, lead) = (vigors.map(vigor => 9.0 + vigor + 0.1 * rng.normal()), 0.2 * rng.normal())
    outside = @outside_farms.map(farm => amounts[farm])
    enrolled = outside.map(amount => amount + lead + scatter * rng.normal())
    @measurements.push(Measured { enrolled, outside })
  }
}

test "the standard error is the estimate's real one, whatever gap is corrected for" (seed: Int) {
  var rng = random.new(seed)
  var design = any_reuse(edit rng)
  design.measure(edit rng, 0.0)
  design.expect_true_variance()
}

test "luck rarely passes for an effect, whatever gap is corrected for" {
  set_time_limit(120s)
  var rng = random.new(each(0..12))
  var design = any_reuse(edit rng)
  design.measure(edit rng, 0.05)
  design.expect_few_false_effects(edit rng)
}
