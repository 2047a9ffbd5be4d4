import random
import ./samples {
  SampleFarm, as_csv, column_of, farms_with_acres, sample_farms, scramble_harvests, usual_standard,
}

const twice = Limits { reuse: 2, max_distance: 1.0 }

// Any one interval may miss, so this judges many surveys.
test "recovers the true effect from farms that chose to enroll" {
  var total = 0.0, covered = 0
  for seed in 0..100 {
    var rng = random.new(seed)
    found =
      run(survey.parse(as_csv(sample_farms(edit rng, 1000))), twice, usual_standard).comparison
    expect found.before is some(before) and before.contrasts[0].difference > 0.5
    [:estimated(_, gain)] = found.findings else panic("no estimate")
    expect gain.high - gain.low < 15.0
    total += gain.difference
    if gain.low <= 40.0 <= gain.high { covered += 1 }
  }

  expect (total / 100.0).is_near(40.0, 1.0) and covered >= 90
}

test "changing, blanking or sorting by the harvests changes no pair" (seed: Int, count: u8) {
  var rng = random.new(seed)
  var sample = sample_farms(edit rng, count / 2)
  first = run(survey.parse(as_csv(sample)), twice, usual_standard)

  scramble_harvests(edit rng, edit sample)
  sample.sort_by(farm => farm.harvest else 0.0)
  second = run(survey.parse(as_csv(sample)), twice, usual_standard)
  expect second.comparison.outcomes == first.comparison.outcomes
  expect second.nearest_anywhere == first.nearest_anywhere
  expect second.redundant_measurements == first.redundant_measurements
  expect second.comparison.after == first.comparison.after
}

// Works from the farms themselves, with whole numbers and none of the program's statistics.
fn is_gap_over_a_tenth(farms: Farms, pairs: [Pair], measurement: Int) -> Bool {
  enrolled = farms.enrolled.measurements[measurement].amounts()
  outside = farms.outside.measurements[measurement].amounts()
  whole = pairs.map(
    pair => (
      enrolled[pair.enrolled].to_int() else panic("not whole"),
      outside[pair.outside].to_int() else panic("not whole"),
    )
  )

  n = whole.size
  (first, second) = (whole.sum(pair => pair.0), whole.sum(pair => pair.1))
  scatter = n * whole.sum(((a, b)) => a * a + b * b) - first * first - second * second
  200 * (n - 1) * (first - second) * (first - second) > n * scatter
}

test "an estimate never rests on groups whose means are far apart" (seed: Int, count: u8) {
  var rng = random.new(seed)
  var sample = sample_farms(edit rng, count)
  for edit farm in sample {
    if rng.chance(0.1) { farm.harvest = none }
  }

  given = survey.parse(as_csv(sample))
  found = run(given, twice, usual_standard).comparison
  if found.findings[0] is :estimated(used, _) {
    pairs = pairs_in(found.outcomes)
    harvest = given.harvests[0]
    (enrolled, outside) = (harvest.enrolled.amounts(), harvest.outside.amounts())
    harvested = pairs.filter(pair => {
      enrolled[pair.enrolled].is_finite() and outside[pair.outside].is_finite()
    })

    expect used == harvested.size
    for measurement in 0..3 {
      expect not is_gap_over_a_tenth(given.farms, pairs, measurement)
      expect not is_gap_over_a_tenth(given.farms, harvested, measurement)
    }
  }
}

test "pairs that lack a harvest are left out, and the rest are checked again" {
  // The first two pairs lean one way and the last two the other, so only all four are balanced.
  farms = farms_with_acres(
    [("A", 2.0), ("B", 4.0), ("C", 1.0), ("D", 3.0)],
    [("A", 1.0), ("B", 3.0), ("C", 2.0), ("D", 4.0)],
  )

  outside = column_of([1.0, 1.0, 1.0, 1.0])
  harvests = [
    Harvest { name: "all", enrolled: column_of([2.0, 3.0, 4.0, 7.0]), outside },
    Harvest { name: "level", enrolled: column_of([2.0, none, 4.0, none]), outside },
    Harvest { name: "leaning", enrolled: column_of([2.0, 3.0, none, none]), outside },
    Harvest { name: "one", enrolled: column_of([2.0, none, none, none]), outside },
  ]

  findings =
    run(Survey { farms, harvests, ignored_columns: [] }, twice, usual_standard).comparison.findings
  expect findings[0] is :estimated(4, gain) and gain.difference == 3.0
  expect findings[1] is :estimated(2, gain) and gain.difference == 2.0
  expect findings[2] is :harvested_too_different(2, _)
  expect findings[3] is :too_few_pairs
}

test "missing harvests can't rescue pairs that fail the standard" {
  farms =
    farms_with_acres([("A", 1.0), ("B", 5.0), ("C", 4.0)], [("A", 1.0), ("B", 5.0), ("C", 3.0)])

  harvests = [
    Harvest {
      name: "",
      enrolled: column_of([2.0, 3.0, none]),
      outside: column_of([1.0, 1.0, 1.0]),
    },
  ]
  expect run(
    Survey { farms, harvests, ignored_columns: [] },
    twice,
    usual_standard,
  ).comparison.findings == [:groups_too_different]
}

test "the interval holds when farmers enrolled after a small dip in yield" {
  set_time_limit(120s)
  var rng = random.new(6), estimates = 0, covered = 0
  for _ in 0..100 {
    // The two years mostly agree, so the dip is well within the standard for each of them.
    lines = List.filled_by(300, farm => {
      enrolled = F64(Int(farm < 60))
      first = 500.0 + 80.0 * rng.normal()
      second = first - 8.0 * enrolled + 3.0 * rng.normal()
      "{farm},East,{enrolled},{first},{second},9,2,{first + 40.0 * enrolled + 20.0 * rng.normal()}\n"
    })

    header = samples.header.replace("earlier_yield", "earlier_yield_1,earlier_yield_2")
    limits = Limits { reuse: 1, max_distance: 2.0 }
    found = run(survey.parse(header + lines.join("")), limits, usual_standard).comparison
    [:estimated(_, gain)] = found.findings else continue
    estimates += 1
    if gain.low <= 40.0 <= gain.high { covered += 1 }
  }

  expect estimates >= 50 and covered >= estimates * 9 / 10
}

test "the interval holds when farms are numbered village by village" {
  set_time_limit(120s)
  var rng = random.new(7), covered = 0
  for _ in 0..100 {
    // Each village of 20 has its own season, and the measurements are too coarse to show it.
    seasons = List.filled_by(30, _ => 40.0 * rng.normal())
    lines = List.filled_by(600, farm => {
      (enrolled, bags) = (F64(Int(rng.chance(0.15))), 4 + rng.below(2))
      harvest = 64.0 * F64(bags) + seasons[farm / 20] + 40.0 * enrolled + 10.0 * rng.normal()
      "F{farm.zero_pad(3)},East,{enrolled},{bags},15,{1 + rng.below(2)},{harvest}\n"
    })

    limits = Limits { reuse: 1, max_distance: 2.0 }
    found = run(survey.parse(samples.header + lines.join("")), limits, usual_standard).comparison
    [:estimated(_, gain)] = found.findings else panic("no estimate")
    if gain.low <= 40.0 <= gain.high { covered += 1 }
  }

  expect covered >= 90
}

// The pairs are loose, so that they often need trimming.
fn trimmed_study(sample: [SampleFarm], trim: Percent) -> Comparison {
  run(
    survey.parse(as_csv(sample)),
    Limits { reuse: 2, max_distance: 3.0 },
    usual_standard,
    trim,
  ).comparison
}

test "every allowance gives the same estimate or none, and trims no more than it allows" {
  var rescued = 0
  for seed in 0..20 {
    var rng = random.new(seed)
    sample = sample_farms(edit rng, 100)
    most = trimmed_study(sample, 50)
    (pairs, needed) = (pairs_in(most.outcomes).size, most.trimming.reasons.size)
    if needed > 0 { rescued += 1 }
    for trim in 0..50 {
      found = trimmed_study(sample, trim)
      expect found.outcomes == most.outcomes and found.after == most.after
      if 100 * needed <= trim * pairs {
        expect found.trimming.reasons == most.trimming.reasons and found.findings == most.findings
      } else {
        expect found.trimming.reasons.is_empty() and found.findings == [:groups_too_different]
      }
    }
  }

  expect rescued >= 5
}

test "changing or blanking the harvests changes no trimmed pair" (seed: Int, trim: Percent) {
  var rng = random.new(seed)
  var sample = sample_farms(edit rng, 100)
  first = trimmed_study(sample, trim)
  scramble_harvests(edit rng, edit sample)
  second = trimmed_study(sample, trim)
  expect second.trimming == first.trimming and second.kept == first.kept
}

test "a trimmed pair's harvest never reaches the estimate" (seed: Int) {
  var rng = random.new(seed)
  var sample = sample_farms(edit rng, 100)
  ids = survey.parse(as_csv(sample)).farms.enrolled.ids
  first = trimmed_study(sample, 50)
  for edit farm in sample {
    if first.trimming.reasons.any((at, _) => farm.known.starts_with("{ids.at(at)},")) {
      farm.harvest = if rng.chance(0.5) { none } else { 1e6 }
    }
  }

  expect trimmed_study(sample, 50).findings == first.findings
}
