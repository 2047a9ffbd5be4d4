// Runs the comparison in its order: match, check the balance, trim, and only then look at harvests.
import parallel
import ./balance { Balance, Standard, balance_of }
import ./columns { Column }
import ./draw { Draw }
import ./effect { Effect, Pairs, Side }
import ./farms { Farms, Group, Pair }
import ./matching
import ./pairing { Limits, Outcome }
import ./points { Hit }
import ./survey { Harvest, Survey }
import ./trimming { Percent, Trimming, kept_of }
import ./whitening { Space }

// `pairs` counts the kept pairs in which both farms have this harvest. Those are the ones that an
// estimate rests on, so they have to meet the standard too.
pub type Finding =
  | estimated(pairs: Size, effect: Effect)
  | only_one_comparison
  | too_few_pairs
  | groups_too_different
  | harvested_too_different(pairs: Size, balance: Balance)

// Whether the kept pairs meet the standard, and those that have this harvest do too.
pub fn Finding.may_show_harvests(self) -> Bool { self is :estimated(_, _) | :only_one_comparison }

// `before` compares all the usable farms, `after` the pairs, and `kept` those that weren't
// trimmed. `findings` has one item for each of the survey's harvests.
pub data Comparison {
  outcomes: List<Outcome>,
  before: Balance?,
  after: Balance?,
  trimming: Trimming,
  kept: Balance?,
  findings: List<Finding>,
}

pub data Study {
  comparison: Comparison,
  nearest_anywhere: List<Hit?>,
  redundant_measurements: List<Text>,
}

fn pairs_in(outcomes: [Outcome]) -> List<Pair> {
  // They're the pairs that were made, each once.
  claim result.size == outcomes.count(outcome => outcome is :matched(_, _))
  claim every pair in result {
    pair.enrolled < outcomes.size
      and outcomes[pair.enrolled] is :matched(outside, _)
      and outside == pair.outside
  }

  claim every nth in 1..result.size { result[nth - 1].enrolled < result[nth].enrolled }

  var pairs = List<Pair>()
  for enrolled, outcome in outcomes {
    if outcome is :matched(outside, _) {
      pairs.push(Pair { enrolled: u32(enrolled), outside: u32(outside) })
    }
  }

  pairs
}

fn with_both_harvests(pairs: [Pair], harvest: Harvest) -> List<Pair> {
  // Only a blank leaves a pair out. How large its harvests are never does.
  claim result == pairs.filter(pair => {
    harvest.enrolled.value(pair.enrolled) is not none
      and harvest.outside.value(pair.outside) is not none
  })

  pairs.filter(pair => {
    not harvest.enrolled.is_blank(pair.enrolled) and not harvest.outside.is_blank(pair.outside)
  })
}

fn side_of(group: Group, harvests: Column, members: [u32]) -> Side {
  Side {
    columns: parallel.map(group.measurements, column => column.select(members))
      + [harvests.select(members)],
  }
}

fn effect_of(harvest: Harvest, farms: Farms, harvested: [Pair]) -> Effect? {
  outside_farms = harvested.map(pair => pair.outside)
  enrolled = side_of(farms.enrolled, harvest.enrolled, harvested.map(pair => pair.enrolled))
  outside = side_of(farms.outside, harvest.outside, outside_farms)
  effect.estimate(Pairs { outside_farms, enrolled, outside })
}

spec fn is_within(found: Balance?, standard: Standard) -> Bool {
  found is some(checked) and every contrast in checked.contrasts {
    contrast.difference.abs() <= standard.max_difference
      and 1.0 / standard.max_variance_ratio <= contrast.variance_ratio
      and contrast.variance_ratio <= standard.max_variance_ratio
  }
}

spec fn earns_estimate(
  harvest: Harvest,
  farms: Farms,
  pairs: [Pair],
  after: Balance?,
  standard: Standard,
) -> Bool {
  harvested = with_both_harvests(pairs, harvest)
  is_within(after, standard)
    and is_within(balance_of(farms, harvested), standard)
    and any pair in harvested { pair.outside != harvested[0].outside }
}

// `pairs` are the kept ones, and `after` is their balance.
fn finding_for(
  harvest: Harvest,
  farms: Farms,
  pairs: [Pair],
  after: Balance?,
  standard: Standard,
) -> Finding {
  // An estimate needs pairs that meet the standard and two outside farms, and nothing else.
  claim (result is :estimated(_, _)) == earns_estimate(harvest, farms, pairs, after, standard)

  claim result.may_show_harvests()
    == (is_within(after, standard)
      and is_within(balance_of(farms, with_both_harvests(pairs, harvest)), standard))

  // The estimate is made from just the pairs whose balance was checked.
  claim if result is :estimated(count, found) {
    checked = with_both_harvests(pairs, harvest)
    count == checked.size and identical(effect_of(harvest, farms, checked), some(found))
  }

  // Groups that meet the standard aren't called too different.
  claim if is_within(after, standard) { result is not :groups_too_different }

  all_pairs = after else return :too_few_pairs
  if not all_pairs.meets(standard) { return :groups_too_different }

  harvested = with_both_harvests(pairs, harvest)
  remaining = balance_of(farms, harvested) else return :too_few_pairs
  if not remaining.meets(standard) { return :harvested_too_different(harvested.size, remaining) }

  found = effect_of(harvest, farms, harvested) else return :only_one_comparison
  :estimated(harvested.size, found)
}

fn compare(
  survey: Survey,
  draw: Draw,
  space: Space,
  limits: Limits,
  standard: Standard,
  trim: Percent,
) -> Comparison {
  proved require draw.is_of(survey.farms)

  farms = survey.farms
  outcomes = matching.match_farms(farms, draw, space, limits)
  pairs = pairs_in(outcomes)
  after = balance_of(farms, pairs)
  trimming = Trimming.of(farms, pairs, after, standard, trim)
  kept_pairs = kept_of(pairs, trimming.reasons)
  kept = if trimming.reasons.is_empty() { after } else { balance_of(farms, kept_pairs) }
  findings = survey.harvests.map(harvest => finding_for(harvest, farms, kept_pairs, kept, standard))
  Comparison { outcomes, before: balance.compare_all(farms), after, trimming, kept, findings }
}

pub fn run(survey: Survey, limits: Limits, standard: Standard, trim: Percent = 0) -> Study {
  // The matching is the one that the farms would get with no harvests at all.
  claim identical(
    result.comparison.outcomes,
    matching.match_farms(survey.farms, Draw.of(survey.farms), Space.of(survey.farms), limits),
  )
  claim identical(
    result.nearest_anywhere,
    matching.nearest_anywhere(survey.farms, Draw.of(survey.farms), Space.of(survey.farms)),
  )

  // The trimming is the one that those pairs would get with no harvests, too.
  claim identical(
    result.comparison.after,
    balance_of(survey.farms, pairs_in(result.comparison.outcomes)),
  )
  claim identical(
    result.comparison.trimming,
    Trimming.of(
      survey.farms,
      pairs_in(result.comparison.outcomes),
      result.comparison.after,
      standard,
      trim,
    ),
  )

  // There's no estimate unless the kept pairs meet the standard on every measurement.
  claim identical(result.comparison.kept, balance_of(survey.farms, result.comparison.kept_pairs()))
  claim every finding in result.comparison.findings {
    if finding is :estimated(_, _) { is_within(result.comparison.kept, standard) }
  }

  // A finding comes from the kept pairs alone.
  claim every index, finding in result.comparison.findings {
    identical(
      finding,
      finding_for(
        survey.harvests[index],
        survey.farms,
        result.comparison.kept_pairs(),
        result.comparison.kept,
        standard,
      ),
    )
  }

  // The pairs behind an estimate don't depend on `trim`, so every allowance gives the same or none.
  claim if is_within(result.comparison.kept, standard) {
    pairs = pairs_in(result.comparison.outcomes)
    if is_within(result.comparison.after, standard) {
      result.comparison.kept_pairs() == pairs
    } else {
      result.comparison.kept_pairs()
        == kept_of(pairs, trimming.reasons_needed(survey.farms, pairs, standard))
    }
  }

  // Each harvest whose kept pairs meet the standard gets its estimate.
  claim result.comparison.findings.size == survey.harvests.size
  claim every index, harvest in survey.harvests {
    (result.comparison.findings[index] is :estimated(_, _)) == earns_estimate(
      harvest,
      survey.farms,
      result.comparison.kept_pairs(),
      result.comparison.kept,
      standard,
    )
  }

  // A harvest passes the balance check just when the kept pairs, and those that have it, are alike.
  claim every index, harvest in survey.harvests {
    harvested = with_both_harvests(result.comparison.kept_pairs(), harvest)
    result.comparison.findings[index].may_show_harvests()
      == (is_within(result.comparison.kept, standard)
        and is_within(balance_of(survey.farms, harvested), standard))
  }

  (draw, space) = parallel.both_complete(() => Draw.of(survey.farms), () => Space.of(survey.farms))

  // The national search takes longest, so it fills the cores that the rest leaves idle.
  (comparison, nearest_anywhere) = parallel.both_complete(
    () => compare(survey, draw, space, limits, standard, trim),
    () => matching.nearest_anywhere(survey.farms, draw, space),
  )

  Study { comparison, nearest_anywhere, redundant_measurements: space.redundant }
}

fn Comparison.kept_pairs(self) -> List<Pair> { kept_of(pairs_in(@outcomes), @trimming.reasons) }

pub fn Comparison.kept_pairs_meet(self, standard: Standard) -> Bool {
  claim result == is_within(@kept, standard)

  balance.is_met(@kept, standard)
}
