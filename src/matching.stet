// Decides who is compared with whom. It's given the farms, and never their later harvests.
import parallel
import ./farms { District, Farms }
import ./nearest
import ./pairing { Limits, Outcome, times_used }
import ./points { Hit }
import ./whitening { Space }

fn pair_district(farms: Farms, space: Space, district: District, limits: Limits) -> List<Outcome> {
  (enrolled_start, enrolled_end) = farms.enrolled.bounds_of(district)
  (outside_start, outside_end) = farms.outside.bounds_of(district)
  var outcomes = pairing.closest_first(
    space.points_of(farms.enrolled, enrolled_start, enrolled_end),
    space.points_of(farms.outside, outside_start, outside_end),
    limits,
  )

  for edit outcome in outcomes {
    if edit outcome is :matched(outside, _) { outside += outside_start }
  }

  outcomes
}

fn pair_districts(farms: Farms, space: Space, limits: Limits) -> List<Outcome> {
  parallel
    .filled_by(farms.district_names.size, district => pair_district(farms, space, district, limits))
    .flat_map(outcomes => outcomes)
}

// Measures every enrolled farm against every outside farm, with no regard to districts or limits.
// The hits are in the order of `Farms.enrolled`, and refer to positions in `Farms.outside`.
pub fn nearest_anywhere(farms: Farms, space: Space) -> List<Hit?> {
  nearest.to_each(
    space.points_of(farms.enrolled, 0, farms.enrolled.size()),
    space.points_of(farms.outside, 0, farms.outside.size()),
  )
}

// The search is tuned for speed, so its answer is checked by plain counting before it's used.
fn obeys_limits(outcomes: [Outcome], farms: Farms, limits: Limits) -> Bool {
  if outcomes.size != farms.enrolled.size() { return false }

  var uses = List.filled(farms.outside.size(), 0)
  for enrolled, outcome in outcomes {
    invariant every outside in 0..uses.size {
      uses[outside] == times_used(outcomes[..enrolled], outside) and uses[outside] <= limits.reuse
    }

    :matched(outside, distance) = outcome else continue
    if outside >= uses.size or uses[outside] >= limits.reuse { return false }
    if farms.outside.district_of(outside) != farms.enrolled.district_of(enrolled) { return false }
    if not distance <= limits.max_distance { return false }
    uses[outside] += 1
  }

  true
}

// The outcomes are in the order of `Farms.enrolled`, and refer to positions in `Farms.outside`.
pub fn match_farms(farms: Farms, space: Space, limits: Limits) -> List<Outcome> {
  // Every enrolled farm is matched, or has a reason.
  claim result.size == farms.enrolled.size()

  // No outside farm exceeds the reuse limit.
  claim every outside in 0..farms.outside.size() { times_used(result, outside) <= limits.reuse }

  // A pair is close, and within one district.
  claim every enrolled, outcome in result {
    if outcome is :matched(outside, distance) {
      outside < farms.outside.size()
        and farms.outside.district_of(outside) == farms.enrolled.district_of(enrolled)
        and distance <= limits.max_distance
    }
  }

  outcomes = pair_districts(farms, space, limits)
  if not obeys_limits(outcomes, farms, limits) { panic("the pairing broke its limits") }
  outcomes
}
