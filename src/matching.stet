// Decides who is compared with whom. It's given the farms, and never their later harvests.
import parallel
import ./draw { Draw, Order }
import ./farms { District, Farms, Group }
import ./nearest
import ./pairing { Limits, Outcome, times_used }
import ./points { Hit, Points, point_in }
import ./whitening { Space }

// The searches give a tie to the first point, so a district's points are in the order of the draw.
fn points_in(group: Group, order: Order, space: Space, district: District) -> Points {
  (start, end) = group.bounds_of(district)
  space.points_of(group, order.farms[start..end])
}

// `farms` has the position in the group of each outside point.
spec fn are_renumbered(outcomes: [Outcome], local: [Outcome], farms: [u32]) -> Bool {
  outcomes.size == local.size and every farm, outcome in local {
    if outcome is :matched(outside, distance) {
      outcomes[farm] is :matched(renumbered, same)
        and outside < farms.size
        and renumbered == farms[outside]
        and identical(same, distance)
    } else {
      identical(outcomes[farm], outcome)
    }
  }
}

// The outcomes are in the order of the draw.
fn pair_district(
  farms: Farms,
  draw: Draw,
  space: Space,
  district: District,
  limits: Limits,
) -> List<Outcome> {
  claim result.size == farms.enrolled.starts[district + 1] - farms.enrolled.starts[district]

  // They're the outcomes of this district's own farms, with the outside ones numbered in the group.
  claim are_renumbered(
    result,
    pairing.closest_first(
      points_in(farms.enrolled, draw.enrolled, space, district),
      points_in(farms.outside, draw.outside, space, district),
      limits,
    ),
    draw.outside.farms[farms.outside.starts[district]..],
  )

  drawn = draw.outside.farms[farms.outside.starts[district]..]
  var outcomes = pairing.closest_first(
    points_in(farms.enrolled, draw.enrolled, space, district),
    points_in(farms.outside, draw.outside, space, district),
    limits,
  )

  for edit outcome in outcomes {
    if edit outcome is :matched(outside, _) { outside = drawn[outside] }
  }

  outcomes
}

spec fn has_district(all: [Outcome], farms: Farms, district: Int, own: [Outcome]) -> Bool {
  farms.enrolled.starts.get(district) is some(start)
    and start + own.size <= all.size
    and every farm, outcome in own { identical(all[start + farm], outcome) }
}

// The outcomes are in the order of the draw.
fn pair_districts(farms: Farms, draw: Draw, space: Space, limits: Limits) -> List<Outcome> {
  claim if farms.enrolled.is_cut_into(farms.district_names.size) {
    every district in 0..farms.district_names.size {
      has_district(result, farms, district, pair_district(farms, draw, space, district, limits))
    }
  }

  districts = parallel.filled_by(
    farms.district_names.size,
    district => pair_district(farms, draw, space, district, limits),
  )
  var all = List<Outcome>()
  all.reserve_exact(farms.enrolled.size())
  for done, outcomes in districts {
    invariant if farms.enrolled.is_cut_into(farms.district_names.size) {
      all.size == farms.enrolled.starts[done]
        and every district in 0..done { has_district(all, farms, district, districts[district]) }
    }

    all.extend(outcomes)
  }

  all
}

// Measures every enrolled farm against every outside farm, with no regard to districts or limits.
// The hits are in the order of `Farms.enrolled`, and refer to positions in `Farms.outside`.
pub fn nearest_anywhere(farms: Farms, draw: Draw, space: Space) -> List<Hit?> {
  proved require draw.is_of(farms)
  claim result.size == farms.enrolled.size()

  // Of equally near farms, it's the first in the draw of the first district.
  claim every farm, found in result {
    space.points_of(farms.outside, draw.outside.farms).is_nearest(
      found.map(hit => Hit { ..hit, index: draw.outside.places[hit.index] }),
      point_in(
        space.points_of(farms.enrolled, draw.enrolled.farms).axes,
        draw.enrolled.places[farm],
      ),
    )
  }

  hits = nearest.to_each(
    space.points_of(farms.enrolled, draw.enrolled.farms),
    space.points_of(farms.outside, draw.outside.farms),
  )

  draw.enrolled.places.map(place => {
    hits[place].map(hit => Hit { ..hit, index: draw.outside.farms[hit.index] })
  })
}

// The districts' answers are put together, and checked by plain counting before they're used.
// `survey.are_the_rows` says that the districts that this looks up are the ones in the file.
fn obeys_limits(outcomes: [Outcome], farms: Farms, limits: Limits) -> Bool {
  if outcomes.size != farms.enrolled.size() { return false }

  var uses = List.filled(farms.outside.size(), 0)
  for enrolled, outcome in outcomes {
    invariant every outside in 0..uses.size {
      uses[outside] == times_used(outcomes[..enrolled], outside) and uses[outside] <= limits.reuse
    }

    :matched(outside, distance) = outcome else continue
    if outside >= uses.size or uses[outside] >= limits.reuse { return false }
    if farms.outside.district_of(outside) != farms.enrolled.district_of(enrolled) { return false }
    if not limits.allows(distance) { return false }
    uses[outside] += 1
  }

  true
}

// The outcomes are in the order of `Farms.enrolled`, and refer to positions in `Farms.outside`.
pub fn match_farms(farms: Farms, draw: Draw, space: Space, limits: Limits) -> List<Outcome> {
  proved require draw.is_of(farms)

  // Every enrolled farm is matched, or has a reason.
  claim result.size == farms.enrolled.size()

  // No outside farm exceeds the reuse limit.
  claim every outside in 0..farms.outside.size() { times_used(result, outside) <= limits.reuse }

  // A pair is close, to six significant digits or nine places, and within one district.
  claim every enrolled, outcome in result {
    if outcome is :matched(outside, distance) {
      outside < farms.outside.size()
        and farms.outside.district_of(outside) == farms.enrolled.district_of(enrolled)
        and distance <= limits.max_distance * 1.0000004 + 2e-10
    }
  }

  // Each farm has the outcome that it got in its own district, at its own place in the draw.
  claim if farms.enrolled.is_cut_into(farms.district_names.size) {
    every district in 0..farms.district_names.size {
      every nth, outcome in pair_district(farms, draw, space, district, limits) {
        identical(result[draw.enrolled.farms[farms.enrolled.starts[district] + nth]], outcome)
      }
    }
  }

  drawn = pair_districts(farms, draw, space, limits)
  outcomes = draw.enrolled.places.map(place => drawn[place])
  if not obeys_limits(outcomes, farms, limits) { panic("the pairing broke its limits") }
  outcomes
}
