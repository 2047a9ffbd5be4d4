// What it means for a district to be paired closest first, for use in claims.
part of pairing

pub spec fn times_used(outcomes: [Outcome], outside: Int) -> Int {
  outcomes.count(outcome => outcome is :matched(used, _) and used == outside)
}

pub spec fn squared_between(enrolled: Points, farm: Int, outside: Points, other: Int) -> F32 {
  outside.squared_to(other, point_in(enrolled.axes, farm))
}

// `distance` is the root of this squared distance.
spec fn is_root(distance: F64, squared: F32) -> Bool {
  any same: F32 { same == squared and identical(distance, F64(same).sqrt()) }
}

// A pair is as close as it's said to be, and a reason is true. That the close farms really are used
// up is for `is_not_passed_over` to say.
spec fn is_true(
  outcome: Outcome,
  farm: Int,
  enrolled: Points,
  outside: Points,
  squared_reach: F32,
) -> Bool {
  match outcome {
    :matched(other, distance) => {
      squared = squared_between(enrolled, farm, outside, other)
      other < outside.count() and squared <= squared_reach and is_root(distance, squared)
    }
    :unmatched(:no_outside_farms) => outside.count() == 0
    :unmatched(:none_close_enough(distance)) => any nearest in 0..outside.count() {
      least = squared_between(enrolled, farm, outside, nearest)
      least > squared_reach and is_root(distance, least) and every other in 0..outside.count() {
        least <= squared_between(enrolled, farm, outside, other)
      }
    }
    :unmatched(:close_ones_used_up) => any other in 0..outside.count() {
      squared_between(enrolled, farm, outside, other) <= squared_reach
    }
  }
}

// A tie goes to the lower index.
spec fn is_no_further(squared: F32, index: Int, other_squared: F32, other_index: Int) -> Bool {
  squared < other_squared or (squared == other_squared and index <= other_index)
}

// The farm has a comparison that's at least as near as `other`, or else `other` is at the reuse
// limit, with farms that are all at least as near to it.
spec fn is_not_passed_over(
  outcomes: [Outcome],
  farm: Int,
  other: Int,
  enrolled: Points,
  outside: Points,
  reuse: Int,
) -> Bool {
  squared = squared_between(enrolled, farm, outside, other)
  (outcomes.get(farm) is some(:matched(own, _))
      and is_no_further(squared_between(enrolled, farm, outside, own), own, squared, other))
    or (times_used(outcomes, other) == reuse and every rival, outcome in outcomes {
      if outcome is :matched(used, _) and used == other {
        is_no_further(squared_between(enrolled, rival, outside, other), rival, squared, farm)
      }
    })
}

pub spec fn is_closest_first(
  outcomes: [Outcome],
  enrolled: Points,
  outside: Points,
  reuse: Int,
  squared_reach: F32,
) -> Bool {
  outcomes.size == enrolled.count()
    and (every farm, outcome in outcomes {
      is_true(outcome, farm, enrolled, outside, squared_reach)
    })
    and every farm in 0..outcomes.size {
      every other in 0..outside.count() {
        if squared_between(enrolled, farm, outside, other) <= squared_reach {
          is_not_passed_over(outcomes, farm, other, enrolled, outside, reuse)
        }
      }
    }
}
