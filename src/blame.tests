import random
import sha256
import ./audit { Totals }
import ./samples { farms_with_acres }

const usual_goal = Standard { max_difference: 0.08, max_variance_ratio: 2.0 }

// Pairs each enrolled acreage with the outside one beside it, in a district of their own.
fn blamed(acres: [(F64, F64)], goal: Standard, most: Size) -> List<Text>? {
  names = List.filled_by(acres.size, number => "D{number}")
  farms = farms_with_acres(
    List.filled_by(acres.size, number => (names[number][..], acres[number].0)),
    List.filled_by(acres.size, number => (names[number][..], acres[number].1)),
  )

  pairs = List.filled_by(acres.size, farm => Pair { enrolled: u32(farm), outside: u32(farm) })
  found = try culprits(farms, pairs, goal, most)
  found.map(culprit => "e{culprit.pair.enrolled}: {culprit.reason.text(farms)}")
}

test "the pair whose gap goes furthest the same way as the difference is trimmed" {
  acres = [(1.0, 1.0), (5.0, 3.0), (9.0, 9.0), (4.0, 7.0), (6.0, 4.5), (7.0, 5.5)]
  expect blamed(acres, usual_goal, 3) == ["e1: higher acreage than its comparison"]
  expect blamed(acres.map(((own, other)) => (other, own)), usual_goal, 1)
    == ["e1: lower acreage than its comparison"]
  expect blamed(acres, usual_goal, 0) is none
}

test "a difference or a ratio that's exactly at the goal reaches it" {
  acres = [(0.1, 0.1), (0.2, 0.2), (0.3, 0.6)]
  expect blamed(acres, Standard { max_difference: 0.5, max_variance_ratio: 7.0 }, 0) == []
  expect blamed(acres, Standard { max_difference: 0.499999999, max_variance_ratio: 7.0 }, 0) is none
  expect blamed(acres, Standard { max_difference: 0.5, max_variance_ratio: 6.999999999 }, 0) is none
}

test "one pair is too few to reach the goal" {
  expect blamed([(1.0, 1.0), (5.0, 3.0)], usual_goal, 1) is none
  expect blamed([(1.0, 1.0)], usual_goal, 1) is none and blamed([], usual_goal, 0) is none
}

test "a wild pair leaves the others' balance as it would have been" {
  acres = [(1.0, 1.0), (5.0, 3.0), (9.0, 9.0), (4.0, 7.0), (6.0, 4.5), (7.0, 5.5), (1e100, 1e-100)]
  expect blamed(acres, usual_goal, 3)
    == ["e6: higher acreage than its comparison", "e1: higher acreage than its comparison"]
}

// A slow model, from the ticket's words. A pair has a whole number for each measurement.
type Plain { id: Text, enrolled: List<Int>, outside: List<Int> }

// The model compares fractions exactly, which small numbers make the same as nine places.
type Fraction { above: Int, below: Int }

fn Fraction.exceeds(self, other: Fraction) -> Bool { @above * other.below > other.above * @below }

fn first_greatest(fractions: [Fraction]) -> Int {
  fractions.find_where(one => not fractions.any(other => other.exceeds(one))) else panic("one is")
}

fn most_to_blame(kept: [Plain], blame: fn(Plain) -> Int) -> Int {
  kept.find_max_by(pair => (blame(pair), sha256.sha256(pair.id))) else panic("there are pairs")
}

// Returns the position of the pair that goes next, and why.
fn plain_step(kept: [Plain], tenths: Int, factor: Int) -> (Int, TrimReason)? {
  (n, count) = (kept.size, kept[0].enrolled.size)
  own = List.filled_by(count, at => Totals.of(kept.map(pair => pair.enrolled[at])))
  other = List.filled_by(count, at => Totals.of(kept.map(pair => pair.outside[at])))
  squared_differences = List.filled_by(count, at => {
    gap = own[at].sum - other[at].sum
    below = if gap == 0 { 1 } else { n * (own[at].scatter + other[at].scatter) }
    Fraction { above: 2 * (n - 1) * gap * gap, below }
  })

  widest = first_greatest(squared_differences)
  if squared_differences[widest].exceeds(Fraction { above: tenths * tenths, below: 100 }) {
    way = (own[widest].sum - other[widest].sum).sign()
    return (
      most_to_blame(kept, pair => way * (pair.enrolled[widest] - pair.outside[widest])),
      TrimReason { measurement: widest, mismatch: if way > 0 { :higher } else { :lower } },
    )
  }

  ratios = List.filled_by(count, at => {
    (a, b) = (own[at].scatter, other[at].scatter)
    if a == b {
      Fraction { above: 1, below: 1 }
    } else {
      Fraction { above: max(a, b), below: min(a, b) }
    }
  })

  worst = first_greatest(ratios)
  if not ratios[worst].exceeds(Fraction { above: factor, below: 1 }) { return none }

  if own[worst].scatter > other[worst].scatter {
    at = most_to_blame(kept, pair => (n * pair.enrolled[worst] - own[worst].sum).abs())
    (at, TrimReason { measurement: worst, mismatch: :unusual })
  } else {
    at = most_to_blame(kept, pair => (n * pair.outside[worst] - other[worst].sum).abs())
    (at, TrimReason { measurement: worst, mismatch: :unusual_comparison })
  }
}

fn plain_culprits(
  pairs: [Plain],
  tenths: Int,
  factor: Int,
  most: Int,
) -> List<(Text, TrimReason)>? {
  var kept = copy pairs, trimmed = List<(Text, TrimReason)>()
  loop {
    if kept.size < 2 { return none }
    (at, reason) = plain_step(kept, tenths, factor) else return trimmed
    if trimmed.size == most { return none }
    trimmed.push((kept.remove(at).id, reason))
  }
}

fn in_tenths(counts: [Int]) -> Column { Column.of(counts.map(count => F64(count + 31) / 10.0)) }

test "the culprits are those of a slow model, however many pairs tie" (seed: Int) {
  var rng = random.new(seed)
  for _ in 0..10 {
    // Few values make many ties, and few outside farms are reused.
    (n, others, spread) = (rng.below(25), 1 + rng.below(25), 2 + rng.below(8))
    own = List.filled_by(3, _ => List.filled_by(n, _ => rng.below(spread)))
    other = List.filled_by(3, _ => List.filled_by(others, _ => rng.below(spread)))
    var farms = farms_with_acres(
      List.filled_by(n, farm => (if farm < n / 2 { "East"[..] } else { "West"[..] }, 0.0)),
      List.filled(others, ("East"[..], 0.0)),
    )

    farms.measurement_names = ["earlier_yield", "tree_age", "acreage"]
    farms.enrolled.measurements = own.map(counts => in_tenths(counts))
    farms.outside.measurements = other.map(counts => in_tenths(counts))
    pairs = List
      .filled_by(n, farm => Pair { enrolled: u32(farm), outside: u32(rng.below(others)) })
      .filter(_ => rng.chance(0.9))
    plain = pairs.map(pair => Plain {
      id: "e{pair.enrolled}",
      enrolled: own.map(counts => counts[pair.enrolled]),
      outside: other.map(counts => counts[pair.outside]),
    })

    (tenths, factor, most) = ([0, 1, 3, 5, 99][rng.below(5)], 1 + rng.below(3), rng.below(25))
    goal = Standard { max_difference: F64(tenths) / 10.0, max_variance_ratio: F64(factor) }
    found = culprits(farms, pairs, goal, most).map(all => {
      all.map(culprit => ("e{culprit.pair.enrolled}", culprit.reason))
    })

    expect found == plain_culprits(plain, tenths, factor, most)
  }
}
