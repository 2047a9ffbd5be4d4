import random
import ./samples { awkward_points, between, grid_points, squared_distance }

// Lists every pair, sorts them, and takes each one that's still allowed.
fn plain_closest_first(enrolled: Points, outside: Points, limits: Limits) -> List<Outcome> {
  var pairs = List<(F64, Size, Size)>()
  for first in 0..enrolled.count() {
    for second in 0..outside.count() {
      distance = F64(squared_distance(enrolled.at(first), outside.at(second))).sqrt()
      pairs.push((distance, first, second))
    }
  }

  // A pair may measure a little over the limit, and still be at it on paper.
  leeway = if limits.max_distance == 0.0 { 0.0 } else { 1e-10 }
  furthest = F64(F32((limits.max_distance * 1.0000002 + leeway).powi(2))).sqrt()
  pairs.sort_by(pair => pair)
  var outcomes = List.filled(enrolled.count(), Outcome.unmatched(:no_outside_farms))
  var uses = List.filled(outside.count(), 0)
  for (distance, first, second) in pairs {
    if outcomes[first] is :matched(_, _) { continue }
    if distance > furthest {
      if outcomes[first] == :unmatched(:no_outside_farms) {
        outcomes[first] = :unmatched(:none_close_enough(distance))
      }
    } else if uses[second] < limits.reuse {
      uses[second] += 1
      outcomes[first] = :matched(second, distance)
    } else {
      outcomes[first] = :unmatched(:close_ones_used_up)
    }
  }

  outcomes
}

type Count = Int where 0 <= it <= 30
type Small = Int where 1 <= it <= 4
type Spread = Int where 1 <= it <= 12

test "gives what sorting all the pairs would" (
  seed: Int,
  counts: (Count, Count),
  dimensions: Small,
  spread: Spread,
  reuse: Small,
  reach: Count,
) {
  var rng = random.new(seed)
  enrolled = grid_points(edit rng, counts.0, dimensions, spread)
  outside = grid_points(edit rng, counts.1, dimensions, spread)
  limits = Limits { reuse, max_distance: F64(reach) / 2.0 }
  expect closest_first(enrolled, outside, limits) == plain_closest_first(enrolled, outside, limits)
}

type Dimensions = Int where 1 <= it <= 14

test "gives what sorting would, however many of the pairs are made in rounds" (
  seed: Int,
  counts: (Count, Count),
  dimensions: Dimensions,
  reuse: Small,
  most_for_the_trees: Count,
) {
  var rng = random.new(seed)
  (cut, total) = (1 + 2 * counts.0, 2 + 2 * (counts.0 + counts.1))
  all = if rng.chance(0.5) {
    grid_points(edit rng, total, dimensions, 2 + rng.below(3))
  } else {
    awkward_points(edit rng, total, dimensions)
  }

  (enrolled, outside) = (between(all, 0, cut), between(all, cut, total))
  some_pair = squared_distance(enrolled.at(0), outside.at(0))
  limits = Limits { reuse, max_distance: F64(some_pair).sqrt() }
  expect closest_first(enrolled, outside, limits, most_for_the_trees / 2)
    == plain_closest_first(enrolled, outside, limits)
}

test "gives what sorting would when the rounds use the grid, and the outside points run out" {
  var rng = random.new(5)
  enrolled = grid_points(edit rng, 200, 14, 3)
  outside = grid_points(edit rng, 90, 14, 3)
  limits = Limits { reuse: each(1, 2, 200), max_distance: each(3.0, 9.0) }
  expect closest_first(enrolled, outside, limits, most_for_the_trees: 0)
    == plain_closest_first(enrolled, outside, limits)
}

test "gives what sorting would when the points fill several blocks" {
  var rng = random.new(3)
  enrolled = grid_points(edit rng, 150, 3, 9)
  outside = grid_points(edit rng, 140, 3, 9)
  limits = Limits { reuse: each(1, 2), max_distance: 2.0 }
  expect closest_first(enrolled, outside, limits) == plain_closest_first(enrolled, outside, limits)
}

test "gives what sorting would when many want the same few, with any limits" {
  var rng = random.new(4)
  enrolled = grid_points(edit rng, 120, 2, each(1, 3, 20))
  outside = grid_points(edit rng, 7, 2, 5)
  limits = Limits { reuse: each(1, 15, Int.max_value()), max_distance: each(0.0, 1e300) }
  expect closest_first(enrolled, outside, limits) == plain_closest_first(enrolled, outside, limits)
}

test "gives what sorting would for awkward points" (seed: Int, dimensions: Small, reuse: Small) {
  var rng = random.new(seed)
  all = awkward_points(edit rng, 110, dimensions)
  cut = 1 + rng.below(109)
  (enrolled, outside) = (between(all, 0, cut), between(all, cut, 110))

  // The limit is exactly some pair's distance.
  some_pair = squared_distance(enrolled.at(0), outside.at(rng.below(outside.count())))
  limits = Limits { reuse, max_distance: F64(some_pair).sqrt() }
  expect closest_first(enrolled, outside, limits) == plain_closest_first(enrolled, outside, limits)
}

test "gives what sorting would when there are several heads, and the tree has two levels" {
  set_time_limit(120s)
  var rng = random.new(each(0..3))
  all = awkward_points(edit rng, 1300, 4)
  (enrolled, outside) = (between(all, 0, 680), between(all, 680, 1300))
  limits = Limits { reuse: 1, max_distance: 1e9 }
  expect closest_first(enrolled, outside, limits) == plain_closest_first(enrolled, outside, limits)
}

fn on_a_line(take coordinates: List<F64>) -> Points { Points { axes: [coordinates] } }

test "the closer farm wins, and a farm just at the greatest distance is in reach" {
  enrolled = on_a_line([0.0, 1.0, 5.0])
  outside = on_a_line([2.0])
  too_far = Outcome.unmatched(:none_close_enough(3.0))
  expect closest_first(enrolled, outside, Limits { reuse: 1, max_distance: 2.0 })
    == [:unmatched(:close_ones_used_up), :matched(0, 1.0), too_far]
  expect closest_first(enrolled, outside, Limits { reuse: 2, max_distance: 2.0 })
    == [:matched(0, 2.0), :matched(0, 1.0), too_far]
}

test "the reach takes in a pair at the limit however it's rounded, and little more" (bits: u32) {
  root = F64(F32.from_bits(bits % F32(1e26).bits())).sqrt()
  max_distance = each(root, root.nextafter(0.0), root.nextafter(1e300), 1.00000003 * root, 1e-300)
  limits = Limits { reuse: 1, max_distance }
  measured = if max_distance == 0.0 { 0.0 } else { max_distance * 1.0000001 + 1e-10 }
  expect F32(measured * measured) <= limits.squared_reach()
  expect limits.allows(F64(limits.squared_reach()).sqrt())
  expect not limits.allows(max_distance * 1.0000005 + 5e-10)
}

expect Limits { reuse: 1, max_distance: 0.0 }.squared_reach() == 0.0
expect Limits { reuse: 1, max_distance: 1e300 }.squared_reach() == F32.infinity()
