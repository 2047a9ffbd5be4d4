import random
import ./samples { awkward_points, between, grid_points, squared_distance }

fn plain_nearest_left(points: Points, are_left: [Bool], query: [F64], squared_reach: F32) -> Hit? {
  var in_reach = List<Hit>()
  for index, is_left in are_left {
    distance = squared_distance(points.at(index), query)
    if is_left and distance <= squared_reach {
      in_reach.push(Hit { index: u32(index), squared_distance: distance })
    }
  }

  in_reach.min_by(hit => (hit.squared_distance, hit.index))
}

// Some share of the points is removed first, and then each one that's found.
fn ask_in_turn(edit rng: random.Rng, points: Points, queries: Points, squared_reach: F32) {
  share_left = [0.02, 0.3, 1.0][rng.below(3)]
  var are_left = List.filled_by(points.count(), _ => rng.chance(share_left)), tree = Tree.of(points)
  for index, is_left in are_left {
    if not is_left { tree.remove(u32(index)) }
    expect tree.has(u32(index)) == is_left
  }

  for query in 0..queries.count() {
    position = queries.at(query)
    found = tree.nearest(position, squared_reach)
    expect found == plain_nearest_left(points, are_left, position, squared_reach)
    if found is some(hit) {
      are_left[hit.index] = false
      tree.remove(hit.index)
    }
  }
}

type Dimensions = Int where 1 <= it <= 7
type Spread = Int where 1 <= it <= 8

test "agrees with a plain search, through ties and removals" (
  seed: Int,
  count: u8,
  dimensions: Dimensions,
  spread: Spread,
  reach: u8,
) {
  var rng = random.new(seed)
  points = grid_points(edit rng, 1 + Int(count), dimensions, spread)
  queries = grid_points(edit rng, 30, dimensions, spread)
  ask_in_turn(edit rng, points, queries, F32(reach % 16))
}

test "agrees with a plain search on awkward points, at the edges of leaves and levels" {
  (count, dimensions) = each((32, 1), (33, 7), (512, 2), (513, 5), (8193, 4))
  var rng = random.new(count)
  all = awkward_points(edit rng, count + 30, dimensions)
  ask_in_turn(edit rng, between(all, 0, count), between(all, count, count + 30), F32.infinity())
}
