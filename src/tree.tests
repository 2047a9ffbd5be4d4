import random
import ./samples { awkward_points, between, grid_points, squared_distance }

fn plain_nearest_accepting(
  points: Points,
  bars: [Hit],
  query: [F32],
  asker: u32,
  squared_reach: F32,
) -> Hit? {
  var accepting = List<Hit>()
  for index, bar in bars {
    distance = squared_distance(points.at(index), query)
    if distance <= squared_reach and (distance, asker) < (bar.squared_distance, bar.index) {
      accepting.push(Hit { index: u32(index), squared_distance: distance })
    }
  }

  accepting.min_by(hit => (hit.squared_distance, hit.index))
}

// Each point that's found then holds its asker, so later askers have to beat that.
fn ask_in_turn(edit rng: random.Rng, points: Points, queries: Points, squared_reach: F32) {
  var bars = List.filled_by(points.count(), _ => {
    if rng.chance(0.3) {
      no_hit
    } else {
      Hit { index: u32(rng.below(9)), squared_distance: F32(rng.below(3)) }
    }
  })

  var tree = Tree.of(points, bars)
  for query in 0..queries.count() {
    (position, asker) = (queries.at(query), u32(rng.below(9)))
    found = tree.nearest_accepting(position, asker, squared_reach)
    expect found?.hit == plain_nearest_accepting(points, bars, position, asker, squared_reach)
    if found is some(Found { hit, place }) {
      bars[hit.index] = Hit { ..hit, index: asker }
      tree.set_bar(place, bars[hit.index])
    }
  }
}

type Dimensions = Int where 1 <= it <= 7
type Spread = Int where 1 <= it <= 8

test "agrees with a plain search, through ties and rising bars" (
  seed: Int,
  count: u8,
  dimensions: Dimensions,
  spread: Spread,
  reach: u8,
) {
  var rng = random.new(seed)
  points = grid_points(edit rng, 1 + Int(count), dimensions, spread)
  queries = grid_points(edit rng, 30, dimensions, spread)
  ask_in_turn(edit rng, points, queries, F32(reach % 16))
}

test "agrees with a plain search on awkward points, at the edges of leaves and levels" {
  (count, dimensions) = each((32, 1), (33, 7), (512, 2), (513, 5), (8193, 4))
  var rng = random.new(count)
  all = awkward_points(edit rng, count + 30, dimensions)
  ask_in_turn(edit rng, between(all, 0, count), between(all, count, count + 30), F32.infinity())
}
