import random
import ./samples { grid_points, squared_distance }

fn plain_nearest(points: Points, removed: [Size], query: [F32]) -> Hit? {
  var best: Hit? = none
  for index in 0..points.count() {
    distance = squared_distance(points.at(index), query)
    if removed.has(index) or (best is some(hit) and hit.squared_distance <= distance) { continue }
    best = Hit { index, squared_distance: distance }
  }

  best
}

type Dimensions = Int where 1 <= it <= 7
type Spread = Int where 1 <= it <= 50

test "agrees with a plain search, through ties and removals" (
  seed: Int,
  count: u8,
  dimensions: Dimensions,
  spread: Spread,
) {
  var rng = random.new(seed), removed = List<Size>()
  points = grid_points(edit rng, count, dimensions, spread)
  query = grid_points(edit rng, 1, dimensions, spread).coordinates
  var cloud = Cloud.of(points)
  for _ in 0..5 {
    found = cloud.nearest(query)
    expect found == plain_nearest(points, removed, query)
    hit = found else break
    cloud.remove(hit.index)
    removed.push(hit.index)
  }
}

test "batches agree with a plain search at the edges of blocks and tiles" {
  (count, dimensions) = each((0, 3), (1, 3), (63, 3), (64, 3), (65, 3), (1281, 5), (130, 97))
  var rng = random.new(1)
  points = grid_points(edit rng, count, dimensions, 6)
  queries = grid_points(edit rng, batch_size + 3, dimensions, 6)
  expect Cloud.of(points).nearest_to_each(queries)
    == List.filled_by(queries.count(), index => plain_nearest(points, [], queries.at(index)))
}

test "a point is found wherever it's stored" {
  var rng = random.new(2)
  points = grid_points(edit rng, 400, 20, 100)
  expect Cloud.of(points).nearest_to_each(points)
    == List.filled_by<Hit?>(400, index => Hit { index, squared_distance: 0.0 })
}
