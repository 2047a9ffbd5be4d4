import random
import ./samples { grid_points, plain_nearest }

type Dimensions = Int where 1 <= it <= 7
type Spread = Int where 1 <= it <= 50

test "agrees with a plain search, through ties and removals" (
  seed: Int,
  count: u8,
  dimensions: Dimensions,
  spread: Spread,
) {
  var rng = random.new(seed), removed = List<Size>()
  points = grid_points(edit rng, count, dimensions, spread)
  query = grid_points(edit rng, 1, dimensions, spread).at(0)
  var cloud = Cloud.of(points)
  for _ in 0..5 {
    found = cloud.nearest(query)
    expect found == plain_nearest(points, removed, query)
    hit = found else break
    cloud.remove(hit.index)
    removed.push(hit.index)
  }
}
