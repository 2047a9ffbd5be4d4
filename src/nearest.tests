import random
import ./samples { awkward_points, between, grid_points, plain_nearest }

fn plain_to_each(queries: Points, candidates: Points) -> List<Hit?> {
  List.filled_by(queries.count(), index => plain_nearest(candidates, queries.at(index)))
}

type Dimensions = Int where 1 <= it <= 7
type Spread = Int where 1 <= it <= 50
type Few = Int where 0 <= it <= 40

test "agrees with a plain search, through ties" (
  seed: Int,
  counts: (Few, u8),
  dimensions: Dimensions,
  spread: Spread,
) {
  var rng = random.new(seed)
  queries = grid_points(edit rng, counts.0, dimensions, spread)
  candidates = grid_points(edit rng, counts.1, dimensions, spread)
  expect to_each(queries, candidates) == plain_to_each(queries, candidates)
}

test "rounding to the grid never hides the nearest point" (seed: Int, dimensions: Dimensions) {
  var rng = random.new(seed)
  all = awkward_points(edit rng, 640, dimensions)
  (queries, candidates) = (between(all, 0, 40), between(all, 40, 640))
  expect to_each(queries, candidates) == plain_to_each(queries, candidates)
}

test "agrees with a plain search at the edges of runs and batches" {
  set_time_limit(120s)
  (count, dimensions) = each((0, 3), (1, 3), (63, 3), (64, 3), (65, 3), (1281, 5), (130, 97))
  var rng = random.new(1)
  candidates = grid_points(edit rng, count, dimensions, 6)
  queries = grid_points(edit rng, batch_size + 3, dimensions, 6)
  expect to_each(queries, candidates) == plain_to_each(queries, candidates)
}

test "a point is found wherever it's stored" {
  set_time_limit(120s)
  (count, dimensions) = each((400, 20), (slab_size + 1, 5))
  var rng = random.new(2)
  all = grid_points(edit rng, count, dimensions, 1000)
  expect to_each(all, all)
    == List.filled_by<Hit?>(count, index => Hit { index: u32(index), squared_distance: 0.0 })
}
