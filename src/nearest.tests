import random
import ./samples { awkward_points, between, grid_points, plain_nearest }

fn plain_to_each(queries: Points, candidates: Points) -> List<Hit?> {
  List.filled_by(queries.count(), index => plain_nearest(candidates, queries.at(index)))
}

type Dimensions = Int where 1 <= it <= 7
type Spread = Int where 1 <= it <= 50
type Few = Int where 0 <= it <= 40

test "agrees with a plain search, through ties" (
  seed: Int,
  counts: (Few, u8),
  dimensions: Dimensions,
  spread: Spread,
) {
  var rng = random.new(seed)
  queries = grid_points(edit rng, counts.0, dimensions, spread)
  candidates = grid_points(edit rng, counts.1, dimensions, spread)
  expect to_each(queries, candidates) == plain_to_each(queries, candidates)
}

test "rounding to the grid never hides the nearest point" (seed: Int, dimensions: Dimensions) {
  var rng = random.new(seed)
  all = awkward_points(edit rng, 640, dimensions)
  (queries, candidates) = (between(all, 0, 40), between(all, 40, 640))
  expect to_each(queries, candidates) == plain_to_each(queries, candidates)
}

test "agrees with a plain search at the edges of runs and batches" {
  set_time_limit(120s)
  (count, dimensions) = each((0, 3), (1, 3), (63, 3), (64, 3), (65, 3), (1281, 5), (130, 97))
  var rng = random.new(1)
  candidates = grid_points(edit rng, count, dimensions, 6)
  queries = grid_points(edit rng, batch_size + 3, dimensions, 6)
  expect to_each(queries, candidates) == plain_to_each(queries, candidates)
}

test "a point is found wherever it's stored" {
  set_time_limit(120s)
  (count, dimensions) = each((400, 20), (slab_size + 1, 5))
  var rng = random.new(2)
  all = grid_points(edit rng, count, dimensions, 1000)
  expect to_each(all, all)
    == List.filled_by<Hit?>(count, index => Hit { index: u32(index), squared_distance: 0.0 })
}

type PerHead = Int where 1 <= it <= 20

test "nor does it when there are many heads" (
  seed: Int,
  dimensions: Dimensions,
  per_head: PerHead,
) {
  var rng = random.new(seed)
  all = if rng.chance(0.7) {
    awkward_points(edit rng, 440, dimensions)
  } else {
    grid_points(edit rng, 440, dimensions, 2 + rng.below(40))
  }

  (queries, candidates) = (between(all, 0, 40), between(all, 40, 440))
  points = Grid.of(candidates, per_head)
  expect search_grid(queries, points) == plain_to_each(queries, candidates)
}

test "awkward points are found among as many heads as a large district has" {
  set_time_limit(120s)
  (count, dimensions) = each((80_000, 1), (20_000, 3), (20_000, 5))
  var rng = random.new(each(0..3))
  all = awkward_points(edit rng, count + 32, dimensions)
  (queries, candidates) = (between(all, 0, 32), between(all, 32, count + 32))
  expect to_each(queries, candidates) == plain_to_each(queries, candidates)
}
