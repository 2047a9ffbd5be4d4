// Made-up data that several modules' tests use.
import random
import ./points { Points }

// Coordinates are whole numbers below `spread`, so a small spread gives many ties.
pub fn grid_points(edit rng: random.Rng, count: Size, dimensions: Size, spread: Int) -> Points {
  Points {
    dimensions,
    coordinates: List.filled_by(count * dimensions, _ => F32(rng.below(spread))),
  }
}

// This is exact for points on a small grid.
pub fn squared_distance(first: [F32], second: [F32]) -> F32 {
  var sum = F32(0)
  for axis, coordinate in first {
    sum += (coordinate - second[axis]) * (coordinate - second[axis])
  }

  sum
}
