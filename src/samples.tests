// Made-up data that several modules' tests use.
import random
import ./farms { Farm, Farms }
import ./points { Points }

// Coordinates are whole numbers below `spread`, so a small spread gives many ties.
pub fn grid_points(edit rng: random.Rng, count: Size, dimensions: Size, spread: Int) -> Points {
  Points {
    dimensions,
    coordinates: List.filled_by(count * dimensions, _ => F32(rng.below(spread))),
  }
}

// This is exact for points on a small grid.
pub fn squared_distance(first: [F32], second: [F32]) -> F32 {
  var sum = F32(0)
  for axis, coordinate in first {
    sum += (coordinate - second[axis]) * (coordinate - second[axis])
  }

  sum
}

// Each farm is given as its district and its one measurement.
pub fn farms_with_acres(enrolled: [(Str, F64)], outside: [(Str, F64)]) -> Farms {
  Farms {
    measurement_names: ["acreage"],
    enrolled: numbered_farms("e", enrolled),
    outside: numbered_farms("o", outside),
  }
}

fn numbered_farms(prefix: Str, rows: [(Str, F64)]) -> List<Farm> {
  List.filled_by(rows.size, index => {
    Farm { id: "{prefix}{index}", district: rows[index].0, measurements: [rows[index].1] }
  })
}
