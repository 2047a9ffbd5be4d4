// Turns measurements into uncorrelated coordinates with a variance of 1. The ordinary distance
// between two such points is the Mahalanobis distance between their farms, so the costly part of
// that formula is paid once for each farm, and not for each pair.
import math
import ./farms { Farms }
import ./moments
import ./points { Points }

// `redundant` names the measurements that are constant, or follow from the ones before them.
pub data Space { enrolled: Points, outside: Points, redundant: List<Text> }

// If less than this share of a measurement's variance is its own, what's left is rounding error.
const least_own_variance = 1e-12

// Takes out of `column` all that the earlier axes explain (modified Gram-Schmidt), and scales the
// rest. Returns none if nothing is left.
fn next_axis(take column: List<F64>, axes: [List<F64>]) -> List<F64>? {
  if column.size < 2 { return none }

  degrees = F64(column.size - 1)
  center = moments.mean(column)
  for edit value in column { value -= center }
  whole_variance = math.dot(column, column) / degrees
  for axis in axes {
    slope = math.dot(column, axis) / degrees
    for farm, edit value in column { value -= slope * axis[farm] }
  }

  own_variance = math.dot(column, column) / degrees
  if own_variance <= least_own_variance * whole_variance { return none }

  spread = own_variance.sqrt()
  for edit value in column { value /= spread }
  column
}

// With no axes, all the farms are at one point on a line.
fn points_of(axes: [List<F64>], start: Size, end: Size) -> Points {
  if axes.is_empty() {
    return Points { dimensions: 1, coordinates: List.filled(end - start, F32(0)) }
  }

  var coordinates = List<F32>()
  for farm in start..end {
    for axis in axes { coordinates.push(F32(axis[farm])) }
  }

  Points { dimensions: axes.size, coordinates }
}

// The variances and correlations are those of all the complete farms together.
pub fn whiten(farms: Farms) -> Space {
  var axes = List<List<F64>>(), redundant = List<Text>()
  for index, name in farms.measurement_names {
    column = farms.enrolled.map(farm => farm.measurements[index])
      + farms.outside.map(farm => farm.measurements[index])
    if next_axis(column, axes) is some(axis) { axes.push(axis) } else { redundant.push(name) }
  }

  split = farms.enrolled.size
  Space {
    enrolled: points_of(axes, 0, split),
    outside: points_of(axes, split, split + farms.outside.size),
    redundant,
  }
}
