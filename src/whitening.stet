// Turns measurements into uncorrelated coordinates with a variance of 1. The ordinary distance
// between two such points is the Mahalanobis distance between their farms, so the costly part of
// that formula is paid once for each farm, and not for each pair.
import math
import ./farms { Farms }
import ./moments
import ./points { Points }

// `redundant` names the measurements that are constant, or follow from the ones before them.
pub data Space { enrolled: Points, outside: Points, redundant: List<Text> }

// If less than this share of a measurement's variance is its own, what's left is rounding error.
const least_own_variance = 1e-12

// Takes out of `column` all that the earlier axes explain (modified Gram-Schmidt), and scales the
// rest. Returns none if nothing is left. The variances and correlations are those of the first
// `fitted` values, and any others are just converted alike.
pub fn next_axis(take column: List<F64>, axes: [List<F64>], fitted: Size) -> List<F64>? {
  if fitted < 2 { return none }

  center = moments.mean(column[..fitted])
  for edit value in column { value -= center }
  whole_variance = covariance(column, column, fitted)
  for axis in axes {
    slope = covariance(column, axis, fitted)
    for farm, edit value in column { value -= slope * axis[farm] }
  }

  own_variance = covariance(column, column, fitted)
  if own_variance <= least_own_variance * whole_variance { return none }

  spread = own_variance.sqrt()
  for edit value in column { value /= spread }
  column
}

// The covariance of the first `count` values of two columns, whose means are 0.
pub fn covariance(first: [F64], second: [F64], count: Size) -> F64 {
  math.dot(first[..count], second[..count]) / F64(count - 1)
}

// With no axes, all the farms are at one point on a line.
fn points_of(axes: [List<F64>], start: Size, end: Size) -> Points {
  if axes.is_empty() { return Points { axes: [List.filled(end - start, F32(0))] } }

  Points { axes: axes.map(axis => axis[start..end].map(value => F32(value))) }
}

// The variances and correlations are those of all the complete farms together.
pub fn whiten(farms: Farms) -> Space {
  split = farms.enrolled.size()
  count = split + farms.outside.size()
  var axes = List<List<F64>>(), redundant = List<Text>()
  for index, name in farms.measurement_names {
    column =
      farms.enrolled.measurements[index].amounts() + farms.outside.measurements[index].amounts()
    match next_axis(column, axes, count) {
      some(axis) => axes.push(axis)
      none => redundant.push(name)
    }
  }

  Space { enrolled: points_of(axes, 0, split), outside: points_of(axes, split, count), redundant }
}
