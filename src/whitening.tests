import math
import random
import ./columns { Column }
import ./samples { numbered_ids }

fn group_of(rows: [List<F64>]) -> Group {
  Group {
    ids: numbered_ids("", rows.size),
    starts: [0, rows.size],
    measurements: List.filled_by(3, index => Column.of(rows.map(row => row[index]))),
  }
}

type Whitened { enrolled: Points, outside: Points, redundant: List<Text> }

// The first row is the one enrolled farm.
fn space_of(rows: [List<F64>]) -> Whitened {
  (enrolled, outside) = (group_of(rows[..1]), group_of(rows[1..]))
  space =
    Space.of(Farms { measurement_names: ["a", "b", "c"], district_names: [""], enrolled, outside })
  Whitened {
    enrolled: space.points_of(enrolled, [0]),
    outside: space.points_of(outside, List.filled_by(outside.size(), farm => u32(farm))),
    redundant: space.redundant,
  }
}

fn Whitened.squared_distance_to(self, outside: Size) -> F64 {
  math.sum_of_pairs(@enrolled.at(0), @outside.at(outside), (a, b) => (a - b).powi(2))
}

// The textbook's formula, with the covariance matrix inverted by its cofactors.
fn squared_mahalanobis(rows: [List<F64>], first: Int, second: Int) -> F64 {
  count = F64(rows.size)
  means = List.filled_by(3, i => math.sum_of(rows, row => row[i]) / count)
  covariance = List.filled_by(3, i => List.filled_by(3, j => {
    math.sum_of(rows, row => (row[i] - means[i]) * (row[j] - means[j])) / (count - 1.0)
  }))

  cofactors = List.filled_by(3, i => List.filled_by(3, j => {
    (p, q, r, s) = ((i + 1) % 3, (i + 2) % 3, (j + 1) % 3, (j + 2) % 3)
    covariance[p][r] * covariance[q][s] - covariance[p][s] * covariance[q][r]
  }))

  gaps = List.filled_by(3, i => rows[first][i] - rows[second][i])
  math.dot(gaps, cofactors.map(row => math.dot(row, gaps))) / math.dot(covariance[0], cofactors[0])
}

fn correlated_rows(seed: Int) -> List<List<F64>> {
  var rng = random.new(seed)
  List.filled_by(30, _ => {
    vigor = rng.normal()
    [500.0 + 100.0 * vigor, 480.0 + 90.0 * vigor + 20.0 * rng.normal(), 9.0 - vigor + rng.normal()]
  })
}

test "distances are Mahalanobis distances, in any units" (seed: Int) {
  rows = correlated_rows(seed)
  unit = each(1.0, 1e-90, 1e90)
  space = space_of(rows.map(row => [row[0], row[1] * unit, row[2]]))
  expect space.redundant.is_empty()
  for other in 1..rows.size {
    expect space.squared_distance_to(other - 1).is_near(squared_mahalanobis(rows, 0, other), 1e-9)
  }
}

test "equal and opposite gaps stay exactly so, even beside a wild value" (seed: Int) {
  var rng = random.new(seed)
  var rows = List.filled_by(20, _ => List.filled_by(3, _ => 100 + rng.below(900)))
  gaps = List.filled_by(3, _ => rng.below(100))
  rows[1] = List.filled_by(3, index => rows[0][index] + gaps[index])
  rows[2] = List.filled_by(3, index => rows[0][index] - gaps[index])
  rows[3][rng.below(3)] = Int(10).pow(rng.below(15))
  space = space_of(rows.map(row => row.map(tenths => F64(tenths) / 10.0)))
  for axis, middle in space.enrolled.at(0) {
    expect space.outside.axes[axis][0] - middle == middle - space.outside.axes[axis][1]
  }
}

test "a measurement that repeats another, or never varies, counts for nothing" {
  space = space_of([1.0, 2.0, 6.0].map(acres => [acres, 0.1, acres * 0.404686]))
  expect space.redundant == ["b", "c"]
  expect space.squared_distance_to(1).is_near(25.0 / 7.0, 1e-6)
}

test "farms that are all alike are at one point" {
  space = space_of(List.filled_by(each(1, 3), _ => [0.1, 0.2, 0.3]))
  expect space.redundant == ["a", "b", "c"]
  expect space.enrolled.axes == [[0.0]] and space.outside.axes.flatten().all(x => x == 0.0)
}
