// Estimates the difference in harvest, and its uncertainty.
import math
import ./basis { Basis }
import ./columns { Column }
import ./moments
import ./student_t

// One side of the pairs: a column for each measurement, and then one for the harvest.
pub data Side { columns: List<Column> } where columns.size > 0

fn Side.measurements(self) -> [Column] { @columns[..@columns.size - 1] }

fn Side.harvests(self) -> read Column { @columns[@columns.size - 1] }

// `outside_farms` says which outside farm each pair uses.
pub data Pairs { outside_farms: List<u32>, enrolled: Side, outside: Side }

fn Pairs.count(self) -> Size { @outside_farms.size }

// `difference` is the gap between the two means, less `explained`, which is the part of it that the
// measurements account for. `low` and `high` are the ends of its 95% confidence interval.
pub data Effect {
  enrolled_mean: F64,
  outside_mean: F64,
  explained: F64,
  difference: F64,
  standard_error: F64,
  low: F64,
  high: F64,
}

// Even pairs that meet the standard differ a little, mostly in the same direction, and in a large
// survey that would pass for an effect. So this fits a line to the outside farms' harvests by least
// squares, and returns the difference that it predicts in each pair (Abadie and Imbens, 2011).
fn explained_differences(pairs: Pairs, basis: Basis) -> List<F64> {
  slopes = basis.slopes_of_last(pairs.outside.columns)
  var explained = basis.combine(pairs.enrolled.measurements(), slopes, pairs.count())
  for pair, predicted in basis.combine(pairs.outside.measurements(), slopes, pairs.count()) {
    explained[pair] -= predicted
  }

  explained
}

// Returns how much each pair's outside harvest counts in the estimate, where an enrolled one counts
// as 1. It also tilts the line, which matters more the further apart the two sides' means are.
fn outside_weights(pairs: Pairs, basis: Basis) -> List<F64> {
  count = F64(pairs.count())
  gaps = basis.center_of(pairs.enrolled.measurements())
  basis.combine(pairs.outside.measurements(), gaps, pairs.count())
    .map(tilt => 1.0 + tilt * count / (count - 1.0))
}

// The pairs that share an outside farm. `weight` is how much its harvest counts in all of them.
type Cluster { pairs: Int = 0, weight: F64 = 0.0, residual: F64 = 0.0 }

// Each farm once, in the order that they first come.
spec fn distinct(farms: [u32]) -> [u32] {
  claim result.size <= farms.size
  claim (result.size == 0) == (farms.size == 0)
  claim (result.size >= 2) == has_two(farms)

  last = farms.last() else return []
  earlier = farms[..farms.size - 1]
  if earlier.has(last) { distinct(earlier) } else { distinct(earlier) + [last] }
}

pub spec fn has_two(farms: [u32]) -> Bool {
  any farm in farms { farm != farms[0] }
}

// The clusters are in the order of their first pairs.
fn clusters_of(
  outside_farms: [u32],
  weights: [F64],
  differences: [F64],
  mean: F64,
) -> List<Cluster> {
  // An outside farm makes one cluster, however often it's used.
  claim result.size == distinct(outside_farms).size
  claim every nth, farm in distinct(outside_farms) {
    result[nth].pairs == outside_farms.count_of(farm)
  }

  var clusters = List.filled(outside_farms.size + 1, Cluster {}), count: u32 = 0
  var numbers = List.filled(Int(outside_farms.max() else 0) + 1, u32(0))
  for pair, farm in outside_farms {
    invariant count == distinct(outside_farms[..pair]).size
    invariant every other in 0..numbers.size {
      (numbers[other] == 0) == not outside_farms[..pair].has(u32(other))
    }

    invariant every nth, other in distinct(outside_farms[..pair]) {
      other < numbers.size
        and numbers[other] == nth + 1
        and clusters[nth].pairs == outside_farms[..pair].count_of(other)
    }

    invariant every other in 0..numbers.size {
      if numbers[other] != 0 {
        numbers[other] <= count and distinct(outside_farms[..pair])[numbers[other] - 1] == other
      }
    }

    invariant every nth in count..clusters.size { clusters[nth].pairs == 0 }

    // A farm's number is 0 until it's met.
    count += u32(Int(numbers[farm] == 0))
    numbers[farm] = if numbers[farm] == 0 { count } else { numbers[farm] }
    edit cluster = clusters[numbers[farm] - 1]
    cluster.pairs += 1
    cluster.weight += weights[pair]
    cluster.residual += differences[pair] - mean
  }

  clusters.truncate(count)
  clusters
}

// The variance of the sum of its pairs' differences, if each harvest had a variance of 1. The
// outside farm's luck counts once for each pair, so its part grows as their square.
fn Cluster.luck(self) -> F64 { F64(@pairs) + F64(@pairs).powi(2) }

// The same, with what its outside farm does to the line, which its own residual doesn't show.
fn Cluster.influence(self) -> F64 { F64(@pairs) + @weight.powi(2) }

// Each cluster's residual is compared with the one that such harvests would give it, as in Bell and
// McCaffrey's CR2. That's small for a large cluster, which pulls the mean toward itself.
fn standard_error_of(clusters: [Cluster], pair_count: Size) -> F64 {
  all_luck = math.sum_of(clusters, cluster => cluster.luck())
  variance_of_sum = math.sum_of(clusters, cluster => {
    share = F64(cluster.pairs) / F64(pair_count)
    expected = (1.0 - share).powi(2) * cluster.luck() + share.powi(2) * (all_luck - cluster.luck())
    cluster.influence() * cluster.residual.powi(2) / expected
  })

  variance_of_sum.sqrt() / F64(pair_count)
}

// Uneven clusters are worth fewer even ones (Carter, Schnepel and Steigerwald, 2017).
fn degrees_of_freedom(clusters: [Cluster]) -> Int {
  worth = math.sum_of(clusters, cluster => cluster.influence()).powi(2)
    / math.sum_of(clusters, cluster => cluster.influence().powi(2))
  max(worth.round() - 1.0, 1.0).to_int() else panic("it's less than the number of clusters")
}

// Pairs that share an outside farm share its luck, so they count as one cluster. With no reuse and
// no gap between the measurements' means, this is the paired t interval. Returns none if there
// aren't two clusters to judge the uncertainty by.
pub fn estimate(pairs: Pairs) -> Effect? {
  claim (result is not none) == has_two(pairs.outside_farms)

  if pairs.count() < 2 { return none }

  basis = Basis.of(pairs.outside.measurements())
  explained = explained_differences(pairs, basis)
  var differences = pairs.enrolled.harvests().amounts()
  for pair, harvest in pairs.outside.harvests().amounts() {
    differences[pair] = differences[pair] - harvest - explained[pair]
  }

  difference = moments.mean(differences)
  clusters =
    clusters_of(pairs.outside_farms, outside_weights(pairs, basis), differences, difference)
  if clusters.size < 2 { return none }

  standard_error = standard_error_of(clusters, differences.size)
  margin = student_t.multiplier_95(degrees_of_freedom(clusters)) * standard_error
  Effect {
    enrolled_mean: pairs.enrolled.harvests().mean(),
    outside_mean: pairs.outside.harvests().mean(),
    explained: moments.mean(explained),
    difference,
    standard_error,
    low: difference - margin,
    high: difference + margin,
  }
}
