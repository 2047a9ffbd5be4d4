// Estimates the difference in harvest, and its uncertainty.
import ./moments
import ./student_t
import ./whitening

// `outside` says which outside farm the pair uses.
pub data PairHarvests { outside: Size, enrolled_harvest: F64, outside_harvest: F64 }

// One measurement of the farms in each pair.
pub data Measured { enrolled: List<F64>, outside: List<F64> }

// `difference` is the gap between the two means, less `explained`, which is the part of it that the
// measurements account for. `low` and `high` are the ends of its 95% confidence interval.
pub data Effect {
  enrolled_mean: F64,
  outside_mean: F64,
  explained: F64,
  difference: F64,
  standard_error: F64,
  low: F64,
  high: F64,
}

// Even pairs that meet the standard differ a little, mostly in the same direction, and in a large
// survey that would pass for an effect. So this fits a line to the outside farms' harvests by least
// squares, and returns the difference that it predicts in each pair (Abadie and Imbens, 2011).
fn explained_differences(pairs: [PairHarvests], measurements: [Measured]) -> List<F64> {
  count = pairs.size
  center = moments.mean(pairs.map(pair => pair.outside_harvest))
  harvests = pairs.map(pair => pair.outside_harvest - center)
  var axes = List<List<F64>>(), explained = List.filled(count, 0.0)
  for measured in measurements {
    axis = whitening.next_axis(measured.outside + measured.enrolled, axes, count) else continue
    slope = whitening.covariance(harvests, axis, count)
    for pair, edit amount in explained { amount += slope * (axis[count + pair] - axis[pair]) }
    axes.push(axis)
  }

  explained
}

// The pairs that share an outside farm.
type Cluster { pairs: Int = 0, residual: F64 = 0.0 }

// Pairs that share an outside farm share its luck, so they count as one cluster. The variance is
// Bell and McCaffrey's bias-reduced one (CR2), and with no reuse this is the paired t interval.
// Returns none if there aren't two clusters to judge the uncertainty by.
pub fn estimate(pairs: [PairHarvests], measurements: [Measured]) -> Effect? {
  if pairs.is_empty() { return none }

  explained = explained_differences(pairs, measurements)
  differences = List.filled_by(pairs.size, index => {
    pairs[index].enrolled_harvest - pairs[index].outside_harvest - explained[index]
  })

  difference = moments.mean(differences)
  var clusters = Map<Size, Cluster>()
  for index, pair in pairs {
    edit cluster = clusters.get_or_insert(pair.outside, Cluster {})
    cluster.pairs += 1
    cluster.residual += differences[index] - difference
  }

  if clusters.size < 2 { return none }

  count = F64(pairs.size)
  var squares = 0.0
  for _, cluster in clusters {
    squares += cluster.residual * cluster.residual / (1.0 - F64(cluster.pairs) / count)
  }

  standard_error = squares.sqrt() / count
  margin = student_t.multiplier_95(clusters.size - 1) * standard_error
  Effect {
    enrolled_mean: moments.mean(pairs.map(pair => pair.enrolled_harvest)),
    outside_mean: moments.mean(pairs.map(pair => pair.outside_harvest)),
    explained: moments.mean(explained),
    difference,
    standard_error,
    low: difference - margin,
    high: difference + margin,
  }
}
