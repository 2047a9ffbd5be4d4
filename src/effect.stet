// Estimates the difference in harvest, and its uncertainty.
import ./moments
import ./student_t

// `outside` says which outside farm the pair uses.
pub data PairHarvests { outside: Size, enrolled_harvest: F64, outside_harvest: F64 }

// `low` and `high` are the ends of a 95% confidence interval for `difference`.
pub data Effect {
  enrolled_mean: F64,
  outside_mean: F64,
  difference: F64,
  standard_error: F64,
  low: F64,
  high: F64,
}

// The pairs that share an outside farm.
type Cluster { pairs: Int = 0, residual: F64 = 0.0 }

// Pairs that share an outside farm share its luck, so they count as one cluster. The variance is
// Bell and McCaffrey's bias-reduced one (CR2), and with no reuse this is the paired t interval.
// Returns none if there aren't two clusters to judge the uncertainty by.
pub fn estimate(pairs: [PairHarvests]) -> Effect? {
  if pairs.is_empty() { return none }

  differences = pairs.map(pair => pair.enrolled_harvest - pair.outside_harvest)
  difference = moments.mean(differences)
  var clusters = Map<Size, Cluster>()
  for index, pair in pairs {
    edit cluster = clusters.get_or_insert(pair.outside, Cluster {})
    cluster.pairs += 1
    cluster.residual += differences[index] - difference
  }

  if clusters.size < 2 { return none }

  count = F64(pairs.size)
  var squares = 0.0
  for _, cluster in clusters {
    squares += cluster.residual * cluster.residual / (1.0 - F64(cluster.pairs) / count)
  }

  standard_error = squares.sqrt() / count
  margin = student_t.multiplier_95(clusters.size - 1) * standard_error
  Effect {
    enrolled_mean: moments.mean(pairs.map(pair => pair.enrolled_harvest)),
    outside_mean: moments.mean(pairs.map(pair => pair.outside_harvest)),
    difference,
    standard_error,
    low: difference - margin,
    high: difference + margin,
  }
}
