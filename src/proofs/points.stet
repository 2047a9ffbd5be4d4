part of points

pub proof fn gap_is_moderate(point: [F64], query: [F64], axis: Int) {
  require is_moderate(point), is_moderate(query)
  claim gap_along(point, query, axis).abs() <= 2.1e9
}

pub proof fn distance_is_moderate(point: [F64], query: [F64], axes: Int) {
  require is_moderate(point), is_moderate(query), 0 <= axes <= most_axes
  decreases axes
  claim 0.0 <= squared_along(point, query, axes) <= 1e26
  claim 0.0 <= sum_along(point, query, axes) <= F64(axes) * 1e19

  if axes > 0 {
    distance_is_moderate(point, query, axes - 1)
    gap_is_moderate(point, query, axes - 1)
  }
}

// Distances aren't negative, so they're in the order of their bits.
pub proof fn bits_are_in_order(first: F32, second: F32) {
  require first >= 0.0, second >= 0.0
  claim (first.abs().bits() <= second.abs().bits()) == (first <= second)
  claim F32.from_bits(first.abs().bits()) == first
}
