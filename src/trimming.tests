fn goal_at(max_difference: F64) -> F64 {
  goal_for(Standard { max_difference, max_variance_ratio: 2.0 }).max_difference
}

// In floats, four fifths of 0.1 is a little over 0.08, and four fifths of 0.35 a little under 0.28.
expect [0.1, 0.35, 0.0, 0.123456789].map(limit => goal_at(limit)) == [0.08, 0.28, 0.0, 0.098765431]

// Rounding to nine places never makes the goal looser than the standard.
expect goal_at(7e-10) == 7e-10

expect [allowance(20, 15), allowance(19, 15), allowance(50, 3), allowance(29, 100)] == [3, 2, 1, 29]
