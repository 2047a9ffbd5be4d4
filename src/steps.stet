// The one-byte measurement, which counts a squared distance in whole steps, and why its rounding
// can't hide a near point.
import ./points { gap_along, is_moderate, squared_along, sum_along }

// A query's squared distances are scaled so that its first guess is at most this many steps away.
pub const most_steps: F32 = 126.0

// A pair's byte starts at 127, less the steps to the query's nearest so far. Each axis then adds
// its steps, so the point is too far if the top bit gets set. These ranges keep a sum within the
// byte.
pub const too_far: u8 = 128

pub type Steps = u8 where it < too_far
pub type Sum = u8 where it <= too_far

// This is far more than rounding can add to the steps of a point that's exactly as near.
const rounding_margin: F32 = 0.01

// Smaller squared distances may have underflowed, and all count as 0 steps.
pub const least_scaled: F32 = 1e-28

pub inline fn steps_across(gap: F64, scale: F32) -> Steps {
  u8((gap * gap * F64(scale)).to_int_clamped(0, 127))
}

// The steps from a coordinate to the nearer end of a level, which are 0 if it's inside.
pub inline fn steps_to_level(low: F64, high: F64, coordinate: F64, scale: F32) -> Steps {
  below = if coordinate < low { low - coordinate } else { 0.0 }
  steps_across(if coordinate > high { high - coordinate } else { below }, scale)
}

pub inline fn start_for(nearest: F32, scale: F32) -> Sum {
  u8(127 - (nearest * scale + rounding_margin).to_int_clamped(0, 127))
}

// The scale leaves room in a byte for this squared distance.
pub spec fn fits(nearest: F32, scale: F32) -> Bool {
  0.0 <= nearest <= 1e26 and 0.0 <= scale <= 2e30 and nearest * scale <= 126.5
}

// The most steps that the first few axes can come to, whichever levels the point is in.
pub spec fn steps_along(point: [F64], query: [F64], scale: F32, axes: Int) -> Int {
  decreases max(axes, 0)
  claim result >= 0

  if axes <= 0 { return 0 }
  steps_along(point, query, scale, axes - 1)
    + Int(steps_across(gap_along(point, query, axes - 1), scale))
}

pub proof fn level_is_no_further(low: F64, high: F64, inside: F64, coordinate: F64, scale: F32) {
  require low <= inside <= high, inside.abs() <= 1e9, coordinate.abs() <= 1e9, 0.0 <= scale <= 2e30
  claim steps_to_level(low, high, coordinate, scale) <= steps_across(inside - coordinate, scale)

  if coordinate > high {
    narrower_is_fewer(high - coordinate, inside - coordinate, scale)
  } else if coordinate < low {
    narrower_is_fewer(low - coordinate, inside - coordinate, scale)
  }
}

proof fn narrower_is_fewer(narrow: F64, wide: F64, scale: F32) {
  require 0.0 <= narrow <= wide <= 2.1e9 or -2.1e9 <= wide <= narrow <= 0.0, 0.0 <= scale <= 2e30
  claim steps_across(narrow, scale) <= steps_across(wide, scale)

  prove narrow * narrow * F64(scale) <= wide * wide * F64(scale)
}

// If a pair's byte says that it's too far, then it measures further than the nearest so far.
pub proof fn rounding_hides_no_point(
  point: [F64],
  query: [F64],
  axes: Int,
  nearest: F32,
  scale: F32,
) {
  require is_moderate(point),
    is_moderate(query),
    0 <= axes <= points.most_axes,
    fits(nearest, scale)
  claim if start_for(nearest, scale) + steps_along(point, query, scale, axes) >= too_far {
    squared_along(point, query, axes) > nearest
  }

  points.distance_is_moderate(point, query, axes)
  steps_are_rounded_down(point, query, scale, axes)
  margin_is_enough(
    sum_along(point, query, axes),
    min(steps_along(point, query, scale, axes), 128),
    nearest,
    scale,
  )
}

spec fn is_at_least(sum: F64, scale: F32, steps: Int) -> Bool {
  0 <= steps <= 128 and sum * F64(scale) >= F64(steps) * 0.99997
}

proof fn steps_are_rounded_down(point: [F64], query: [F64], scale: F32, axes: Int) {
  require is_moderate(point),
    is_moderate(query),
    0 <= axes <= points.most_axes,
    0.0 <= scale <= 2e30
  decreases axes
  claim is_at_least(
    sum_along(point, query, axes),
    scale,
    min(steps_along(point, query, scale, axes), 128),
  )

  if axes > 0 {
    steps_are_rounded_down(point, query, scale, axes - 1)
    points.distance_is_moderate(point, query, axes - 1)
    one_more_axis(
      gap_along(point, query, axes - 1),
      sum_along(point, query, axes - 1),
      min(steps_along(point, query, scale, axes - 1), 128),
      scale,
    )
  }
}

proof fn one_more_axis(gap: F64, sum: F64, steps: Int, scale: F32) {
  require gap.abs() <= 2.1e9,
    0.0 <= sum <= 1e26,
    0.0 <= scale <= 2e30,
    is_at_least(sum, scale, steps)

  spec more = Int(steps_across(gap, scale))
  claim is_at_least(gap.mul_add(gap, sum), scale, min(steps + more, 128))

  prove gap.mul_add(gap, sum) * F64(scale) >= sum * F64(scale)
  if more > 0 and steps < 128 {
    prove gap.mul_add(gap, sum) * F64(scale)
      >= (gap * gap * F64(scale) + sum * F64(scale)) * 0.9999999 - 1e-12
    prove gap.mul_add(gap, sum) * F64(scale) >= F64(min(steps + more, 128)) * 0.99997 by {
      cases steps + more <= 128
    }
  }
}

proof fn margin_is_enough(sum: F64, steps: Int, nearest: F32, scale: F32) {
  require 0.0 <= sum <= 1e26, fits(nearest, scale), is_at_least(sum, scale, steps)
  claim if start_for(nearest, scale) + steps >= too_far { F32(sum) > nearest }
}
