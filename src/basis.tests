import random
import ./moments

// Takes out of `column` all that the earlier axes explain (modified Gram-Schmidt), and scales the
// rest. Returns none if nothing is left. The variances and correlations are those of the first
// `fitted` values, and any others are just converted alike.
fn next_axis(take column: List<F64>, axes: [List<F64>], fitted: Size) -> List<F64>? {
  if fitted < 2 { return none }

  center = moments.mean(column[..fitted])
  for edit value in column { value -= center }
  whole_variance = covariance(column, column, fitted)
  for axis in axes {
    slope = covariance(column, axis, fitted)
    for farm, edit value in column { value -= slope * axis[farm] }
  }

  own_variance = covariance(column, column, fitted)
  if own_variance <= least_own_variance * whole_variance { return none }

  spread = own_variance.sqrt()
  for edit value in column { value /= spread }
  column
}

// The covariance of the first `count` values of two columns, whose means are 0.
fn covariance(first: [F64], second: [F64], count: Size) -> F64 {
  math.dot(first[..count], second[..count]) / F64(count - 1)
}

// The last column isn't fitted. Some are counted and some aren't, and some are redundant.
fn any_columns(edit rng: random.Rng, width: Size, count: Size) -> List<List<F64>> {
  vigor = List.filled_by(count, _ => rng.float())
  List.filled_by(width + 1, _ => {
    kind = rng.below(6)
    vigor.map(level => match kind {
      0 => 0.1
      1 => 3.0 * level
      2 => (50.0 * level + 20.0 * rng.float()).round() / 10.0
      3 => (900.0 * level + 200.0 * rng.float()).round()
      else => level + rng.float()
    })
  })
}

fn expect_plain_axes(amounts: [List<F64>]) {
  (width, count) = (amounts.size - 1, amounts[0].size)
  var axes = List<List<F64>>()
  for column in amounts[..width] {
    if next_axis(column, axes, count) is some(axis) { axes.push(axis) }
  }

  columns = amounts.map(column => Column.of(column))
  basis = Basis.of(columns[..width])
  var found = basis.axes.map(_ => List<F64>()), block = Block.new(width)
  for start in 0..count by block_size {
    size = min(count - start, block_size)
    basis.convert(edit block, columns, start, size)
    for axis, column in basis.axes { found[axis].extend(block.columns[column][..size]) }
  }

  expect found == axes
  center = moments.mean(amounts[width])
  last = amounts[width].map(amount => amount - center)
  expect basis.slopes_of_last(columns) == axes.map(axis => covariance(last, axis, count))
}

type Width = Int where 1 <= it <= 6

test "gives the axes that whole columns would, to the last bit" (
  seed: Int,
  count: u8,
  width: Width,
) {
  var rng = random.new(seed)
  expect_plain_axes(any_columns(edit rng, width, 1 + count / 2))
}

test "gives those axes at the edges of blocks, whether or not it keeps them" {
  (width, count) = (each(5, most_columns_to_repeat + 1), each(31, 32, 1024, 1055, 2100))
  var rng = random.new(count)
  expect_plain_axes(any_columns(edit rng, width, count))
}
