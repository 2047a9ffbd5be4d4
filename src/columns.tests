import random

fn bits_of(amounts: [F64]) -> List<u64> { amounts.map(amount => amount.bits()) }

// Some sets of these can be counted in ones, tenths or hundredths, and some can't.
fn any_amounts(edit rng: random.Rng) -> List<F64> {
  choices = [
    F64.nan(),
    0.0,
    7.0,
    5.2,
    0.07,
    0.001,
    6553.4,
    65534.0,
    65535.0,
    1e100,
    1e-100,
    0.1 + 0.2,
  ]
  kinds = List.filled_by(3, _ => choices[rng.below(choices.size)])
  List.filled_by(rng.below(6), _ => kinds[rng.below(3)])
}

test "a column gives back just what it was given" (seed: Int) {
  var rng = random.new(seed)
  amounts = any_amounts(edit rng)
  column = Column.of(amounts)
  expect bits_of(column.amounts()) == bits_of(amounts)
  for row, amount in amounts {
    expect column.is_blank(row) == amount.is_nan()
    expect bits_of(column.select([u32(row), u32(row)]).amounts()) == bits_of([amount, amount])
  }
}

test "appending loses nothing, whatever the two columns count in" (seed: Int) {
  var rng = random.new(seed)
  (first, second) = (any_amounts(edit rng), any_amounts(edit rng))
  var column = Column.of(first)
  column.append(Column.of(second))
  expect bits_of(column.amounts()) == bits_of(first + second)
}

expect Column.of([4.5, F64.nan(), 12.0]) == :counted([45, blank_count, 120], 10.0)
