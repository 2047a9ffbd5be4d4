import random

// The numbers in the report of an effect, as they're printed, without the count of pairs.
fn printed_figures(found: Effect) -> List<Text> {
  var out = ""
  add_effect(edit out, found, 2)
  words = out.replace(".\n", " ").replace(")", "").words().map(word => "{word}")
  copy words.filter(word => word.to_float() is not none)[1..]
}

test "an effect of any size is printed without rounding error, and with its averages" (seed: Int) {
  var rng = random.new(seed)
  harvest = (1.0 + rng.float()) * 10.0.powi(rng.below(16) - 8)
  share = [0.0, 1e-16, 1e-13, 1e-5, 0.1, 0.9][rng.below(6)]
  difference = each(1.0, -1.0) * share * harvest
  found = Effect {
    enrolled_mean: harvest + difference,
    outside_mean: harvest,
    explained: 0.0,
    difference,
    standard_error: difference.abs() / 4.0,
    low: difference - difference.abs() / 2.0,
    high: difference + difference.abs() / 2.0,
  }

  [_, average, _, estimate, _, low, high] = printed_figures(found) else panic("there are seven")
  expect average.to_float() is some(shown) and (shown / harvest).is_near(1.0, 1e-3)
  if share < 1e-12 {
    expect [estimate, low, high].all(figure => figure.trim_chars(ascii_set("0.")).is_empty())
  } else {
    expect estimate.to_float() is some(shown) and (shown / difference).is_near(1.0, 1e-3)
  }
}

test "a table has all its cells in order, and little else, however wide some are" (seed: Int) {
  var rng = random.new(seed), out = ""
  rows = List.filled_by(rng.below(12), row => List.filled_by(3, _ => {
    "{row}" + "x".repeat(rng.below(if rng.chance(0.1) { 1000 } else { 20 }))
  }))

  add_table(edit out, rows, [:left, :right])
  expect out.lines().size == rows.size
  for row, line in out.lines() {
    expect line.words().list().join(" ") == rows[row].join(" ") and line.count(" ") < 400
  }
}
