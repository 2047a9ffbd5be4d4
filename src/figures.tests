import random

test "a figure has no trailing zeros, exponent or plus sign" {
  expect [310.10, 300.0, 3e5, 2e-5, 0.0, -0.0].map(amount => text(amount))
    == ["310.1", "300", "300000", "0.00002", "0", "0"]
  expect text(1e100) == "1" + "0".repeat(100)
  expect difference(310.10, 300.0) == "10.1"
  expect difference(287.5, 300.0) == "-12.5"
}

test "a difference is rounded after subtracting" {
  expect text(0.3000004) == "0.3" and text(0.2499996) == "0.25"
  expect difference(0.3000004, 0.2499996) == "0.050001"
}

test "anything that rounds to zero is 0" {
  expect difference(0.2400001, 0.2400003) == "0"
  expect difference(0.0, 1e-100) == "0"
  expect difference(1e100, 1e100) == "0"
}

test "half a millionth rounds away from zero, and anything less doesn't" {
  expect text(0.0000005) == "0.000001" and text(0.9999995) == "1"
  expect difference(300.0000025, 300.0) == "0.000003"
  expect difference(300.0, 300.0000025) == "-0.000003"
  expect difference(0.0000005, 1e-100) == "0"
}

test "a large harvest gains no digits that weren't written" {
  expect text(123456789012.3) == "123456789012.3"
  expect difference(123456789012.3, 123456789012.2) == "0.1"
  expect difference(0.5, 1e100) == "-{"9".repeat(100)}.5"
}

fn any_amount(edit rng: random.Rng) -> F64 {
  digits = rng.below(10.pow(1 + rng.below(17)))
  "{digits}e{rng.below(12) - 9}".to_float() else panic("it's a number")
}

test "the quick way gives what the long one does" (seed: Int) {
  var rng = random.new(seed)
  for _ in 0..20 {
    (first, second) = (any_amount(edit rng), any_amount(edit rng))
    expect difference(first, second) == long_difference(first, second)
  }
}
