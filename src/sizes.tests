import random
import ./model

test "with no spread, an apple is all at its average" {
  expect lighter_than(170, 170, 0) == Share {}
  expect lighter_than(170.001, 170, 0) == Share { apples: 1, weight: 170 }
}

test "an apple that weighs nothing has no spread" {
  expect lighter_than(0, 0, 0.3) == Share {}
  expect lighter_than(0.001, 0, 0.3) == Share { apples: 1, weight: 0 }
}

test "the curve is cut off at three standard deviations" {
  expect lighter_than(140, 200, 0.1) == Share {}
  expect lighter_than(260, 200, 0.1) == Share { apples: 1, weight: 200 }
  expect lighter_than(140.01, 200, 0.1).apples > 0 and lighter_than(259.99, 200, 0.1).apples < 1
}

// From printed tables, the normal curve's area is 0.0013499 below -3 and 0.8413447 below 1. Its
// height is 0.0044318 at 3, 0.2419707 at 1 and 0.3989423 at 0.
test "shares match ones that were worked out by hand" {
  // 100 g - 20 g * (0.3989423 - 0.0044318) / 0.9973002
  expect lighter_than(200, 200, 0.1) == Share { apples: 0.5, weight: 92.088 }

  // 0.8399948 / 0.9973002, and (200 g * 0.8399948 - 20 g * (0.2419707 - 0.0044318)) / 0.9973002
  expect lighter_than(220, 200, 0.1) == Share { apples: 0.842269, weight: 163.690 }
}

// Rounding can take half of each. The tables can add a little, up to 0.2 mg for a 10 kg apple.
test "shares are the plain model's, to a millionth and a milligram" (
  seed: u32,
  spread: SizeSpread,
) {
  var rng = random.new(seed)
  average = rng.between(0, each(50, 400_000, 10_000_000))
  reach = average * 4 * spread.units / 1_000 + 1
  edge = rng.between(max(average - reach, 0), min(average + reach, 10_000_000))
  share = lighter_than(Grams.units(edge), Grams.units(average), spread)
  expected = model.lighter_than(edge, average, F64(spread))
  expect (F64(share.apples) - expected.apples).abs() <= 0.000_000_52
  expect (F64(share.weight.units) - expected.milligrams).abs() <= 0.5 + F64(average) * 2e-8
}
