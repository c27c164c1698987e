import math { pi }

type Light = Int where 1 <= it <= 5000

fn real_rate(weights: [Weight], mode: Size) -> F64 { F64(rate_of(weights, mode)) / F64(one) }

test "one weight on a spring rings at stiffness over weight" {
  expect rate_of([1], 0) == one
  expect rate_of([4], 0) == one / 4
}

test "an even chain has the textbook's modes" {
  weights = List<Weight>.filled(100, 3)
  for mode in 0..100 {
    expected = 4.0 / 3.0 * (F64(2 * mode + 1) * pi / 402.0).sin().powi(2)
    expect real_rate(weights, mode).is_near(expected, 1e-13)
  }
}

// Dunkerley's identity: the modes' 1 / rate add up to each weight times its distance from the root.
test "an uneven chain's modes add up as they should" (first: Light, rest: List<Light>) {
  var weights: List<Weight> = [first]
  for weight in rest.first_items(12) { weights.push(weight) }

  var found = 0.0, expected = 0
  for at, weight in weights {
    found += 1.0 / real_rate(weights, at)
    expected += weight * (weights.size - at)
  }

  expect (found / F64(expected)).is_near(1.0, 1e-8)
}
