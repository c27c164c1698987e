import math { pi }

type Light = Int where 1 <= it <= 5000

fn real_rate(weights: [Weight], mode: Size) -> F64 { F64(rate_of(weights, mode)) / F64(one) }

test "one weight on a spring rings at stiffness over weight" {
  expect rate_of([1], 0) == one
  expect rate_of([4], 0) == one / 4
}

test "an even chain has the textbook's modes" {
  weights = List<Weight>.filled(100, 3)
  for mode in 0..100 {
    expected = 4.0 / 3.0 * (F64(2 * mode + 1) * pi / 402.0).sin().powi(2)
    expect real_rate(weights, mode).is_near(expected, 1e-13)
  }
}

// Dunkerley's identity: the modes' 1 / rate add up to each weight times its distance from the root.
test "an uneven chain's modes add up as they should" (first: Light, rest: List<Light>) {
  var weights: List<Weight> = [first]
  for weight in rest.first_items(12) { weights.push(weight) }

  var found = 0.0, expected = 0
  for at, weight in weights {
    found += 1.0 / real_rate(weights, at)
    expected += weight * (weights.size - at)
  }

  expect (found / F64(expected)).is_near(1.0, 1e-8)
}

// Returns the largest force that's left over at any joint, for a shape whose largest swing is 1.
fn worst_imbalance(weights: [Weight], mode: Size) -> F64 {
  swings = swings_of(weights, rate_of(weights, mode))
  rate = real_rate(weights, mode)
  var worst = 0.0, largest = 0.0
  for at, swing in swings {
    toward_tip = if at == 0 { swing } else { swings[at - 1] }
    toward_root = if at + 1 == swings.size { 0.0 } else { swings[at + 1] }
    inertia = rate * F64(weights[at]) * swing
    worst = max(worst, (toward_tip + toward_root - 2.0 * swing + inertia).abs())
    largest = max(largest, swing.abs())
  }

  worst / largest
}

test "each mode's shape obeys Newton's law at every joint" (first: Light, rest: List<Light>) {
  var weights: List<Weight> = [first]
  for weight in rest.first_items(12) { weights.push(weight) }
  for mode in 0..weights.size { expect worst_imbalance(weights, mode) < 1e-9 }
}

test "a shape is found when a joint is exactly still" {
  expect rate_of([1, 1, 1, 1], 1) == one
  expect worst_imbalance([1, 1, 1, 1], 1) < 1e-9
}

test "a shape is found behind a row of great weights" {
  weights = List<Weight>.filled_by(100, at => if at % 7 == 3 { 2000 + at } else { 4 })
  expect worst_imbalance(weights, each(0, 13, 14, 31)) < 1e-9
}
