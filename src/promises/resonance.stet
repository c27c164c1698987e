// Added weight never raises a mode, rounding and all.
part of resonance

// No mode of a heavier chain is above the same mode of a lighter one, or above any later mode.
pub proof fn heavier_chain_rings_no_higher(light: [Int], heavy: [Int], mode: Size, later: Size) {
  require is_no_lighter(heavy, light), mode <= later

  claim solved_rate(heavy, mode) <= solved_rate(light, later)

  bisection_is_ordered(light, heavy, mode, later, 0, rate_limit)
}

// If no joint is lighter than 2, the rates stay in the lower half of their range.
pub proof fn sturdy_chain_rings_low(weights: [Int], mode: Size) {
  require mode < weights.size, every weight in weights { weight >= 2 }

  claim solved_rate(weights, mode) <= 2 * one

  sturdy_chain_always_crosses(weights)
}

pub spec fn is_no_lighter(heavy: [Int], light: [Int]) -> Bool {
  heavy.size == light.size and every at in 0..light.size { heavy[at] >= light[at] }
}

// The answer that `rate_of` is proved to give.
pub spec fn solved_rate(weights: [Int], mode: Size) -> Int {
  opaque

  claim 1 <= result <= rate_limit

  bisected(weights, mode, 0, rate_limit)
}

spec fn bisected(weights: [Int], mode: Size, low: Rate, high: Rate) -> Int {
  claim if low < high { low < result <= high }
  decreases high - low

  if high - low <= 1 { return high }
  middle = (low + high) / 2
  if shape_of(weights, middle).crossings > mode {
    bisected(weights, mode, low, middle)
  } else {
    bisected(weights, mode, middle, high)
  }
}

// A Trial, in numbers that can't overflow.
spec data Shape { crossings: Int, ratio: Int }

spec fn shape_of(weights: [Int], rate: Int) -> Shape {
  last = weights.last() else return Shape { crossings: 0, ratio: one }
  shape_past(shape_of(weights[..weights.size - 1], rate), last, rate)
}

spec fn shape_past(shape: Shape, weight: Int, rate: Int) -> Shape {
  swing = swing_at(shape, weight, rate)
  if swing > 0 {
    return Shape { crossings: shape.crossings, ratio: one * one / swing }
  }

  Shape { crossings: shape.crossings + 1, ratio: -(one * one / max(-swing, 1)) }
}

spec fn swing_at(shape: Shape, weight: Int, rate: Int) -> Int {
  2 * one - rate * weight - shape.ratio
}
