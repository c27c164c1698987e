// The steps that compare two chains, joint by joint and then through the search for a rate.
part of resonance

// A shape that's ahead has crossed more often, or is nearer to its next crossing.
spec fn is_ahead(a: Shape, b: Shape) -> Bool {
  a.crossings > b.crossings or (a.crossings == b.crossings and a.ratio >= b.ratio)
}

// At each joint more weight makes the swing smaller, and rounded division keeps that order.
proof fn heavier_stays_ahead(light: [Int], heavy: [Int], rate: Rate) {
  require is_no_lighter(heavy, light)

  claim is_ahead(shape_of(heavy, rate), shape_of(light, rate))

  if light.size > 0 {
    last = light.size - 1
    heavier_stays_ahead(light[..last], heavy[..last], rate)
  }
}

// The two searches go the same way until they part, and then the heavier chain's goes down.
proof fn bisection_is_ordered(
  light: [Int],
  heavy: [Int],
  mode: Size,
  later: Size,
  low: Rate,
  high: Rate,
) {
  require is_no_lighter(heavy, light), mode <= later

  claim bisected(heavy, mode, low, high) <= bisected(light, later, low, high)
  decreases high - low

  if high - low > 1 {
    middle = (low + high) / 2
    heavier_stays_ahead(light, heavy, middle)
    bisection_is_ordered(light, heavy, mode, later, low, middle)
    bisection_is_ordered(light, heavy, mode, later, middle, high)
  }
}

proof fn sturdy_chain_always_crosses(weights: [Int]) {
  require every weight in weights { weight >= 2 }

  claim shape_of(weights, 2 * one).crossings == weights.size
  claim shape_of(weights, 2 * one).ratio >= -one

  if weights.size > 0 { sturdy_chain_always_crosses(weights[..weights.size - 1]) }
}
