// The proof that added weight never raises a mode, rounding and all.
part of resonance

// No mode of a heavier chain is above the same mode of a lighter one.
pub proof fn heavier_is_never_higher(light: [Weight], heavy: [Weight], mode: Size) {
  require is_no_lighter(heavy, light), mode < light.size

  claim rate_of(heavy, mode) <= rate_of(light, mode)

  bisection_is_ordered(light, heavy, mode, 0, rate_limit)
}

pub spec fn is_no_lighter(heavy: [Weight], light: [Weight]) -> Bool {
  heavy.size == light.size and every at in 0..light.size { heavy[at] >= light[at] }
}

// A Trial, in numbers that can't overflow.
spec data Shape { crossings: Int, ratio: Int }

spec fn swing_at(shape: Shape, weight: Int, rate: Int) -> Int {
  2 * one - rate * weight - shape.ratio
}

spec fn shape_past(shape: Shape, weight: Int, rate: Int) -> Shape {
  swing = swing_at(shape, weight, rate)
  if swing > 0 {
    return Shape { crossings: shape.crossings, ratio: one * one / swing }
  }

  Shape { crossings: shape.crossings + 1, ratio: -(one * one / max(-swing, 1)) }
}

spec fn shape_of(weights: [Weight], rate: Int) -> Shape {
  last = weights.last() else return Shape { crossings: 0, ratio: one }
  shape_past(shape_of(weights[..weights.size - 1], rate), last, rate)
}

spec fn bisected(weights: [Weight], mode: Size, low: Rate, high: Rate) -> Int {
  claim if low <= high { low <= result <= high }
  decreases high - low

  if high - low <= 1 { return high }
  middle = (low + high) / 2
  if shape_of(weights, middle).crossings > mode {
    bisected(weights, mode, low, middle)
  } else {
    bisected(weights, mode, middle, high)
  }
}

// A shape that's ahead has crossed more often, or is nearer to its next crossing.
spec fn is_ahead(a: Shape, b: Shape) -> Bool {
  a.crossings > b.crossings or (a.crossings == b.crossings and a.ratio >= b.ratio)
}

// At each joint more weight makes the swing smaller, and rounded division keeps that order.
proof fn heavier_stays_ahead(light: [Weight], heavy: [Weight], rate: Rate) {
  require is_no_lighter(heavy, light)

  claim is_ahead(shape_of(heavy, rate), shape_of(light, rate))

  if light.size > 0 {
    last = light.size - 1
    heavier_stays_ahead(light[..last], heavy[..last], rate)
  }
}

// The two searches go the same way until they part, and then the heavier chain's goes down.
proof fn bisection_is_ordered(light: [Weight], heavy: [Weight], mode: Size, low: Rate, high: Rate) {
  require is_no_lighter(heavy, light)

  claim bisected(heavy, mode, low, high) <= bisected(light, mode, low, high)
  decreases high - low

  if high - low > 1 {
    middle = (low + high) / 2
    heavier_stays_ahead(light, heavy, middle)
    bisection_is_ordered(light, heavy, mode, low, middle)
    bisection_is_ordered(light, heavy, mode, middle, high)
  }
}
