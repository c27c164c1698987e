// Finds the frequencies at which a weighted stalk rings.
//
// The stalk is a chain of weights joined by equal springs, fixed at the root and free at the tip.
// A list of weights runs from the tip to the root. The work is done in whole numbers, so that
// rounding can't make a heavier stalk ring even a hair higher than a lighter one.
part promises/resonance, proof_steps/resonance

// The fixed-point 1. A mode's *rate* is its angular frequency squared, in these units, when each
// spring's stiffness is 1.
pub const one = 1 << 48

// No chain of weights of 1 or more has a rate above 4.
const rate_limit = 4 * one

pub type Weight = Int where it >= 1
pub type Rate = Int where 0 <= it <= rate_limit

// The stalk is shaken at a trial rate, and its shape is followed from the tip toward the root.
// `crossings` counts the times that it has changed sides, and `ratio` is the last joint's swing
// divided by the next one's.
data Trial { crossings: Size, ratio: i128 } where -i128(one) * one <= ratio <= i128(one) * one

const at_tip = Trial { crossings: 0, ratio: one }

fn Trial.past(self, weight: Weight, rate: Rate) -> Trial {
  swing = 2 * i128(one) - i128(rate) * weight - @ratio
  if swing > 0 {
    return Trial { crossings: @crossings, ratio: i128(one) * one / swing }
  }

  // A joint that's exactly still counts as having just crossed.
  Trial { crossings: @crossings + 1, ratio: -(i128(one) * one / max(-swing, 1)) }
}

// The shape changes sides once for each mode at or below the trial rate (Sturm's theorem).
fn modes_up_to(weights: [Weight], rate: Rate) -> Size {
  claim result == shape_of(weights, rate).crossings

  var trial = at_tip
  for at, weight in weights {
    // The trial is the exact shape of the joints so far.
    invariant trial.crossings == shape_of(weights[..at], rate).crossings
    invariant trial.ratio == shape_of(weights[..at], rate).ratio

    trial = trial.past(weight, rate)
  }

  trial.crossings
}

// Returns the rate of a mode, where mode 0 is the lowest.
pub fn rate_of(weights: [Weight], mode: Size) -> Rate {
  require mode < weights.size

  claim result == solved_rate(weights, mode)

  var low: Rate = 0, high: Rate = rate_limit
  while high - low > 1 {
    middle = (low + high) / 2
    if modes_up_to(weights, middle) > mode { high = middle } else { low = middle }
  }

  high
}

// Returns how far each joint swings in the mode that has this rate, at an arbitrary scale.
//
// Following the shape from one end blows up wherever the mode dies away, as it does behind a heavy
// weight. So it's followed from both ends, toward the joint at which the two agree best.
pub fn swings_of(weights: [Weight], rate: Rate) -> List<F64> {
  require weights.size > 0

  size = weights.size
  restoring = List.filled_by(size, at => {
    springs = if at == 0 { 1.0 } else { 2.0 }
    springs - F64(rate) / F64(one) * F64(weights[at])
  })

  // Each holds a joint's swing divided by that of the next one on the way.
  from_tip = ratios_along(restoring)
  from_root = ratios_along(restoring.reversed()).reversed()
  mismatches =
    List.filled_by(size, at => (1.0 / from_tip[at] + 1.0 / from_root[at] - restoring[at]).abs())
  meeting = mismatches.find_min_by(mismatch => mismatch) else panic("a chain has a joint")

  var swings = List.filled(size, 1.0)
  for at in reverse 0..meeting { swings[at] = swings[at + 1] * from_tip[at] }
  for at in meeting + 1..size { swings[at] = swings[at - 1] * from_root[at] }
  swings
}

fn ratios_along(restoring: [F64]) -> List<F64> {
  var ratios = List<F64>(), ratio = 0.0
  for force in restoring {
    // A joint that's exactly still is nudged, by much less than the rate's own rounding.
    ratio = if force == ratio { 1e30 } else { 1.0 / (force - ratio) }
    ratios.push(ratio)
  }

  ratios
}
