// The steps from the solver's rates to the partials that are sounded.
part of stalk

// No mode of a heavier stalk is above the same mode of a lighter one, or above any later mode.
proof fn pitches_keep_their_order(
  light_plane: Plane,
  light: [Load],
  heavy_plane: Plane,
  heavy: [Load],
  mode: Size,
  later: Size,
) {
  require resonance.is_no_lighter(chain_of(heavy_plane, heavy), chain_of(light_plane, light))
  require mode <= later < joint_count

  claim pitch_of(heavy_plane, heavy, mode) <= pitch_of(light_plane, light, later)

  light_chain = chain_of(light_plane, light)
  heavy_chain = chain_of(heavy_plane, heavy)
  resonance.heavier_chain_rings_no_higher(light_chain, heavy_chain, mode, later)
  resonance.sturdy_chain_rings_low(light_chain, later)
  prove chain_of(light_plane, []) == chain_of(heavy_plane, [])
  rounding_keeps_order(
    resonance.solved_rate(heavy_chain, mode),
    resonance.solved_rate(light_chain, later),
    resonance.solved_rate(chain_of(light_plane, []), 0),
  )
}

// Two rates that differ at all differ by more than a division and a root can round away.
proof fn rounding_keeps_order(low: Rate, high: Rate, bare: Rate) {
  require 1 <= low <= high <= 2 * resonance.one, 1 <= bare

  claim (F64(low) / F64(bare)).sqrt() <= (F64(high) / F64(bare)).sqrt()
}

// The nod carries at least as much of each guest as the sway does.
proof fn the_nod_is_lowest(loads: [Load]) {
  claim every pitch in sounded_pitches(loads) { pitch_of(:nod, loads, 0) <= pitch }

  prove every mode in 0..mode_count { pitch_of(:nod, loads, 0) <= pitch_of(:nod, loads, mode) } by {
    pitches_keep_their_order(:nod, loads, :nod, loads, 0, mode)
  }

  prove every mode in 0..mode_count {
    pitch_of(:nod, loads, 0) <= pitch_of(:sway, loads, mode)
  } by {
    pitches_keep_their_order(:sway, loads, :nod, loads, 0, mode)
  }
}

proof fn no_sounded_pitch_rises(before: [Load], after: [Load]) {
  require has_lost_no_weight(before, after)

  claim is_nowhere_above(sounded_pitches(after), sounded_pitches(before))

  prove every mode in 0..mode_count {
    pitch_of(:nod, after, mode) <= pitch_of(:nod, before, mode)
  } by {
    pitches_keep_their_order(:nod, before, :nod, after, mode, mode)
  }

  prove every mode in 0..mode_count {
    pitch_of(:sway, after, mode) <= pitch_of(:sway, before, mode)
  } by {
    pitches_keep_their_order(:sway, before, :sway, after, mode, mode)
  }
}

spec fn is_nowhere_above(low: [F64], high: [F64]) -> Bool {
  low.size == high.size and every at in 0..low.size { low[at] <= high[at] }
}

// Modes can pass each other, and so change places. But under any pitch there are at least as many
// of the low ones as of the high ones, and so it's the same once they're sorted.
proof fn sorting_keeps_order(low: [F64], high: [F64], sorted_low: [F64], sorted_high: [F64]) {
  require is_nowhere_above(low, high)
  require is_permutation(sorted_low, low), is_rising(sorted_low)
  require is_permutation(sorted_high, high), is_rising(sorted_high)

  claim is_nowhere_above(sorted_low, sorted_high)

  prove every at in 0..low.size { sorted_low[at] <= sorted_high[at] } by {
    more_are_under(low, high, sorted_high[at])

    // More than `at` of the high ones are at or under this pitch, so the low one at `at` is too.
    place_is_count(sorted_high, at, sorted_high[at])
    place_is_count(sorted_low, at, sorted_high[at])
  }
}

proof fn more_are_under(low: [F64], high: [F64], limit: F64) {
  require is_nowhere_above(low, high)

  claim low.count(pitch => pitch <= limit) >= high.count(pitch => pitch <= limit)

  if low.size > 0 {
    more_are_under(low[..low.size - 1], high[..high.size - 1], limit)
  }
}

proof fn place_is_count(pitches: [F64], at: Size, limit: F64) {
  require is_rising(pitches), at < pitches.size

  claim (pitches[at] <= limit) == (pitches.count(pitch => pitch <= limit) > at)

  prove pitches == pitches[..at] + [pitches[at]] + pitches[at + 1..]

  if pitches[at] <= limit {
    prove pitches[..at + 1].count(pitch => pitch <= limit) == at + 1
  } else {
    prove pitches[at..].count(pitch => pitch <= limit) == 0
  }
}

proof fn voices_are_alike(plane: Plane, one: [Load], other: [Load]) {
  require is_permutation(one, other)

  claim if voice_of(plane, one) returns these and voice_of(plane, other) returns those {
    identical(these, those)
  }

  modes_are_alike(plane, one, other)
}

proof fn modes_are_alike(plane: Plane, one: [Load], other: [Load]) {
  require is_permutation(one, other)

  claim if partials_in(plane, one, mode_count) returns these
      and partials_in(plane, other, mode_count) returns those {
    identical(these, those)
  }

  // The modes come from each seat's totals, and a sum of whole numbers is the same in any order.
  prove chain_of(plane, one) == chain_of(plane, other)
}
