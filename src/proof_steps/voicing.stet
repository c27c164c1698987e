// The steps from the stalk's modes to the sorted partials.
part of voicing

proof fn the_first_is_lowest_and_loudest(loads: [Load], unsorted: [Partial]) {
  require identical(unsorted.map(partial => partial.pitch), sounded_pitches(loads))
  require is_audible(unsorted[0]),
    every partial in unsorted[1..] { is_weaker(partial, unsorted[0]) }

  claim every partial in unsorted { unsorted[0].pitch <= partial.pitch }
  claim every partial in unsorted { partial.level.abs() <= unsorted[0].level }

  the_nod_is_lowest(loads)
}

// The nod carries at least as much of each guest as the sway does.
proof fn the_nod_is_lowest(loads: [Load]) {
  claim every pitch in sounded_pitches(loads) { pitch_of(:nod, loads, 0) <= pitch }

  prove every mode in 0..mode_count { pitch_of(:nod, loads, 0) <= pitch_of(:nod, loads, mode) } by {
    stalk.pitches_keep_their_order(:nod, loads, :nod, loads, 0, mode)
  }

  prove every mode in 0..mode_count {
    pitch_of(:nod, loads, 0) <= pitch_of(:sway, loads, mode)
  } by {
    stalk.pitches_keep_their_order(:sway, loads, :nod, loads, 0, mode)
  }
}

proof fn no_sounded_pitch_rises(before: [Load], after: [Load]) {
  require has_lost_no_weight(before, after)

  claim is_nowhere_above(sounded_pitches(after), sounded_pitches(before))

  prove every mode in 0..mode_count {
    pitch_of(:nod, after, mode) <= pitch_of(:nod, before, mode)
  } by {
    stalk.pitches_keep_their_order(:nod, before, :nod, after, mode, mode)
  }

  prove every mode in 0..mode_count {
    pitch_of(:sway, after, mode) <= pitch_of(:sway, before, mode)
  } by {
    stalk.pitches_keep_their_order(:sway, before, :sway, after, mode, mode)
  }
}

spec fn is_nowhere_above(low: [F64], high: [F64]) -> Bool {
  low.size == high.size and every at in 0..low.size { low[at] <= high[at] }
}

// Modes can pass each other, and so change places. But under any pitch there are at least as many
// of the low ones as of the high ones, and so it's the same once they're sorted.
proof fn sorting_keeps_order(low: [F64], high: [F64], sorted_low: [F64], sorted_high: [F64]) {
  require is_nowhere_above(low, high)
  require is_permutation(sorted_low, low), is_rising(sorted_low)
  require is_permutation(sorted_high, high), is_rising(sorted_high)

  claim is_nowhere_above(sorted_low, sorted_high)

  prove every at in 0..low.size { sorted_low[at] <= sorted_high[at] } by {
    more_are_under(low, high, sorted_high[at])

    // More than `at` of the high ones are at or under this pitch, so the low one at `at` is too.
    place_is_count(sorted_high, at, sorted_high[at])
    place_is_count(sorted_low, at, sorted_high[at])
  }
}

proof fn more_are_under(low: [F64], high: [F64], limit: F64) {
  require is_nowhere_above(low, high)

  claim low.count(pitch => pitch <= limit) >= high.count(pitch => pitch <= limit)

  if low.size > 0 {
    more_are_under(low[..low.size - 1], high[..high.size - 1], limit)
  }
}

proof fn place_is_count(pitches: [F64], at: Size, limit: F64) {
  require is_rising(pitches), at < pitches.size

  claim (pitches[at] <= limit) == (pitches.count(pitch => pitch <= limit) > at)

  prove pitches == pitches[..at] + [pitches[at]] + pitches[at + 1..]

  if pitches[at] <= limit {
    prove pitches[..at + 1].count(pitch => pitch <= limit) == at + 1
  } else {
    prove pitches[at..].count(pitch => pitch <= limit) == 0
  }
}

proof fn voices_are_alike(plane: Plane, one: [Load], other: [Load]) {
  require is_permutation(one, other)

  claim if voice_of(plane, one) returns these and voice_of(plane, other) returns those {
    identical(these, those)
  }

  stalk.modes_are_alike(plane, one, other, mode_count)
}
