// What weight and order can do to the partials, and the terms of the claims about them.
part of voicing

// If no seat has lost weight, then no partial has risen, counting from the lowest, whatever has
// become of the softness.
pub proof fn added_weight_raises_no_partial(before: [Load], after: [Load]) {
  require has_lost_no_weight(before, after)

  claim if partials(before) returns light and partials(after) returns heavy {
    heavy.size == light.size and every at in 0..light.size { heavy[at].pitch <= light[at].pitch }
  }

  if partials(before) returns light and partials(after) returns heavy {
    no_sounded_pitch_rises(before, after)
    sorting_keeps_order(
      sounded_pitches(after),
      sounded_pitches(before),
      heavy.map(partial => partial.pitch),
      light.map(partial => partial.pitch),
    )
  }
}

pub proof fn an_arrival_raises_no_partial(before: [Load], after: [Load], newcomer: Load) {
  require after == before + [newcomer]

  claim if partials(before) returns light and partials(after) returns heavy {
    heavy.size == light.size and every at in 0..light.size { heavy[at].pitch <= light[at].pitch }
  }

  added_weight_raises_no_partial(before, after)
}

// The same guests in the same seats have exactly the same partials, in whatever order they came.
pub proof fn the_order_is_not_heard(one: [Load], other: [Load]) {
  require is_permutation(one, other)

  claim if partials(one) returns these and partials(other) returns those { identical(these, those) }

  if partials(one) returns _ and partials(other) returns _ {
    voices_are_alike(:nod, one, other)
    voices_are_alike(:sway, one, other)
  }
}

spec fn sounded_pitches(loads: [Load]) -> [F64] {
  [pitch_of(:nod, loads, 0), pitch_of(:sway, loads, 0)]
    + range_list(1, mode_count).map(mode => pitch_of(:nod, loads, mode))
    + range_list(1, mode_count).map(mode => pitch_of(:sway, loads, mode))
}

spec fn is_the_note(partial: Partial, loads: [Load]) -> Bool {
  partial.pitch == pitch_of(:nod, loads, 0) or partial.pitch == pitch_of(:sway, loads, 0)
}

spec fn is_rising(pitches: [F64]) -> Bool {
  every i in 0..pitches.size {
    every j in i..pitches.size { pitches[i] <= pitches[j] }
  }
}

// Each overtone starts at no more than 3/4 of the lowest partial, even with all that are up to 2.5
// semitones above it, and decays at least 4/3 as fast. The billionth is for rounding.
spec fn are_under(overtones: [Partial], lowest: Partial) -> Bool {
  every overtone in overtones {
    is_under(overtone, lowest)
      and level_from(overtone.pitch, overtones) <= 0.75 * lowest.level + 1e-9
  }
}

spec fn is_under(overtone: Partial, lowest: Partial) -> Bool {
  overtone.level.abs() <= 0.75 * lowest.level + 1e-9 and overtone.decay >= 4.0 / 3.0 * lowest.decay
}

// It's at most about 4/5 as strong, both at the start and over the whole twang, where a partial's
// level adds up to its first level divided by its decay.
spec fn is_weaker(partial: Partial, lowest: Partial) -> Bool {
  partial.level.abs() <= 0.801 * lowest.level
    and partial.level.abs() / partial.decay <= 0.801 * lowest.level / lowest.decay
}

spec fn level_from(base: F64, partials: [Partial]) -> F64 {
  last = partials.last() else return 0.0
  level_from(base, partials[..partials.size - 1])
    + if base <= last.pitch <= 1.16 * base { last.level.abs() } else { 0.0 }
}

spec fn level_near(overtone: Partial, partials: [Partial]) -> F64 {
  last = partials.last() else return 0.0
  level_near(overtone, partials[..partials.size - 1])
    + if is_one_tone(overtone, last) { last.level.abs() } else { 0.0 }
}

spec fn rings(partial: Partial) -> Bool {
  partial.pitch > 0.0 and partial.level > 0.0 and partial.decay > 0.0
}

// It starts louder, or dies away more slowly.
spec fn exceeds(one: Partial, other: Partial) -> Bool {
  one.level.abs() > other.level.abs() or one.decay < other.decay
}
