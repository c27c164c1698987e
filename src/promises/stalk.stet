// What weight and order can do to the modes, and the terms of the stalk's claims.
part of stalk

// No mode of a heavier stalk is above the same mode of a lighter one, or above any later mode.
pub proof fn pitches_keep_their_order(
  light_plane: Plane,
  light: [Load],
  heavy_plane: Plane,
  heavy: [Load],
  mode: Size,
  later: Size,
) {
  require resonance.is_no_lighter(chain_of(heavy_plane, heavy), chain_of(light_plane, light))
  require mode <= later < joint_count

  claim pitch_of(heavy_plane, heavy, mode) <= pitch_of(light_plane, light, later)

  light_chain = chain_of(light_plane, light)
  heavy_chain = chain_of(heavy_plane, heavy)
  resonance.heavier_chain_rings_no_higher(light_chain, heavy_chain, mode, later)
  resonance.sturdy_chain_rings_low(light_chain, later)
  prove chain_of(light_plane, []) == chain_of(heavy_plane, [])
  rounding_keeps_order(
    resonance.solved_rate(heavy_chain, mode),
    resonance.solved_rate(light_chain, later),
    resonance.solved_rate(chain_of(light_plane, []), 0),
  )
}

// The same guests in the same seats have exactly the same modes, in whatever order they came.
pub proof fn modes_are_alike(plane: Plane, one: [Load], other: [Load], count: Size) {
  require is_permutation(one, other)

  claim if modes_in(plane, one, count) returns these
      and modes_in(plane, other, count) returns those {
    identical(these, those)
  }

  // The modes come from each seat's totals, and a sum of whole numbers is the same in any order.
  prove chain_of(plane, one) == chain_of(plane, other)
}

pub spec fn has_lost_no_weight(before: [Load], after: [Load]) -> Bool {
  every seat in 1..=joint_count { grams_on(after, seat) >= grams_on(before, seat) }
}

pub spec fn grams_on(loads: [Load], seat: Int) -> Int {
  loads.sum(load => if load.seat == seat { load.grams } else { 0 })
}

spec fn jelly_on(plane: Plane, loads: [Load], seat: Int) -> Int {
  loads.sum(load => if load.seat == seat {
    load.grams * plane.quarters_carried * load.softness * load.softness
  } else {
    0
  })
}

spec fn weight_at(plane: Plane, loads: [Load], at: Int) -> Int {
  own_weight(at) + plane.quarters_carried * grams_on(loads, joint_count - at)
}

pub spec fn chain_of(plane: Plane, loads: [Load]) -> [Int] {
  range_list(0, joint_count).map(at => weight_at(plane, loads, at))
}

pub spec fn pitch_of(plane: Plane, loads: [Load], mode: Size) -> F64 {
  opaque

  claim result > 0.0

  rate = resonance.solved_rate(chain_of(plane, loads), mode)
  bare_rate = resonance.solved_rate(chain_of(plane, []), 0)
  (F64(rate) / F64(bare_rate)).sqrt()
}

pub spec fn has_note_first(modes: [Partial]) -> Bool {
  every at, mode in modes { mode.is_overtone == (at > 0) }
}
