// The one simulated stalk: a hundred joints of a gram each, with the lure at the tip. Every tone
// that the program makes is worked out here, from the loads that sit on it.
part promises/stalk, proof_steps/stalk, proof_steps/overtones

import ./resonance { Rate, Weight }

pub const joint_count = 100

pub type Grams = Int where 1 <= it <= 500
pub type Softness = Int where 0 <= it <= 100      // From shell to jelly.
pub type Seat = Int where 1 <= it <= joint_count  // From the root to the tip.

// All that the stalk knows of a guest.
pub data Load { grams: Grams, softness: Softness, seat: Seat }

// The stalk swings in two planes at once. A guest is carried whole when it nods, but rolls a little
// when it sways. So the planes agree on a bare stalk, and beat against each other on a loaded one.
pub table Plane | quarters_carried: Int | loudness: F64 {
  nod           | 4                     | 0.6
  sway          | 3                     | 0.4
}

pub data Partial {
  pitch: F64,  // As a multiple of the bare stalk's lowest frequency.
  level: F64,  // At the moment of release. Its sign is its phase.
  decay: F64,  // The level is multiplied by e^-decay each second.
  is_overtone: Bool = false,
}

// The modes that are sounded in each plane. The rest are too faint to hear.
pub const mode_count = 32

// Weights are in quarter grams. The lure stretches the overtones a little, which makes them glassy.
const joint_weight = 4
const lure_weight = 12

// She pulls the stalk aside at this seat, and lets go.
const plucked_seat = 76

// Returns the stalk's partials, the lowest first. The *note* is the lowest mode of each plane, and
// the rest are its overtones.
pub fn partials(loads: [Load]) -> List<Partial> {
  // There's a partial at the pitch of each mode, and at no other.
  claim is_permutation(result.map(partial => partial.pitch), sounded_pitches(loads))
  claim is_rising(result.map(partial => partial.pitch))

  // The lowest is the nod's half of the note, and nothing starts out louder.
  claim result[0].pitch == pitch_of(:nod, loads, 0)
    and result[0].level > 0.0
    and result[0].decay > 0.0
  claim every partial in result { partial.level.abs() <= result[0].level }

  // The lowest is clearly the strongest, so that the ear doesn't move up to another.
  claim every partial in result {
    partial.pitch == result[0].pitch or is_weaker(partial, result[0])
  }

  // All but the note are under it, alone and together.
  claim every partial in result { is_the_note(partial, loads) or is_under(partial, result[0]) }
  claim if note_then_overtones(loads) returns unsorted {
    is_permutation(result, unsorted) and are_under(unsorted[2..], result[0])
  }

  unsorted = note_then_overtones(loads)
  proof the_nod_is_lowest(loads)
  prove every partial in unsorted { unsorted[0].pitch <= partial.pitch }
  prove every partial in unsorted { partial.level.abs() <= unsorted[0].level }
  by_pitch(unsorted)
}

fn by_pitch(partials: [Partial]) -> List<Partial> {
  proved require partials.size > 0, every partial in partials { partials[0].pitch <= partial.pitch }

  claim is_permutation(result, partials)
  claim is_permutation(result.map(partial => partial.pitch), partials.map(partial => partial.pitch))
  claim is_rising(result.map(partial => partial.pitch))

  // The sort is stable, so the sway doesn't come first where it ties with the nod.
  claim identical(result[0], partials[0])

  partials.sorted_by(partial => partial.pitch)
}

fn note_then_overtones(loads: [Load]) -> List<Partial> {
  claim identical(result.map(partial => partial.pitch), sounded_pitches(loads))
  claim is_audible(result[0]) and is_tame(result[0]) and 0.0 < result[1].level <= result[0].level
  claim are_under(result[2..], result[0])
  claim every partial in result[1..] { is_weaker(partial, result[0]) }

  nod = voice_of(:nod, loads)
  sway = voice_of(:sway, loads)
  [nod[0], kept_weaker(nod[0], sway[0])] + kept_under(nod[0], nod[1..] + sway[1..])
}

// The note's higher half is at most this share of its lower. On the bare stalk it's 2/3.
const loudest_higher_half = 0.8

// A heap by the root can resonate with the note's higher half, and a soft guest there soaks up the
// lower one faster. Both keep their ring, so if the higher rings longer, it starts out quieter.
fn kept_weaker(lowest: Partial, higher: Partial) -> Partial {
  proved require is_audible(lowest), is_tame(lowest), is_audible(higher), is_tame(higher)

  claim identical(result.pitch, higher.pitch)
  claim 0.0 < result.level <= lowest.level and is_weaker(result, lowest)

  limit = loudest_higher_half * lowest.level * min(1.0, higher.decay / lowest.decay)
  Partial { ..higher, level: min(higher.level, limit) }
}

// The physics keeps a mode far inside these ranges, but that isn't proved, so they're checked.
type Voice = List<Partial>
  where it.size == mode_count and is_audible(it[0]) and it.all(partial => is_tame(partial))

fn is_audible(lowest: Partial) -> Bool { 0.1 <= lowest.level <= 100.0 }

fn is_tame(partial: Partial) -> Bool {
  1e-9 <= partial.pitch <= 1e9 and partial.level.abs() <= 1e5 and 0.1 <= partial.decay <= 1e9
}

fn voice_of(plane: Plane, loads: [Load]) -> Voice {
  claim every mode, partial in result { identical(partial.pitch, pitch_of(plane, loads, mode)) }

  partials_in(plane, loads, mode_count).map(mode => {
    level = mode.level * skull_gain(mode.pitch) * plane.loudness
    decay = if mode.is_overtone { mode.decay } else { min(mode.decay, fastest_decay(mode.pitch)) }
    Partial { ..mode, level, decay }
  })
}

// A heap of jelly would soak up a deep note before it had swung, and leave it a pitch that rose as
// hard guests freed it. So the note lasts for a few swings of A2, or as long as a thud can.
fn fastest_decay(pitch: F64) -> F64 { max(140.0 * pitch, 8.0) }

// Partials within this ratio add up to one tone. The note's own pair can be nearly this far apart.
const tone_width = 1.16

// An overtone starts at no more than this share of the lowest partial, and decays at least this
// many times as fast, so that it soon stays under the dips of the note's beat too. The bare stalk
// is inside both limits, at 0.68 and 1.4.
const loudest_overtone = 0.75
const least_overtone_decay = 4.0 / 3.0

// The ear takes the strongest tone for the pitch. Left alone, an overtone can shout down the note,
// or outlast it because it leaves a soft guest's seat still, and then weight would lift the tune.
fn kept_under(lowest: Partial, overtones: [Partial]) -> List<Partial> {
  proved require is_audible(lowest), is_tame(lowest), overtones.size <= 2 * mode_count
  proved require every overtone in overtones { is_tame(overtone) }

  claim result.size == overtones.size
  claim every at, kept in result { identical(kept.pitch, overtones[at].pitch) }
  claim are_under(result, lowest)
  claim every kept in result { is_weaker(kept, lowest) }

  limit = loudest_overtone * lowest.level
  kept = overtones.map(overtone => {
    together = level_around(overtone, overtones)
    Partial {
      ..overtone,
      level: overtone.level * if together > limit { limit / together } else { 1.0 },
      decay: max(overtone.decay, least_overtone_decay * lowest.decay),
    }
  })

  prove every base in kept { level_from(base.pitch, kept) <= limit + 1e-9 } by {
    band_stays_under(overtones, kept, base.pitch, limit)
  }

  prove every at in 0..kept.size { kept[at].level.abs() <= limit + 1e-9 } by {
    one_stays_under(overtones, at, limit)
  }

  prove every one in kept { is_weaker(one, lowest) } by { under_is_weaker(one, lowest) }
  kept
}

fn level_around(overtone: Partial, overtones: [Partial]) -> F64 {
  claim identical(result, level_near(overtone, overtones))

  overtones.sum(other => if is_one_tone(overtone, other) { other.level.abs() } else { 0.0 })
}

fn is_one_tone(a: Partial, b: Partial) -> Bool {
  max(a.pitch, b.pitch) <= tone_width * min(a.pitch, b.pitch)
}

// Her skull is the sounding board. It favors the middle of the range, as a small one does.
fn skull_gain(pitch: F64) -> F64 { pitch.hypot(1.0).sqrt() / (1.0 + (pitch / 24.0).powi(2)) }

// Each level is the mode's pull on her skull, as a share of the pull that she gave the stalk.
fn partials_in(plane: Plane, loads: [Load], count: Size) -> List<Partial> {
  claim result.size == count
  claim every mode, partial in result { identical(partial.pitch, pitch_of(plane, loads, mode)) }

  bare_rate = resonance.rate_of(weights_in(plane, []), 0)
  weights = weights_in(plane, loads)
  jelly = jelly_in(plane, loads)
  List.filled_by(count, mode => {
    rate = resonance.rate_of(weights, mode)
    pitch = (F64(rate) / F64(bare_rate)).sqrt()
    swings = unit_swings(weights, rate)
    level = swings[index_of(plucked_seat)] * swings[index_of(1)] * F64(resonance.one) / F64(rate)
    Partial { pitch, level, decay: decay_of(weights, jelly, swings, pitch), is_overtone: mode > 0 }
  })
}

// Lists of joints run from the tip to the root.
fn index_of(seat: Seat) -> Size { joint_count - seat }

fn weights_in(plane: Plane, loads: [Load]) -> List<Weight> {
  claim result == chain_of(plane, loads)

  var weights = List<Weight>.filled_by(joint_count, at => own_weight(at))
  for done, load in loads {
    invariant every at in 0..joint_count { weights[at] == weight_at(plane, loads[..done], at) }

    weights[index_of(load.seat)] += load.grams * plane.quarters_carried
  }

  weights
}

// These are whole numbers, so that the order of the loads can't change the rounding.
fn jelly_in(plane: Plane, loads: [Load]) -> List<Int> {
  claim result == range_list(0, joint_count).map(at => jelly_on(plane, loads, joint_count - at))

  var jelly = List.filled(joint_count, 0)
  for done, load in loads {
    invariant every at in 0..joint_count {
      jelly[at] == jelly_on(plane, loads[..done], joint_count - at)
    }

    jelly[index_of(load.seat)] += load.grams * plane.quarters_carried * load.softness
      * load.softness
  }

  jelly
}

fn own_weight(at: Int) -> Weight {
  if at == 0 { joint_weight + lure_weight } else { joint_weight }
}

// Scales a mode's shape so that weight times swing squared is each joint's share of its energy.
fn unit_swings(weights: [Weight], rate: Rate) -> List<F64> {
  swings = resonance.swings_of(weights, rate)
  var energy = 0.0
  for at, swing in swings { energy += F64(weights[at]) * swing * swing }
  swings.map(swing => swing / energy.sqrt())
}

// Each thing on the stalk soaks up a mode in proportion to its share of the mode's motion. So a
// soft guest can't hush a mode that leaves its seat still, and a hard one is a flywheel that
// prolongs it.
fn decay_of(weights: [Weight], jelly: [Int], swings: [F64], pitch: F64) -> F64 {
  stalk_loss = 1.2 + 0.3 * pitch
  shell_loss = 0.2
  jelly_loss = 90.0 + 30.0 * pitch * pitch

  var decay = 0.0
  for at, swing in swings {
    loss = F64(own_weight(at)) * stalk_loss
      + F64(weights[at] - own_weight(at)) * shell_loss
      + F64(jelly[at]) / 1e4 * jelly_loss
    decay += loss * swing * swing
  }

  decay
}
