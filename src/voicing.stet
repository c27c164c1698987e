// The whole way from the stalk's modes to what's heard. The *note* is the lowest mode of each
// plane, so it has a lower and a higher *half*, and the other modes are its *overtones*.
//
// Each mode is heard as one pure tone, a *partial*. Once her skull has given each its level, five
// steps shape them, in this order:
// 1. The note is given time to swing.
// 2. Its higher half is limited, to be weaker than its lower.
// 3. Its overtones are limited, to be weaker and briefer than that too.
// 4. The twang is put in focus.
// 5. It's kept to the range of frequencies that can be played.
//
// `partials` takes the first three, and the guest list and a seed's choice of seats go by that.
// `sines` takes the last two, which only the recording sees.
part promises/voicing, proof_steps/voicing, proof_steps/voicing_overtones

import math { tau }
import ./stalk { Load, Partial, Plane, has_lost_no_weight, has_note_first, modes_in, pitch_of }

// The modes that are sounded in each plane. The rest are too faint to hear.
pub const mode_count = 32

// The pitch that's heard is promised from A2 up, so steps 1 and 4 are sized for that note.
const a2_hertz = 110.0

// Returns the partials of a stalk with these loads, the lowest first.
pub fn partials(loads: [Load]) -> List<Partial> {
  // There's a partial at the pitch of each mode, and at no other.
  claim is_permutation(result.map(partial => partial.pitch), sounded_pitches(loads))
  claim is_rising(result.map(partial => partial.pitch))

  // The lowest is the nod's half of the note, and nothing starts out louder.
  claim result[0].pitch == pitch_of(:nod, loads, 0)
    and result[0].level > 0.0
    and result[0].decay > 0.0
  claim every partial in result { partial.level.abs() <= result[0].level }

  // The lowest is clearly the strongest, so that the ear doesn't move up to another.
  claim every partial in result {
    partial.pitch == result[0].pitch or is_weaker(partial, result[0])
  }

  // All but the note are under it, alone and together.
  claim every partial in result { is_the_note(partial, loads) or is_under(partial, result[0]) }
  claim if note_then_overtones(loads) returns unsorted {
    is_permutation(result, unsorted) and are_under(unsorted[2..], result[0])
  }

  unsorted = note_then_overtones(loads)
  proof the_first_is_lowest_and_loudest(loads, unsorted)
  by_pitch(unsorted)
}

// A partial as it's played. Its speed is in radians a second.
pub data Sine { speed: F64, level: F64, decay: F64 }

// Steps 4 and 5. Returns what's played of the partials, if the bare stalk would ring at `hertz`.
pub fn sines(partials: [Partial], hertz: F64) -> List<Sine> {
  focused(partials).filter_map(partial => sine_in_range(partial, hertz))
}

// Steps 1 to 3.
fn note_then_overtones(loads: [Load]) -> List<Partial> {
  claim identical(result.map(partial => partial.pitch), sounded_pitches(loads))
  claim is_audible(result[0]) and is_tame(result[0]) and 0.0 < result[1].level <= result[0].level
  claim are_under(result[2..], result[0])
  claim every partial in result[1..] { is_weaker(partial, result[0]) }

  nod = voice_of(:nod, loads)
  sway = voice_of(:sway, loads)
  lower = prolonged_half(half_in(nod))
  higher = limited_higher_half(lower, prolonged_half(half_in(sway)))
  [lower, higher] + limited_overtones(lower, overtones_in(nod) + overtones_in(sway))
}

fn by_pitch(partials: [Partial]) -> List<Partial> {
  proved require partials.size > 0, every partial in partials { partials[0].pitch <= partial.pitch }

  claim is_permutation(result, partials)
  claim is_permutation(result.map(partial => partial.pitch), partials.map(partial => partial.pitch))
  claim is_rising(result.map(partial => partial.pitch))

  // The sort is stable, so the sway doesn't come first where it ties with the nod.
  claim identical(result[0], partials[0])

  partials.sorted_by(partial => partial.pitch)
}

// One plane's modes, as they come from her skull.
fn voice_of(plane: Plane, loads: [Load]) -> Voice {
  claim every mode, partial in result { identical(partial.pitch, pitch_of(plane, loads, mode)) }
  claim has_note_first(result)

  modes_in(plane, loads, mode_count).map(mode => {
    Partial { ..mode, level: mode.level * skull_gain(mode.pitch) * plane.loudness }
  })
}

// Her skull is the sounding board. It favors the middle of the range, as a small one does.
fn skull_gain(pitch: F64) -> F64 { pitch.hypot(1.0).sqrt() / (1.0 + (pitch / 24.0).powi(2)) }

// The physics keeps a mode far inside these ranges, but that isn't proved, so they're checked.
type Voice = List<Partial>
  where it.size == mode_count and is_audible(it[0]) and it.all(partial => is_tame(partial))

fn is_audible(lowest: Partial) -> Bool { 0.1 <= lowest.level <= 100.0 }

fn is_tame(partial: Partial) -> Bool {
  1e-9 <= partial.pitch <= 1e9 and partial.level.abs() <= 1e5 and 0.1 <= partial.decay <= 1e9
}

fn half_in(voice: Voice) -> Partial {
  claim if has_note_first(voice) { identical(result, voice[0]) }

  voice.first_where(mode => not mode.is_overtone) else panic("each plane has half of the note")
}

fn overtones_in(voice: Voice) -> List<Partial> {
  claim if has_note_first(voice) { identical(result, voice[1..]) }

  voice.filter(mode => mode.is_overtone)
}

// ---- Step 1: time to swing ----

// At this decay, a note takes nearly three swings to fall by 30 dB.
const most_decay_per_swing = 14.0 / 11.0

// At this one it takes 0.43 s, which is about as long as a thud can last.
const slowest_thud_decay = 8.0

// A heap of jelly would soak up a deep note before it had swung, and leave it a pitch that rose as
// hard guests freed it. So the note lasts for a few swings, or as long as a thud can.
fn prolonged_half(half: Partial) -> Partial {
  fastest = max(most_decay_per_swing * a2_hertz * half.pitch, slowest_thud_decay)
  Partial { ..half, decay: min(half.decay, fastest) }
}

// ---- Step 2: the note's higher half ----

// The note's higher half is at most this share of its lower. On the bare stalk it's 2/3.
const loudest_higher_half = 0.8

// A heap by the root can resonate with the note's higher half, and a soft guest there soaks up the
// lower one faster. Both keep their ring, so if the higher rings longer, it starts out quieter.
fn limited_higher_half(lowest: Partial, higher: Partial) -> Partial {
  proved require is_audible(lowest), is_tame(lowest), is_audible(higher), is_tame(higher)

  claim identical(result.pitch, higher.pitch)
  claim 0.0 < result.level <= lowest.level and is_weaker(result, lowest)

  limit = loudest_higher_half * lowest.level * min(1.0, higher.decay / lowest.decay)
  Partial { ..higher, level: min(higher.level, limit) }
}

// ---- Step 3: the overtones ----

// Partials within this ratio add up to one tone. The note's own pair can be nearly this far apart.
const tone_width = 1.16

// An overtone starts at no more than this share of the lowest partial, and decays at least this
// many times as fast, so that it soon stays under the dips of the note's beat too. The bare stalk
// is inside both limits, at 0.68 and 1.4.
const loudest_overtone = 0.75
const least_overtone_decay = 4.0 / 3.0

// The ear takes the strongest tone for the pitch. Left alone, an overtone can shout down the note,
// or outlast it because it leaves a soft guest's seat still, and then weight would lift the tune.
fn limited_overtones(lowest: Partial, overtones: [Partial]) -> List<Partial> {
  proved require is_audible(lowest), is_tame(lowest), overtones.size <= 2 * mode_count
  proved require every overtone in overtones { overtone.is_overtone and is_tame(overtone) }

  claim result.size == overtones.size
  claim every at, kept in result { identical(kept.pitch, overtones[at].pitch) }
  claim are_under(result, lowest)
  claim every kept in result { is_weaker(kept, lowest) }

  limit = loudest_overtone * lowest.level
  kept = overtones.map(overtone => {
    together = level_around(overtone, overtones)
    Partial {
      ..overtone,
      level: overtone.level * if together > limit { limit / together } else { 1.0 },
      decay: max(overtone.decay, least_overtone_decay * lowest.decay),
    }
  })

  proof limits_are_met(lowest, overtones, kept)
  kept
}

fn level_around(overtone: Partial, overtones: [Partial]) -> F64 {
  claim identical(result, level_near(overtone, overtones))

  overtones.sum(other => if is_one_tone(overtone, other) { other.level.abs() } else { 0.0 })
}

fn is_one_tone(a: Partial, b: Partial) -> Bool {
  max(a.pitch, b.pitch) <= tone_width * min(a.pitch, b.pitch)
}

// ---- Step 4: focus ----

// A brief sound has no exact pitch, so each partial is blurred over the frequencies around it. The
// blurs add up, and their peak can be far from the lowest partial, even though that's the
// strongest. An arrival could then lift the tune while every partial fell. So whatever would blur
// into the lowest, which comes first, is turned down. That comes on gradually, since a sudden
// change would move the peak too.
pub fn focused(partials: [Partial]) -> List<Partial> {
  // No pitch changes, so whatever raises none of the stalk's partials raises none of these.
  claim result.size == partials.size
  claim every at, partial in result { identical(partial.pitch, partials[at].pitch) }

  // The lowest can only gain on the others.
  claim if partials.size > 0 and rings(partials[0]) {
    not exceeds(partials[0], result[0])
      and every at in 1..result.size { not exceeds(result[at], partials[at]) }
  }

  lowest = partials.first() else return []
  others = partials[1..]
  higher = others.first_where(partial => not partial.is_overtone)
  [if higher is some(half) { focused_lower_half(lowest, half) } else { lowest }]
    + others.map(partial => if partial.is_overtone {
      focused_overtone(lowest, partial)
    } else {
      focused_higher_half(lowest, partial)
    })
}

// The lower half takes over what the higher gives up, with its longer ring. So the note starts as
// loud as it did, and rings about as long as the guest list says.
fn focused_lower_half(lowest: Partial, higher: Partial) -> Partial {
  claim identical(result.pitch, lowest.pitch)
  claim if rings(lowest) { not exceeds(lowest, result) }

  given = higher.level.abs() * (1.0 - beating_share(lowest))
  level = lowest.level + given

  // Over the whole twang, a level adds up to its start divided by its decay.
  stretch = (lowest.level + given * lowest.decay / higher.decay) / level
  Partial {
    ..lowest,
    level,
    decay: if stretch > 1.0 { lowest.decay / stretch } else { lowest.decay },
  }
}

fn focused_higher_half(lowest: Partial, higher: Partial) -> Partial {
  claim identical(result.pitch, higher.pitch)
  claim if rings(lowest) { not exceeds(result, higher) }

  Partial { ..higher, level: higher.level * beating_share(lowest) }
}

// The note's halves beat in full if it rings about as long as a gong, and is no deeper than this.
const fastest_beating_decay = 3.0
const lowest_beating_pitch = 0.2

// How much of the note's higher half is left to beat against the lower. A thud is over too soon to
// beat, and a very deep note beats too slowly.
fn beating_share(lowest: Partial) -> F64 {
  claim if rings(lowest) { 0.0 <= result <= 1.0 }

  ring = min(1.0, fastest_beating_decay / lowest.decay)
  height = min(1.0, lowest.pitch / lowest_beating_pitch)
  ring * ring * height * height
}

fn focused_overtone(lowest: Partial, overtone: Partial) -> Partial {
  claim identical(result.pitch, overtone.pitch)
  claim if rings(lowest) { not exceeds(result, overtone) }

  limit = loudest_beside(lowest, overtone.pitch)
  Partial { ..overtone, level: overtone.level.clamp(-limit, limit) }
}

// The pitch is promised for a note of a third of a second. Stopping a note that soon blurs it about
// as much as this decay would.
const brief_note_decay = 15.0

// An overtone may pull the peak by this share of its frequency, which is 5 cents.
const most_pull = 0.003

// An overtone pulls harder on the peak the closer it is, and the more blurred the note.
fn loudest_beside(lowest: Partial, pitch: F64) -> F64 {
  blur = (lowest.decay + brief_note_decay) / (tau * a2_hertz)
  distance = (pitch * pitch - lowest.pitch * lowest.pitch).abs()
  most_pull * lowest.level * distance / (2.0 * blur * blur)
}

// ---- Step 5: the playable range ----

// Partials above this are left out, since near half the sample rate they'd fold back as other
// tones.
const highest_hertz = 18_000.0

// Nothing swings more slowly than this, which is once in a third of a second. With less than a
// swing, the strongest tone would flicker between 0 Hz and the note.
const lowest_hertz = 3.0

// Returns none for a partial that's too high to play, and raises one that's too low.
fn sine_in_range(partial: Partial, hertz: F64) -> Sine? {
  speed = max(tau * hertz * partial.pitch, tau * lowest_hertz)
  sine = Sine { speed, level: partial.level, decay: partial.decay }
  if partial.pitch * hertz < highest_hertz { sine } else { none }
}
