// Keeps a twang's strongest tone at its lowest partial.
//
// A brief sound has no exact pitch, so each partial is blurred over the frequencies around it. The
// blurs add up, and their peak can be far from the lowest partial, even though that's the
// strongest. An arrival could then lift the tune while every partial fell. So whatever would blur
// into the lowest is turned down. That comes on gradually, since a sudden change would move the
// peak too.
import math { tau }
import ./stalk { Partial }

// The partials are the stalk's, so they come lowest first.
pub fn focused(partials: [Partial]) -> List<Partial> {
  // No pitch changes, so whatever raises none of the stalk's partials raises none of these.
  claim result.size == partials.size
  claim every at, partial in result { identical(partial.pitch, partials[at].pitch) }

  // The lowest can only gain on the others.
  claim if partials.size > 0 and rings(partials[0]) {
    not exceeds(partials[0], result[0])
      and every at in 1..result.size { not exceeds(result[at], partials[at]) }
  }

  lowest = partials.first() else return []
  others = partials[1..]
  higher = others.first_where(partial => not partial.is_overtone)
  [if higher is some(half) { joined(lowest, half) } else { lowest }]
    + others.map(partial => turned_down(partial, lowest))
}

fn turned_down(partial: Partial, lowest: Partial) -> Partial {
  claim identical(result.pitch, partial.pitch)
  claim if rings(lowest) { not exceeds(result, partial) }

  if not partial.is_overtone {
    return Partial { ..partial, level: partial.level * beating_share(lowest) }
  }

  limit = loudest_beside(lowest, partial.pitch)
  Partial { ..partial, level: partial.level.clamp(-limit, limit) }
}

// The note's halves beat in full if it rings about as long as a gong, and is no deeper than this.
const fastest_beating_decay = 3.0
const lowest_beating_pitch = 0.2

// How much of the note's higher half is left to beat against the lower. A thud is over too soon to
// beat, and a very deep note beats too slowly.
fn beating_share(lowest: Partial) -> F64 {
  claim if rings(lowest) { 0.0 <= result <= 1.0 }

  ring = min(1.0, fastest_beating_decay / lowest.decay)
  height = min(1.0, lowest.pitch / lowest_beating_pitch)
  ring * ring * height * height
}

// The lower half takes over what the higher gives up, with its longer ring. So the note starts as
// loud as it did, and rings about as long as the guest list says.
fn joined(lowest: Partial, higher: Partial) -> Partial {
  claim identical(result.pitch, lowest.pitch)
  claim if rings(lowest) { not exceeds(lowest, result) }

  given = higher.level.abs() * (1.0 - beating_share(lowest))
  level = lowest.level + given

  // Over the whole twang, a level adds up to its start divided by its decay.
  stretch = (lowest.level + given * lowest.decay / higher.decay) / level
  Partial {
    ..lowest,
    level,
    decay: if stretch > 1.0 { lowest.decay / stretch } else { lowest.decay },
  }
}

// The pitch is promised from A2 up, for a note of a third of a second. Stopping a note that soon
// blurs it about as much as this decay would.
const a2_hertz = 110.0
const brief_note_decay = 15.0

// An overtone may pull the peak by this share of its frequency, which is 5 cents.
const most_pull = 0.003

// An overtone pulls harder on the peak the closer it is, and the more blurred the note.
fn loudest_beside(lowest: Partial, pitch: F64) -> F64 {
  blur = (lowest.decay + brief_note_decay) / (tau * a2_hertz)
  distance = (pitch * pitch - lowest.pitch * lowest.pitch).abs()
  most_pull * lowest.level * distance / (2.0 * blur * blur)
}

spec fn rings(partial: Partial) -> Bool {
  partial.pitch > 0.0 and partial.level > 0.0 and partial.decay > 0.0
}

// It starts louder, or dies away more slowly.
spec fn exceeds(one: Partial, other: Partial) -> Bool {
  one.level.abs() > other.level.abs() or one.decay < other.decay
}
