// The steps that follow an evening with no script from its first scene to its last, and one that
// compares two evenings.
part of evening

spec fn are_usual(cues: [Cue], guests: [Guest]) -> Bool {
  cues.size == 1 + 2 * guests.size
    and cues[0] == Cue { event: :opening }
    and (every who, guest in guests { cues[1 + who] == Cue { event: :arrival(who, guest.load) } })
    and every who in 0..guests.size {
      cues[1 + guests.size + who] == Cue { event: :departure(who) }
    }
}

// The first `came` guests have come, and the first `left` of them have gone again.
spec fn have_come(places: [Load?], guests: [Guest], came: Int, left: Int) -> Bool {
  0 <= left <= came <= guests.size and places.size == came and every who in 0..came {
    places[who] == if who < left { none } else { some(guests[who].load) }
  }
}

proof fn everyone_departs(places: [Load?], count: Size) {
  require count <= places.size, every place in places { place is not none }

  claim plot.departures(places, count).size == count
  claim every who in 0..count {
    plot.departures(places, count)[who] == Cue { event: :departure(who) }
  }

  if count > 0 { everyone_departs(places, count - 1) }
}

proof fn usual_places(cues: [Cue], guests: [Guest], at: Size) {
  require are_usual(cues, guests), at < cues.size

  claim have_come(
    plot.places_of(cues[..at + 1]),
    guests,
    min(at, guests.size),
    max(at - guests.size, 0),
  )

  if at > 0 { usual_places(cues, guests, at - 1) }
}

proof fn usual_loads(places: [Load?], guests: [Guest], came: Size, left: Size) {
  require have_come(places, guests, came, left)

  claim aboard(places) == guests[left..came].map(guest => guest.load)

  if came > 0 {
    usual_loads(places[..came - 1], guests, came - 1, min(left, came - 1))
  }
}

proof fn usual_scene(dinner: Evening, guests: [Guest], at: Size) {
  require are_usual(dinner.plot.cues, guests), at < dinner.scene_count()

  claim is_usual(dinner.scene(at), guests, at) and dinner.plot.cues[at].pause is none

  usual_places(dinner.plot.cues, guests, at)
  usual_loads(dinner.scene(at).places, guests, min(at, guests.size), max(at - guests.size, 0))
}

proof fn places_ignore_tempos(one: [Cue], other: [Cue], count: Size) {
  require differ_only_in_tempo(one, other), count <= one.size

  claim plot.places_of(one[..count]) == plot.places_of(other[..count])

  if count > 0 { places_ignore_tempos(one, other, count - 1) }
}
