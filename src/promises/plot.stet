// What a list of cues means, for the claims about a plot.
part of plot

pub spec fn arrivals_of(who: Size, cues: [Cue]) -> Int {
  cues.count(cue => cue.event is :arrival(one, _) and one == who)
}

pub spec fn exits_of(who: Size, cues: [Cue]) -> Int {
  cues.count(cue => cue.event is :departure(one) and one == who)
}

// The departures of those who are aboard, among the first `count` to have come.
pub spec fn departures(places: [Load?], count: Size) -> [Cue] {
  if count == 0 or count > places.size { return [] }
  departures(places, count - 1)
    + if places[count - 1] is none { [] } else { [Cue { event: :departure(count - 1) }] }
}

pub spec fn places_of(cues: [Cue]) -> [Load?] {
  last = cues.last() else return []
  changed_by(last.event, places_of(cues[..cues.size - 1]))
}

pub spec fn changed_by(event: Event, places: [Load?]) -> [Load?] {
  match event {
    :opening => places
    :arrival(_, load) => places + [some(load)]
    :departure(who) => with_place(places, who, none)
    :move(who, route) => with_seat(places, who, route.to)
  }
}

pub spec fn with_place(places: [Load?], who: Int, place: Load?) -> [Load?] {
  if 0 <= who < places.size { places[..who] + [place] + places[who + 1..] } else { places }
}

pub spec fn with_seat(places: [Load?], who: Size, seat: Seat) -> [Load?] {
  if who >= places.size { return places }
  load = places[who] else return places
  with_place(places, who, Load { grams: load.grams, softness: load.softness, seat })
}

// Only the next guest can come, and only one who is aboard can leave, or move from where it sits.
pub spec fn can_happen(event: Event, places: [Load?], guests: [Guest]) -> Bool {
  match event {
    :opening => false
    :arrival(who, load) => who == places.size and who < guests.size and load == guests[who].load
    :departure(who) => who < places.size and places[who] is not none
    :move(who, route) => who < places.size and places[who]?.seat == route.from
  }
}
