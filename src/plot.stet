// Who comes, goes and moves, and in what order. A plot can only be built from events that can
// happen.
part promises/plot

import ./guest { Guest }
import ./stalk { Load, Seat }
import ./tune { Tempo }

// Each holds a position in the list of guests.
pub type Event = opening | arrival(Size, Load) | departure(Size) | move(Size, Route)

// A creep is a move that's made while she plays.
pub data Route { from: Seat, to: Seat, is_creep: Bool = false }

// Where a guest has got to after some of its steps.
pub fn Route.seat_after(self, step: Size, steps: Size) -> Seat {
  require 1 <= step <= steps

  // It's step/steps of the way there, rounded toward its old seat.
  claim min(@from, @to) <= result <= max(@from, @to)
  claim (result - @from).abs() * steps <= (@to - @from).abs() * step
  claim (@to - @from).abs() * step < ((result - @from).abs() + 1) * steps
  claim if step == steps { result == @to }

  @from + (@to - @from) * step / steps
}

// `pause` is in samples, and replaces the one that she would leave after the event. `tempo`
// replaces the one that she started with, for the tune that an arrival or a move gets.
pub data Cue { event: Event, pause: Size? = none, tempo: Tempo? = none }

// Each guest who has come so far has a place, in the order of entering. It's empty once it has
// left.
pub type Places = List<Load?>

pub type Plot {
  pub readonly guests: List<Guest>,  // One for each arrival.
  pub readonly cues: List<Cue>,
  pub readonly places: Places,  // After the last cue.
}
  claim @cues.size > 0 and @cues[0] == Cue { event: :opening }
  claim @places == places_of(@cues) and @places.size == @guests.size
  claim every at in 1..@cues.size { can_happen(@cues[at].event, places_of(@cues[..at]), @guests) }

  // Each guest has come once, and has left once unless it's still aboard.
  claim every who: Size {
    arrivals_of(who, @cues) == if who < @places.size { 1 } else { 0 }
  }
  claim every who: Size {
    exits_of(who, @cues) == if who < @places.size and @places[who] is none { 1 } else { 0 }
  }

pub fn Plot.new() -> Plot {
  Plot { guests: [], cues: [Cue { event: :opening }], places: [] }
}

// The guests come one after another.
pub fn Plot.of(guests: [Guest]) -> Plot {
  claim result.guests == guests and result.cues.size == 1 + guests.size
  claim result.places == guests.map(guest => some(guest.load))
  claim every who, guest in guests {
    result.cues[1 + who] == Cue { event: :arrival(who, guest.load) }
  }

  var plot = Plot.new()
  for guest in guests { plot.enter(guest) }
  plot
}

pub fn Plot.is_aboard(self, who: Size) -> Bool { who < @places.size and @places[who] is not none }

pub fn Plot.enter(edit self, take guest: Guest, pause: Size? = none, tempo: Tempo? = none) {
  cue = Cue { event: :arrival(@guests.size, guest.load), pause, tempo }
  @guests.push(guest)
  add_cue(edit @cues, edit @places, cue)
}

pub fn Plot.exit(edit self, who: Size, pause: Size? = none) {
  require @is_aboard(who)

  add_cue(edit @cues, edit @places, Cue { event: :departure(who), pause })
}

pub fn Plot.move(
  edit self,
  who: Size,
  to: Seat,
  is_creep: Bool,
  pause: Size? = none,
  tempo: Tempo? = none,
) {
  require @is_aboard(who)

  load = @places[who] else panic("the guest is aboard")
  cue = Cue { event: :move(who, Route { from: load.seat, to, is_creep }), pause, tempo }
  add_cue(edit @cues, edit @places, cue)
}

// It takes fields and not the plot, since a plot's claims don't hold halfway through an arrival.
fn add_cue(edit cues: List<Cue>, edit places: Places, cue: Cue) {
  follow(edit places, cue.event)
  cues.push(cue)
}

// Those still aboard leave, earliest first.
pub fn Plot.finish(edit self) {
  claim aboard(@places).is_empty() and @guests == old @guests
  claim @cues == old @cues + departures(old @places, @guests.size)

  for who in 0..@guests.size {
    invariant every at, place in @places {
      place == if at < who { none } else { (old @places)[at] }
    }

    if @is_aboard(who) { @exit(who) }
  }
}

// Replays the plot, since keeping the places for every cue would take far too much memory.
pub fn Plot.places_at(self, at: Size) -> Places {
  require at < @cues.size

  claim never panics
  claim result == places_of(@cues[..at + 1])

  var places = Places()
  for done, cue in @cues[..at + 1] {
    invariant places == places_of(@cues[..done])

    follow(edit places, cue.event)
  }

  places
}

fn follow(edit places: Places, event: Event) {
  claim places == changed_by(event, old places)

  match event {
    :opening => {}
    :arrival(_, load) => places.push(load)
    :departure(who) => places[who] = none
    :move(who, route) => reseat(edit places, who, route.to)
  }
}

pub fn reseat(edit places: Places, who: Size, seat: Seat) {
  claim places == with_seat(old places, who, seat)

  if edit places[who] is some(load) { load.seat = seat }
}

// What's on the stalk.
pub fn aboard(places: [Load?]) -> List<Load> {
  claim result.size == places.count(place => place is not none)
  claim every load: Load {
    result.count(one => one == load) == places.count(place => place == load)
  }

  places.filter_map(place => place)
}
