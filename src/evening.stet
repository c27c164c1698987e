// What she plays, and the comic timing. She plays the tune alone, and again after each arrival or
// move. After a departure she tries one hopeful note, unless the stalk is bare and she can play the
// whole tune as it was, at the pace that she started with.
part evening_proof

import ./guest { Guest }
import ./plot { Cue, Event, Places, Plot, aboard }
import ./stalk { Load }
import ./tune { Note, Tune }
import ./twang { sample_rate }

// After the event, she's silent for `pause` samples, and then plays with the guests in `places`.
pub data Scene { event: Event, pause: Size, places: Places, notes: List<Note> }
  where if event is :move(who, _) { who < places.size } else { true }

const tenth = sample_rate / 10

// Scenes are made one at a time, since each has its own copy of the places and the tune.
pub type Evening { pub readonly plot: Plot, pub readonly call: Tune }
  claim aboard(@plot.places).is_empty()

pub fn Evening.new(take story: Plot, take call: Tune) -> Evening {
  // Those still aboard leave, earliest first.
  claim result.call == call and result.plot.guests == (old story).guests
  claim result.plot.cues
    == (old story).cues + plot.departures((old story).places, (old story).places.size)

  story.finish()
  Evening { plot: story, call }
}

pub fn Evening.scene_count(self) -> Int { @plot.cues.size }

pub fn Evening.scene(self, at: Size) -> Scene {
  require at < @scene_count()

  claim never panics
  claim result.event == @plot.cues[at].event
  claim result.places == plot.places_of(@plot.cues[..at + 1])

  // It opens and closes on a bare stalk, and on a bare stalk she always plays the opening.
  claim if at == 0 or at == @scene_count() - 1 { result.loads().is_empty() }
  claim if result.loads().is_empty() {
    result.notes == @call.notes() and result.event is not :move(_, _)
  }

  claim if at == 0 { result.event is :opening and result.pause == sample_rate / 5 }

  // Each arrival and move gets the whole tune, at the script's tempo if it has set one.
  claim if result.event is :arrival(_, _) | :move(_, _) {
    result.notes == @call.notes_at(@plot.cues[at].tempo else @call.tempo)
  }

  // Each guest gets a pause of 0.55 to 1.6 s, unless the script chose another.
  claim if @plot.cues[at].pause is some(chosen) { result.pause == chosen }
  claim if result.event is :arrival(_, _) and @plot.cues[at].pause is none {
    55 * sample_rate <= 100 * result.pause <= 160 * sample_rate
  }

  // A move gets 0.5 s.
  claim if result.event is :move(_, _) {
    result.pause == (@plot.cues[at].pause else sample_rate / 2)
  }

  // If one leaves and others remain, she tries only the tune's first note.
  claim if result.event is :departure(_) and not result.loads().is_empty() {
    result.notes.size == 1
      and result.notes[0].key == @call.score[0].key
      and result.notes[0].ring > 0
  }

  Cue { event, pause, tempo } = @plot.cues[at]
  places = @plot.places_at(at)
  is_bare = aboard(places).is_empty()
  hopeful = Note { key: @call.score[0].key, ring: 6 * tenth, silence: 0 }
  notes: List<Note> = match event {
    :arrival(_, _) | :move(_, _) => @call.notes_at(tempo else @call.tempo)
    :departure(_) if not is_bare => [hopeful]
    // The opening has to return exactly, so a script's tempo doesn't reach a bare stalk.
    :opening | :departure(_) => @call.notes()
  }

  Scene { event, pause: pause else usual_pause(event, is_bare), places, notes }
}

fn usual_pause(event: Event, is_bare: Bool) -> Size {
  match event {
    :opening => 2 * tenth
    // The heavier the guest, the longer she stares.
    :arrival(_, load) => 5 * tenth + load.grams.isqrt() * tenth / 2
    // When the last has gone she waits, to be sure.
    :departure(_) => if is_bare { 15 * tenth } else { 3 * tenth }
    :move(_, _) => 5 * tenth
  }
}

// The stalk as it ends up.
pub fn Scene.loads(self) -> List<Load> { aboard(@places) }

// The stalk during one note. Only a guest who creeps is anywhere but where it ends up.
pub fn Scene.loads_during(self, note: Size) -> List<Load> {
  require note < @notes.size

  claim never panics
  claim if @event is :move(who, route) and route.is_creep {
    result == aboard(plot.with_seat(@places, who, route.seat_after(note + 1, @notes.size)))
  } else {
    result == @loads()
  }

  var places = @places
  if @event is :move(who, route) and route.is_creep {
    plot.reseat(edit places, who, route.seat_after(note + 1, @notes.size))
  }

  aboard(places)
}

// In samples, with the pause.
pub fn Scene.length(self) -> Int { @pause + @notes.sum(note => note.ring + note.silence) }

// The stalk changes by just the guest whom the event names, so nobody comes or goes unannounced.
pub proof fn only_the_named_guest_moves(dinner: Evening, at: Size) {
  require 1 <= at < dinner.scene_count()

  claim if dinner.scene(at - 1) returns before and dinner.scene(at) returns now {
    match now.event {
      :opening => false
      :arrival(who, _) => who == before.places.size
        and now.places == before.places + [some(dinner.plot.guests[who].load)]
        and now.loads() == before.loads() + [dinner.plot.guests[who].load]
      :departure(who) => before.places[who] is not none
        and now.places == before.places[..who] + [none] + before.places[who + 1..]
      :move(who, route) => before.places[who]?.seat == route.from
        and now.places == plot.with_seat(before.places, who, route.to)
    }
  }
}

pub proof fn each_guest_comes_and_leaves_once(dinner: Evening, who: Size) {
  require who < dinner.plot.guests.size

  claim plot.arrivals_of(who, dinner.plot.cues) == 1 and plot.exits_of(who, dinner.plot.cues) == 1
}

// Whatever has gone before, an arrival raises none of the partials that are sounded.
pub proof fn no_arrival_raises_the_pitch(dinner: Evening, at: Size) {
  require 1 <= at < dinner.scene_count(), dinner.scene(at).event is :arrival(_, _)

  claim if stalk.partials(dinner.scene(at - 1).loads()) returns light
      and stalk.partials(dinner.scene(at).loads()) returns heavy {
    heavy.size == light.size
      and every rank in 0..light.size { heavy[rank].pitch <= light[rank].pitch }
  }

  only_the_named_guest_moves(dinner, at)
  if dinner.scene(at).event is :arrival(_, load) {
    stalk.an_arrival_raises_no_partial(dinner.scene(at - 1).loads(), dinner.scene(at).loads(), load)
  }
}

// Without a script, each guest joins those who came before. Then they leave in the order that they
// came, and it ends when all have gone.
pub proof fn all_come_and_then_all_leave(guests: List<Guest>, call: Tune, at: Size) {
  require at <= 2 * guests.size

  claim if Plot.of(guests) returns arrivals and Evening(arrivals, call) returns dinner {
    dinner.scene_count() == 1 + 2 * guests.size
      and is_usual(dinner.scene(at), guests, at)
      and dinner.plot.cues[at].pause is none
  }

  if Plot.of(guests) returns arrivals and Evening(arrivals, call) returns dinner {
    everyone_departs(arrivals.places, guests.size)
    usual_scene(dinner, guests, at)
  }
}

spec fn is_usual(scene: Scene, guests: [Guest], at: Int) -> Bool {
  match scene.event {
    :opening => at == 0
    :arrival(who, _) => at == 1 + who
      and who < guests.size
      and scene.loads() == guests[..who + 1].map(guest => guest.load)
    :departure(who) => at == 1 + guests.size + who
      and who < guests.size
      and scene.loads() == guests[who + 1..].map(guest => guest.load)
    :move(_, _) => false
  }
}

pub proof fn a_heavier_guest_gets_no_shorter_pause(dinner: Evening, light: Size, heavy: Size) {
  require light < dinner.scene_count(), heavy < dinner.scene_count()
  require dinner.plot.cues[light].pause is none, dinner.plot.cues[heavy].pause is none

  claim if dinner.scene(light).event is :arrival(_, small)
      and dinner.scene(heavy).event is :arrival(_, large)
      and small.grams <= large.grams {
    dinner.scene(light).pause <= dinner.scene(heavy).pause
  }
}

// A cue holds no more of a guest than its load.
pub proof fn only_the_loads_set_a_scene(one: Evening, other: Evening, at: Size) {
  require one.call == other.call, one.plot.cues == other.plot.cues, at < one.scene_count()

  claim one.scene(at) == other.scene(at)
}

// If two evenings differ only in their tempos, they have the same pauses, and play the same keys
// with the same guests in the same seats, note for note.
pub proof fn a_tempo_changes_only_lengths(one: Evening, other: Evening, at: Size) {
  require one.call.score == other.call.score, differ_only_in_tempo(one.plot.cues, other.plot.cues)
  require at < one.scene_count()

  claim if one.scene(at) returns this and other.scene(at) returns that {
    this.event == that.event
      and this.pause == that.pause
      and this.places == that.places
      and this.notes.size == that.notes.size
      and every note in 0..this.notes.size {
        this.notes[note].key == that.notes[note].key
          and this.loads_during(note) == that.loads_during(note)
      }
  }

  // The note that she tries keeps its length too.
  claim if one.scene(at).event is :departure(_) and not one.scene(at).loads().is_empty() {
    one.scene(at).notes == other.scene(at).notes
  }

  places_ignore_tempos(one.plot.cues, other.plot.cues, at + 1)
}

spec fn differ_only_in_tempo(one: [Cue], other: [Cue]) -> Bool {
  one.size == other.size and every at, cue in one {
    cue.event == other[at].event and cue.pause == other[at].pause
  }
}

proof fn places_ignore_tempos(one: [Cue], other: [Cue], count: Size) {
  require differ_only_in_tempo(one, other), count <= one.size

  claim plot.places_of(one[..count]) == plot.places_of(other[..count])

  if count > 0 { places_ignore_tempos(one, other, count - 1) }
}
