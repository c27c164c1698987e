// What she plays, and the comic timing. She plays the tune alone, and again after each arrival or
// move. After a departure she tries one hopeful note, unless the stalk is bare and she can play the
// whole tune as it was, at the pace that she started with.
part promises/evening, proof_steps/evening

import ./guest { Guest }
import ./plot { Cue, Event, Places, Plot, aboard }
import ./stalk { Load }
import ./tune { Note, Tune }
import ./twang { sample_rate }
import ./voicing

// After the event, she's silent for `pause` samples, and then plays with the guests in `places`.
pub data Scene { event: Event, pause: Size, places: Places, notes: List<Note> }
  where if event is :move(who, _) { who < places.size } else { true }

const tenth = sample_rate / 10

// Scenes are made one at a time, since each has its own copy of the places and the tune.
pub type Evening { pub readonly plot: Plot, pub readonly call: Tune }
  claim aboard(@plot.places).is_empty()

pub fn Evening.new(take story: Plot, take call: Tune) -> Evening {
  // Those still aboard leave, earliest first.
  claim result.call == call and result.plot.guests == (old story).guests
  claim result.plot.cues
    == (old story).cues + plot.departures((old story).places, (old story).places.size)

  story.finish()
  Evening { plot: story, call }
}

pub fn Evening.scene_count(self) -> Int { @plot.cues.size }

pub fn Evening.scene(self, at: Size) -> Scene {
  require at < @scene_count()

  claim never panics
  claim result.event == @plot.cues[at].event
  claim result.places == plot.places_of(@plot.cues[..at + 1])

  // It opens and closes on a bare stalk, and on a bare stalk she always plays the opening.
  claim if at == 0 or at == @scene_count() - 1 { result.loads().is_empty() }
  claim if result.loads().is_empty() {
    result.notes == @call.notes() and result.event is not :move(_, _)
  }

  claim if at == 0 { result.event is :opening and result.pause == sample_rate / 5 }

  // Each arrival and move gets the whole tune, at the script's tempo if it has set one.
  claim if result.event is :arrival(_, _) | :move(_, _) {
    result.notes == @call.notes_at(@plot.cues[at].tempo else @call.tempo)
  }

  // Each guest gets a pause of 0.55 to 1.6 s, unless the script chose another.
  claim if @plot.cues[at].pause is some(chosen) { result.pause == chosen }
  claim if result.event is :arrival(_, _) and @plot.cues[at].pause is none {
    55 * sample_rate <= 100 * result.pause <= 160 * sample_rate
  }

  // A move gets 0.5 s.
  claim if result.event is :move(_, _) {
    result.pause == (@plot.cues[at].pause else sample_rate / 2)
  }

  // If one leaves and others remain, she tries only the tune's first note.
  claim if result.event is :departure(_) and not result.loads().is_empty() {
    result.notes.size == 1
      and result.notes[0].key == @call.score[0].key
      and result.notes[0].ring > 0
  }

  Cue { event, pause, tempo } = @plot.cues[at]
  places = @plot.places_at(at)
  is_bare = aboard(places).is_empty()
  hopeful = Note { key: @call.score[0].key, ring: 6 * tenth, silence: 0 }
  notes: List<Note> = match event {
    :arrival(_, _) | :move(_, _) => @call.notes_at(tempo else @call.tempo)
    :departure(_) if not is_bare => [hopeful]
    // The opening has to return exactly, so a script's tempo doesn't reach a bare stalk.
    :opening | :departure(_) => @call.notes()
  }

  Scene { event, pause: pause else usual_pause(event, is_bare), places, notes }
}

fn usual_pause(event: Event, is_bare: Bool) -> Size {
  match event {
    :opening => 2 * tenth
    // The heavier the guest, the longer she stares.
    :arrival(_, load) => 5 * tenth + load.grams.isqrt() * tenth / 2
    // When the last has gone she waits, to be sure.
    :departure(_) => if is_bare { 15 * tenth } else { 3 * tenth }
    :move(_, _) => 5 * tenth
  }
}

// The stalk as it ends up.
pub fn Scene.loads(self) -> List<Load> { aboard(@places) }

// The stalk during one note. Only a guest who creeps is anywhere but where it ends up.
pub fn Scene.loads_during(self, note: Size) -> List<Load> {
  require note < @notes.size

  claim never panics
  claim if @event is :move(who, route) and route.is_creep {
    result == aboard(plot.with_seat(@places, who, route.seat_after(note + 1, @notes.size)))
  } else {
    result == @loads()
  }

  var places = @places
  if @event is :move(who, route) and route.is_creep {
    plot.reseat(edit places, who, route.seat_after(note + 1, @notes.size))
  }

  aboard(places)
}

// In samples, with the pause.
pub fn Scene.length(self) -> Int { @pause + @notes.sum(note => note.ring + note.silence) }
