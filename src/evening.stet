// The order of events and the comic timing. She plays the tune alone, and again after each arrival.
// Then the guests leave in the order that they came. After each departure she tries one hopeful
// note, until the last has gone and she can play the whole tune as it was.
import ./guest { Guest }
import ./stalk { Load }
import ./tune { Note, Tune }
import ./twang { sample_rate }

// Each holds a position in the list of guests.
pub type Event = opening | arrival(Size) | departure(Size)

// After the event, she's silent for `pause` samples, and then plays with `loads` on the stalk.
pub data Scene { event: Event, pause: Size, loads: List<Load>, notes: List<Note> }

const tenth = sample_rate / 10

// Scenes are made one at a time, since each has its own copy of the loads and the tune.
pub data Evening { guests: List<Guest>, call: Tune }

pub fn Evening.scene_count(self) -> Int { 1 + 2 * @guests.size }

pub fn Evening.scene(self, at: Size) -> Scene {
  require at < @scene_count()

  claim never panics

  // It opens and closes with the whole tune on a bare stalk.
  claim if at == 0 or at == 2 * @guests.size { result.loads.is_empty() and result.notes == @call }
  claim if at == 0 { result.event is :opening and result.pause == sample_rate / 5 }

  // Each guest joins those who came before, and gets a pause of 0.55 to 1.6 s and the whole tune.
  claim if 1 <= at <= @guests.size {
    result.event is :arrival(who)
      and who == at - 1
      and result.loads == @guests[..at].map(guest => guest.load)
      and 55 * sample_rate <= 100 * result.pause <= 160 * sample_rate
      and result.notes == @call
  }

  // They leave in the order that they came, and those who came later stay aboard.
  claim if at > @guests.size {
    result.event is :departure(who)
      and who == at - @guests.size - 1
      and result.loads == @guests[who + 1..].map(guest => guest.load)
  }

  // Until the last has gone, she tries only the tune's first note.
  claim if @guests.size < at < 2 * @guests.size {
    result.notes.size == 1 and result.notes[0].key == @call[0].key and result.notes[0].ring > 0
  }

  if at == 0 {
    return Scene { event: :opening, pause: 2 * tenth, loads: [], notes: @call }
  }

  if at <= @guests.size { @arrival(at - 1) } else { @departure(at - 1 - @guests.size) }
}

// The heavier the guest, the longer she stares.
fn Evening.arrival(self, who: Size) -> Scene {
  pause = 5 * tenth + @guests[who].load.grams.isqrt() * tenth / 2
  Scene { event: :arrival(who), pause, loads: loads_of(@guests[..who + 1]), notes: @call }
}

fn Evening.departure(self, who: Size) -> Scene {
  loads = loads_of(@guests[who + 1..])
  if loads.is_empty() {
    // She waits, to be sure.
    return Scene { event: :departure(who), pause: 15 * tenth, loads, notes: @call }
  }

  hopeful = Note { key: @call[0].key, ring: 6 * tenth, silence: 0 }
  Scene { event: :departure(who), pause: 3 * tenth, loads, notes: [hopeful] }
}

fn loads_of(guests: [Guest]) -> List<Load> { guests.map(guest => guest.load) }

// In samples, with the pause.
pub fn Scene.length(self) -> Int { @pause + @notes.sum(note => note.ring + note.silence) }

// The stalk changes by just the guest whom the event names, so nobody comes or goes unannounced.
pub proof fn only_the_named_guest_moves(dinner: Evening, at: Size) {
  require 1 <= at < dinner.scene_count()

  claim if dinner.scene(at - 1) returns before and dinner.scene(at) returns now {
    match now.event {
      :opening => false
      :arrival(who) => now.loads == before.loads + [dinner.guests[who].load]
      :departure(who) => [dinner.guests[who].load] + now.loads == before.loads
    }
  }
}

// The evening doesn't end while anyone is aboard, or go on once they've all left.
pub proof fn it_ends_when_all_have_left(dinner: Evening, at: Size) {
  require 1 <= at < dinner.scene_count()

  claim dinner.scene(at).loads.is_empty() == (at == dinner.scene_count() - 1)
}

pub proof fn a_heavier_guest_gets_no_shorter_pause(dinner: Evening, light: Size, heavy: Size) {
  require light < dinner.guests.size, heavy < dinner.guests.size
  require dinner.guests[light].load.grams <= dinner.guests[heavy].load.grams

  claim dinner.scene(1 + light).pause <= dinner.scene(1 + heavy).pause
}

pub proof fn only_the_loads_set_a_scene(one: Evening, other: Evening, at: Size) {
  require one.call == other.call, at < one.scene_count()
  require one.guests.map(guest => guest.load) == other.guests.map(guest => guest.load)

  claim one.scene(at) == other.scene(at)
}
