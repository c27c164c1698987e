// The order of events and the comic timing. She plays the tune alone, and again after each arrival.
// Then the guests leave in the order that they came. After each departure she tries one hopeful
// note, until the last has gone and she can play the whole tune as it was.
import ./guest { Guest }
import ./stalk { Load }
import ./tune { Note, Tune }
import ./twang { sample_rate }

// Each holds a position in the list of guests.
pub type Event = opening | arrival(Size) | departure(Size)

// After the event, she's silent for `pause` samples, and then plays with `loads` on the stalk.
pub data Scene { event: Event, pause: Size, loads: List<Load>, notes: List<Note> }

const tenth = sample_rate / 10

// Scenes are made one at a time, since each has its own copy of the loads and the tune.
pub data Evening { guests: List<Guest>, call: Tune }

pub fn Evening.scene_count(self) -> Int { 1 + 2 * @guests.size }

pub fn Evening.scene(self, at: Size) -> Scene {
  require at < @scene_count()

  // It opens and closes with the whole tune on a bare stalk.
  claim if at == 0 or at == 2 * @guests.size { result.loads.is_empty() and result.notes == @call }

  // Each guest joins those who came before, and gets a pause and the whole tune.
  claim if 1 <= at <= @guests.size {
    result.loads == @guests[..at].map(guest => guest.load)
      and result.pause >= sample_rate / 2
      and result.notes == @call
  }

  if at == 0 {
    return Scene { event: :opening, pause: 2 * tenth, loads: [], notes: @call }
  }

  if at <= @guests.size { @arrival(at - 1) } else { @departure(at - 1 - @guests.size) }
}

// The heavier the guest, the longer she stares.
fn Evening.arrival(self, who: Size) -> Scene {
  pause = 5 * tenth + @guests[who].load.grams.isqrt() * tenth / 2
  Scene { event: :arrival(who), pause, loads: loads_of(@guests[..who + 1]), notes: @call }
}

fn Evening.departure(self, who: Size) -> Scene {
  loads = loads_of(@guests[who + 1..])
  if loads.is_empty() {
    // She waits, to be sure.
    return Scene { event: :departure(who), pause: 15 * tenth, loads, notes: @call }
  }

  hopeful = Note { key: @call[0].key, ring: 6 * tenth, silence: 0 }
  Scene { event: :departure(who), pause: 3 * tenth, loads, notes: [hopeful] }
}

fn loads_of(guests: [Guest]) -> List<Load> { guests.map(guest => guest.load) }

// In samples, with the pause.
pub fn Scene.length(self) -> Int { @pause + @notes.sum(note => note.ring + note.silence) }
