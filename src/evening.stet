// The order of events and the comic timing. She plays the tune alone, and again after each arrival.
// Then the guests leave in the order that they came. After each departure she tries one hopeful
// note, until the last has gone and she can play the whole tune as it was.
import ./guest { Guest }
import ./stalk { Load }
import ./tune { Note, Tune }
import ./twang { sample_rate }

// Each holds a position in the list of guests.
pub type Event = opening | arrival(Size) | departure(Size)

// After the event, she's silent for `pause` samples, and then plays with `loads` on the stalk.
pub data Scene { event: Event, pause: Size, loads: List<Load>, notes: List<Note> }

const tenth = sample_rate / 10

pub fn scenes(guests: [Guest], call: Tune) -> List<Scene> {
  claim result.size == 1 + 2 * guests.size

  // It opens and closes with the whole tune on a bare stalk.
  claim result[0].loads.is_empty() and result[0].notes == call
  claim result[result.size - 1].loads.is_empty() and result[result.size - 1].notes == call

  // Each guest joins those who came before, and gets a pause and the whole tune.
  claim every at in 0..guests.size {
    result[at + 1].loads == result[at].loads + [guests[at].load]
      and result[at + 1].pause >= sample_rate / 2
      and result[at + 1].notes == call
  }

  loads = guests.map(guest => guest.load)
  List.filled_by(1 + 2 * guests.size, at => {
    if at == 0 {
      return Scene { event: :opening, pause: 2 * tenth, loads: [], notes: call }
    }

    if at <= loads.size {
      arrival(loads, at - 1, call)
    } else {
      departure(loads, at - 1 - loads.size, call)
    }
  })
}

// The heavier the guest, the longer she stares.
fn arrival(loads: [Load], who: Size, call: Tune) -> Scene {
  pause = 5 * tenth + loads[who].grams.isqrt() * tenth / 2
  Scene { event: :arrival(who), pause, loads: loads[..who + 1], notes: call }
}

fn departure(loads: [Load], who: Size, call: Tune) -> Scene {
  remaining = loads[who + 1..]
  if remaining.is_empty() {
    // She waits, to be sure.
    return Scene { event: :departure(who), pause: 15 * tenth, loads: [], notes: call }
  }

  hopeful = Note { key: call[0].key, ring: 6 * tenth, silence: 0 }
  Scene { event: :departure(who), pause: 3 * tenth, loads: remaining, notes: [hopeful] }
}

// In samples, with the pause.
pub fn Scene.length(self) -> Int { @pause + @notes.sum(note => note.ring + note.silence) }
