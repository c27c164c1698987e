// Reads a tune, such as "A2 E3 A3 - . C#3", in which each word lasts one beat.
import ./twang { sample_rate }

pub const dinner_call = "A2 E3 A3 - G#3 E3 F#3 - B2 C#3 E3 - A2 - -"

pub type Tempo = Int where 20 <= it <= 1000  // Beats a minute.

// `key` is a MIDI number. The note rings, and then is followed by silence, for so many samples.
pub data Note { key: Int, ring: Size, silence: Size }

pub type Tune = List<Note> where it.size > 0

pub type TuneError = no_first_note | not_a_note(Text)

pub TuneError is Shown {
  fn text(self) -> Text {
    match self {
      :no_first_note => "a tune has to begin with a note, such as A2"
      :not_a_note(word) => "'{word}' isn't a note from C1 to B6 (such as F#3 or Bb2), a - or a ."
    }
  }
}

// The last note of a tune gets this much longer, so that it can be heard to die away.
const last_ring = sample_rate

// Even a gong is spent by then, so the rest of a longer note is silence.
const longest_ring = 30 * sample_rate

// A `-` prolongs whatever came before it, and a `.` is a rest.
pub fn parse(text: Str, tempo: Tempo) -> Tune uses nothing {
  beat = 60 * sample_rate / tempo
  var notes = List<Note>()
  for word in text.words() {
    if word == "-" or word == "." {
      if notes.is_empty() { fail TuneError.no_first_note }
      prolong(edit notes[notes.size - 1], beat, is_rest: word == ".")
    } else {
      key = key_of(word) else fail TuneError.not_a_note(word)
      notes.push(Note { key, ring: beat, silence: 0 })
    }
  }

  if notes.is_empty() { fail TuneError.no_first_note }
  prolong(edit notes[notes.size - 1], last_ring, is_rest: false)
  notes
}

fn prolong(edit note: Note, samples: Size, is_rest: Bool) {
  ring = if is_rest or note.silence > 0 { 0 } else { min(samples, longest_ring - note.ring) }
  note.ring += ring
  note.silence += samples - ring
}

const lowest_key = 24   // C1
const highest_key = 95  // B6

fn key_of(word: Str) -> Int? {
  (letter, shift, digit) = match word.bytes {
    [name, octave] => (name, 0, octave)
    [name, '#', octave] => (name, 1, octave)
    [name, 'b', octave] => (name, -1, octave)
    else => return none
  }

  key = 12 * (Int(try digit.to_digit(10)) + 1)
    + (try semitones_above_c(letter.lower_ascii()))
    + shift
  if lowest_key <= key <= highest_key { key } else { none }
}

table semitones_above_c(letter: u8) -> Int? {
  'c'  => 0
  'd'  => 2
  'e'  => 4
  'f'  => 5
  'g'  => 7
  'a'  => 9
  'b'  => 11
  else => none
}

pub fn Note.hertz(self) -> F64 { 440.0 * (F64(@key - 69) / 12.0).exp2() }
