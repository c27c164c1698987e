// Reads a tune, such as "A2 E3 A3 - . C#3", in which each word lasts one beat.
import ./twang { sample_rate }

pub const dinner_call = "A2 E3 A3 - G#3 E3 F#3 - B2 C#3 E3 - A2 - -"

pub type Tempo = Int where 20 <= it <= 1000  // Beats a minute.

// `key` is a MIDI number. The note rings, and then is followed by silence, for so many samples.
pub data Note { key: Int, ring: Size, silence: Size }

// It's held for `beats`, and then followed by `rests` beats of silence.
pub data WrittenNote { key: Int, beats: u32, rests: u32 } where beats > 0

// `tempo` is the pace that she starts with.
pub data Tune { score: List<WrittenNote>, tempo: Tempo } where score.size > 0

pub type TuneError = no_first_note | not_a_note(Text)

pub TuneError is Shown {
  fn text(self) -> Text {
    match self {
      :no_first_note => "a tune has to begin with a note, such as A2"
      :not_a_note(word) => "'{word}' isn't a note from C1 to B6 (such as F#3 or Bb2), a - or a ."
    }
  }
}

// The last note of a tune gets this much longer, so that it can be heard to die away.
const last_ring = sample_rate

// Even a gong is spent by then, so the rest of a longer note is silence.
const longest_ring = 30 * sample_rate

// A `-` prolongs whatever came before it, and a `.` is a rest.
pub fn parse(text: Str, tempo: Tempo) -> Tune uses nothing {
  var score = List<WrittenNote>()
  for word in text.words() {
    if word == "-" or word == "." {
      if score.is_empty() { fail TuneError.no_first_note }
      edit last = score[score.size - 1]
      if word == "." or last.rests > 0 { last.rests += 1 } else { last.beats += 1 }
    } else {
      key = key_of(word) else fail TuneError.not_a_note(word)
      score.push(WrittenNote { key, beats: 1, rests: 0 })
    }
  }

  if score.is_empty() { fail TuneError.no_first_note }
  Tune { score, tempo }
}

// The tune as she opens with it.
pub fn Tune.notes(self) -> List<Note> { @notes_at(@tempo) }

pub fn Tune.notes_at(self, tempo: Tempo) -> List<Note> {
  // They're the same notes at any tempo, and each is heard.
  claim result.size == @score.size
  claim every at, note in result { note.key == @score[at].key and note.ring > 0 }

  // A beat is a minute divided by the tempo, in whole samples, and the end gets a second more.
  claim every at, note in result {
    note.ring + note.silence
      == (@score[at].beats + @score[at].rests) * (60 * sample_rate / tempo)
        + if at == result.size - 1 { sample_rate } else { 0 }
  }

  List.filled_by(@score.size, at => @score[at].played(tempo, is_last: at == @score.size - 1))
}

fn WrittenNote.played(self, tempo: Tempo, is_last: Bool) -> Note {
  beat = 60 * sample_rate / tempo
  length = @beats * beat + @rests * beat + if is_last { last_ring } else { 0 }
  ring = min(if @rests == 0 { length } else { @beats * beat }, longest_ring)
  Note { key: @key, ring, silence: length - ring }
}

const lowest_key = 24   // C1
const highest_key = 95  // B6

fn key_of(word: Str) -> Int? {
  (letter, shift, digit) = match word.bytes {
    [name, octave] => (name, 0, octave)
    [name, '#', octave] => (name, 1, octave)
    [name, 'b', octave] => (name, -1, octave)
    else => return none
  }

  key = 12 * (Int(try digit.to_digit(10)) + 1)
    + (try semitones_above_c(letter.lower_ascii()))
    + shift
  if lowest_key <= key <= highest_key { key } else { none }
}

table semitones_above_c(letter: u8) -> Int? {
  'c'  => 0
  'd'  => 2
  'e'  => 4
  'f'  => 5
  'g'  => 7
  'a'  => 9
  'b'  => 11
  else => none
}

pub fn Note.hertz(self) -> F64 { 440.0 * (F64(@key - 69) / 12.0).exp2() }
