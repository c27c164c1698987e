test "notes are named as on a piano" {
  expect ["C1", "A2", "C#3", "Db3", "bb3", "B3", "Cb4", "B6"].map(word => key_of(word))
    == [24, 45, 49, 49, 58, 59, 59, 95]
  expect parse("A2", 60).notes()[0].hertz() == 110.0
  expect parse("C4", 60).notes()[0].hertz().is_near(261.626, 0.001)
}

test "a dash prolongs a note or a rest, and the last note rings a second longer" {
  expect parse(" A2 -\nE3 . - A3 ", 120).notes() == [
    Note { key: 45, ring: 44_100, silence: 0 },
    Note { key: 52, ring: 22_050, silence: 44_100 },
    Note { key: 57, ring: 66_150, silence: 0 },
  ]
}

test "a very long note keeps its length, and ends in silence" {
  expect parse("A2" + " -".repeat(39), 60).notes()
    == [Note { key: 45, ring: 30 * 44_100, silence: 11 * 44_100 }]
}

test "a tune begins with a note" {
  expect parse(each("", "  ", "- A2", ". A2"), 60) fails :no_first_note
}

test "a word that isn't a note, a hold or a rest is refused" {
  word = each("H2", "A", "2", "A22", "A#", "A##2", "Cb1", "B#6", "A0", "C7", "é2", "--")
  expect parse("A2 {word}", 60) fails :not_a_note(_)
}

test "no text makes the reader panic" (text: Text, tempo: Tempo) {
  _ = parse(text, tempo) catch _ { return }
}

table Word | written: Str {
  note     | "A2"
  hold     | "-"
  rest     | "."
}

// Enough for a slow note to pass its 30 seconds.
type Repeats = Int where 1 <= it <= 40

// A plain model, which lengthens the last note a word at a time.
fn prolong(edit notes: List<Note>, samples: Size, is_rest: Bool) {
  edit note = notes[notes.size - 1]
  ring = if is_rest or note.silence > 0 { 0 } else { min(samples, 30 * 44_100 - note.ring) }
  note.ring += ring
  note.silence += samples - ring
}

test "each word lasts a beat, whatever tempo the tune started with" (
  runs: List<(Word, Repeats)>,
  start: Tempo,
  tempo: Tempo,
) {
  beat = 60 * 44_100 / tempo
  var text = "E3", notes: List<Note> = [Note { key: 52, ring: beat, silence: 0 }]
  for (word, repeats) in runs {
    for _ in 0..repeats {
      text.add(" {word.written}")
      if word is :note { notes.push(Note { key: 45, ring: 0, silence: 0 }) }
      prolong(edit notes, beat, is_rest: word is :rest)
    }
  }

  prolong(edit notes, 44_100, is_rest: false)
  expect parse(text, tempo).notes() == notes
  expect parse(text, start).notes_at(tempo) == notes
}
