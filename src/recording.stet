// Writes the recording a note at a time, so that a long one needs no more memory than a short one.
import io
import ./stalk
import ./tune { Note }
import ./twang { sample_rate }
import ./wav

pub fn length(notes: [Note]) -> Int { notes.sum(note => note.ring + note.silence) }

pub fn write(notes: [Note], add: fn([u8]) fails io.Error) {
  require length(notes) <= wav.max_samples

  add(wav.header(sample_rate, length(notes)))
  partials = stalk.partials([])
  for note in notes {
    add(wav.encode(twang.twang(partials, note.hertz(), note.ring)))
    write_silence(note.silence, add)
  }
}

fn write_silence(samples: Size, add: fn([u8]) fails io.Error) {
  for start in 0..samples by sample_rate {
    add(wav.encode(List.filled(min(sample_rate, samples - start), i16(0))))
  }
}
