// Writes the recording a note at a time, so that a long one needs no more memory than a short one.
import io
import ./evening { Evening }
import ./stalk
import ./twang { sample_rate }
import ./wav

// Returns none if the evening is too long for a WAV file.
pub fn length(dinner: Evening) -> wav.SampleCount? {
  var samples: wav.SampleCount = 0
  for at in 0..dinner.scene_count() {
    samples = try wav.SampleCount.of(samples + dinner.scene(at).length())
  }

  samples
}

pub fn write(dinner: Evening, add: fn([u8]) fails io.Error) {
  add(wav.header(sample_rate, length(dinner) else panic("the caller has checked the length")))
  for at in 0..dinner.scene_count() {
    scene = dinner.scene(at)
    write_silence(scene.pause, add)
    partials = stalk.partials(scene.loads)
    for note in scene.notes {
      add(wav.encode(twang.twang(partials, note.hertz(), note.ring)))
      write_silence(note.silence, add)
    }
  }
}

fn write_silence(samples: Size, add: fn([u8]) fails io.Error) {
  for start in 0..samples by sample_rate {
    add(wav.encode(List.filled(min(sample_rate, samples - start), i16(0))))
  }
}
