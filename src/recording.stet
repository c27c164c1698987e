// Writes the recording a note at a time, so that a long one needs no more memory than a short one.
import io
import ./evening { Scene }
import ./stalk
import ./twang { sample_rate }
import ./wav

pub fn length(scenes: [Scene]) -> Int { scenes.sum(scene => scene.length()) }

pub fn write(scenes: [Scene], add: fn([u8]) fails io.Error) {
  require length(scenes) <= wav.max_samples

  add(wav.header(sample_rate, length(scenes)))
  for scene in scenes {
    write_silence(scene.pause, add)
    partials = stalk.partials(scene.loads)
    for note in scene.notes {
      add(wav.encode(twang.twang(partials, note.hertz(), note.ring)))
      write_silence(note.silence, add)
    }
  }
}

fn write_silence(samples: Size, add: fn([u8]) fails io.Error) {
  for start in 0..samples by sample_rate {
    add(wav.encode(List.filled(min(sample_rate, samples - start), i16(0))))
  }
}
