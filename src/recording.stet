// Writes the recording a note at a time, so that a long one needs no more memory than a short one.
part promises/recording, proof_steps/recording

import io
import ./evening { Evening, Scene }
import ./stalk { Load }
import ./tune { Note }
import ./twang { sample_rate }
import ./voicing
import ./wav

// Returns none if the evening is too long for a WAV file.
pub fn length(dinner: Evening) -> wav.SampleCount? {
  claim if result is some(count) { count == sound_of(dinner).size }

  var samples: wav.SampleCount = 0
  for at in 0..dinner.scene_count() {
    samples = try wav.SampleCount.of(samples + dinner.scene(at).length())
  }

  samples
}

// All that has been passed to `add` so far. Only proofs keep it.
pub type Written = ProofOnly<List<u8>>

pub fn write(dinner: Evening, add: fn([u8]) fails io.Error) -> Written uses nothing {
  // The file is a header with two true sizes, and then the evening's sound.
  claim if succeeds {
    result.size >= 44 and result[44..] == wav.bytes_of(sound_of(dinner))
  }

  claim if succeeds { result.le32(4) is some(size) and size == result.size - 8 }
  claim if succeeds { result.le32(40) is some(size) and size == result.size - 44 }

  // When all have left, the opening returns byte for byte.
  claim if succeeds { opens_and_closes_alike(result[44..], dinner) }

  // Nothing clips.
  claim if succeeds { has_headroom(result[44..]) }

  var file: Written = proof_only([])
  header = wav.header(sample_rate, length(dinner) else panic("the caller has checked the length"))
  put(header, edit file, add)
  for at in 0..dinner.scene_count() {
    invariant file == header + wav.bytes_of(sound_before(dinner, at))

    scene = dinner.scene(at)
    write_scene(scene, edit file, add)
    proof wav.bytes_join(sound_before(dinner, at), sound_in(scene))
  }

  proof the_opening_returns(dinner)
  proof nothing_clips(dinner)
  file
}

fn write_scene(scene: Scene, edit file: Written, add: fn([u8]) fails io.Error) {
  claim if succeeds { file == old file + wav.bytes_of(sound_in(scene)) }

  write_silence(scene.pause, edit file, add)
  var loads = scene.loads(), partials = voicing.partials(loads)
  for at, note in scene.notes {
    invariant file == old file + wav.bytes_of(silence(scene.pause) + notes_in(scene, at))
    invariant voicing.partials(loads) returns _ and identical(partials, voicing.partials(loads))

    // Finding the partials is slow, so it's only done again if a guest has crept.
    current = scene.loads_during(at)
    if current != loads {
      loads = current
      partials = voicing.partials(loads)
    }

    ring = twang.twang(partials, note.hertz(), note.ring)
    put(wav.encode(ring), edit file, add)
    write_silence(note.silence, edit file, add)

    spec earlier = silence(scene.pause) + notes_in(scene, at)
    prove ring == ring_of(scene.loads_during(at), note)
    proof wav.bytes_join(earlier + ring, silence(note.silence))
  }
}

fn write_silence(samples: Size, edit file: Written, add: fn([u8]) fails io.Error) {
  claim if succeeds { file == old file + wav.bytes_of(silence(samples)) }

  var left = samples
  while left > 0 {
    invariant 0 <= left <= samples and file == old file + wav.bytes_of(silence(samples - left))

    piece = min(left, sample_rate)
    zeros = List.filled(piece, i16(0))
    put(wav.encode(zeros), edit file, add)
    proof wav.bytes_join(silence(samples - left), zeros)
    left -= piece
  }
}

// Nothing else may call `add`, since the claims wouldn't see it.
fn put(bytes: [u8], edit file: Written, add: fn([u8]) fails io.Error) {
  add(bytes)
  file = proof_only(file + bytes)
}
