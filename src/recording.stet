// Writes the recording a note at a time, so that a long one needs no more memory than a short one.
part recording_proof

import io
import ./evening { Evening, Scene }
import ./stalk { Load }
import ./tune { Note }
import ./twang { sample_rate }
import ./wav

// Returns none if the evening is too long for a WAV file.
pub fn length(dinner: Evening) -> wav.SampleCount? {
  claim if result is some(count) { count == sound_of(dinner).size }

  var samples: wav.SampleCount = 0
  for at in 0..dinner.scene_count() {
    samples = try wav.SampleCount.of(samples + dinner.scene(at).length())
  }

  samples
}

// All that has been passed to `add` so far. Only proofs keep it.
pub type Written = ProofOnly<List<u8>>

pub fn write(dinner: Evening, add: fn([u8]) fails io.Error) -> Written uses nothing {
  // The file is a header with two true sizes, and then the evening's sound.
  claim if succeeds {
    result.size >= 44 and result[44..] == wav.bytes_of(sound_of(dinner))
  }

  claim if succeeds { result.le32(4) is some(size) and size == result.size - 8 }
  claim if succeeds { result.le32(40) is some(size) and size == result.size - 44 }

  // When all have left, the opening returns byte for byte.
  claim if succeeds { opens_and_closes_alike(result[44..], dinner) }

  // Nothing clips.
  claim if succeeds { has_headroom(result[44..]) }

  var file: Written = proof_only([])
  header = wav.header(sample_rate, length(dinner) else panic("the caller has checked the length"))
  put(header, edit file, add)
  for at in 0..dinner.scene_count() {
    invariant file == header + wav.bytes_of(sound_before(dinner, at))

    scene = dinner.scene(at)
    write_scene(scene, edit file, add)
    proof wav.bytes_join(sound_before(dinner, at), sound_in(scene))
  }

  proof the_opening_returns(dinner)
  proof nothing_clips(dinner)
  file
}

fn write_scene(scene: Scene, edit file: Written, add: fn([u8]) fails io.Error) {
  claim if succeeds { file == old file + wav.bytes_of(sound_in(scene)) }

  write_silence(scene.pause, edit file, add)
  var loads = scene.loads(), partials = stalk.partials(loads)
  for at, note in scene.notes {
    invariant file == old file + wav.bytes_of(silence(scene.pause) + notes_in(scene, at))
    invariant stalk.partials(loads) returns _ and identical(partials, stalk.partials(loads))

    // Finding the partials is slow, so it's only done again if a guest has crept.
    current = scene.loads_during(at)
    if current != loads {
      loads = current
      partials = stalk.partials(loads)
    }

    ring = twang.twang(partials, note.hertz(), note.ring)
    put(wav.encode(ring), edit file, add)
    write_silence(note.silence, edit file, add)

    spec earlier = silence(scene.pause) + notes_in(scene, at)
    prove ring == ring_of(scene.loads_during(at), note)
    proof wav.bytes_join(earlier + ring, silence(note.silence))
  }
}

fn write_silence(samples: Size, edit file: Written, add: fn([u8]) fails io.Error) {
  claim if succeeds { file == old file + wav.bytes_of(silence(samples)) }

  var left = samples
  while left > 0 {
    invariant 0 <= left <= samples and file == old file + wav.bytes_of(silence(samples - left))

    piece = min(left, sample_rate)
    zeros = List.filled(piece, i16(0))
    put(wav.encode(zeros), edit file, add)
    proof wav.bytes_join(silence(samples - left), zeros)
    left -= piece
  }
}

// Nothing else may call `add`, since the claims wouldn't see it.
fn put(bytes: [u8], edit file: Written, add: fn([u8]) fails io.Error) {
  add(bytes)
  file = proof_only(file + bytes)
}

// After a fifth of a second comes the whole tune on a bare stalk, and the same bytes end the file.
spec fn opens_and_closes_alike(data: [u8], dinner: Evening) -> Bool {
  opaque

  opening = wav.bytes_of(playing([], dinner.call.notes()))
  start = 2 * sample_rate / 5
  start <= data.size and data[start..].starts_with(opening) and data.ends_with(opening)
}

spec fn has_headroom(data: [u8]) -> Bool {
  opaque

  every at in 0..data.size / 2 { wav.sample_at(data, at).abs() <= 29_000 }
}

// Every sample of the recording. A call that panics writes no file, so what these functions say of
// one doesn't matter.
pub spec fn sound_of(dinner: Evening) -> [i16] { sound_before(dinner, dinner.scene_count()) }

pub spec fn sound_before(dinner: Evening, scenes: Int) -> [i16] {
  claim is_within_peak(result)

  if scenes <= 0 or scenes > dinner.scene_count() { return [] }
  sound_before(dinner, scenes - 1) + sound_in(dinner.scene(scenes - 1))
}

spec fn sound_in(scene: Scene) -> [i16] { silence(scene.pause) + notes_in(scene, scene.notes.size) }

// The scene's first notes, each on the stalk as it is just then.
spec fn notes_in(scene: Scene, count: Int) -> [i16] {
  claim if 0 <= count <= scene.notes.size {
    result.size == scene.notes[..count].sum(note => note.ring + note.silence)
  }

  claim is_within_peak(result)

  if count <= 0 or count > scene.notes.size { return [] }
  last = scene.notes[count - 1]
  notes_in(scene, count - 1) + ring_of(scene.loads_during(count - 1), last) + silence(last.silence)
}

spec fn playing(loads: [Load], notes: [Note]) -> [i16] {
  claim result.size == notes.sum(note => note.ring + note.silence)
  claim is_within_peak(result)

  last = notes.last() else return []
  playing(loads, notes[..notes.size - 1]) + ring_of(loads, last) + silence(last.silence)
}

spec fn ring_of(loads: [Load], note: Note) -> [i16] {
  opaque

  claim result.size == note.ring and is_within_peak(result)

  if stalk.partials(loads) returns partials
      and twang.twang(partials, note.hertz(), note.ring) returns samples {
    return samples
  }

  silence(note.ring)
}

spec fn is_within_peak(samples: [i16]) -> Bool {
  every sample in samples { -twang.peak_level <= sample <= twang.peak_level }
}

spec fn silence(samples: Int) -> [i16] { range_list(0, samples).map(_ => i16(0)) }

// The sound depends on the tune and the cues, which hold only a guest's weight, softness and seat.
pub proof fn only_the_loads_are_heard(one: Evening, other: Evening) {
  require one.call == other.call
  require one.plot.cues == other.plot.cues

  claim sound_of(one) == sound_of(other)

  scenes_sound_alike(one, other, one.scene_count())
}

// Whenever the stalk is bare, the opening returns sample for sample, after that scene's pause.
pub proof fn the_opening_returns_whenever_bare(dinner: Evening, at: Size) {
  require at < dinner.scene_count(), dinner.scene(at).loads().is_empty()

  claim (
    sound_before(dinner, at) + silence(dinner.scene(at).pause) + playing([], dinner.call.notes())
  ).is_prefix_of(sound_of(dinner))

  a_bare_stalk_plays_the_opening(dinner, at)
  sound_only_grows(dinner, at + 1, dinner.scene_count())
}
