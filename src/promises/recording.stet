// What holds of a whole recording, and the sound that the file is claimed to hold.
part of recording

// The sound depends on the tune and the cues, which hold only a guest's weight, softness and seat.
pub proof fn only_the_loads_are_heard(one: Evening, other: Evening) {
  require one.call == other.call
  require one.plot.cues == other.plot.cues

  claim sound_of(one) == sound_of(other)

  scenes_sound_alike(one, other, one.scene_count())
}

// Whenever the stalk is bare, the opening returns sample for sample, after that scene's pause.
pub proof fn the_opening_returns_whenever_bare(dinner: Evening, at: Size) {
  require at < dinner.scene_count(), dinner.scene(at).loads().is_empty()

  claim (
    sound_before(dinner, at) + silence(dinner.scene(at).pause) + playing([], dinner.call.notes())
  ).is_prefix_of(sound_of(dinner))

  a_bare_stalk_plays_the_opening(dinner, at)
  sound_only_grows(dinner, at + 1, dinner.scene_count())
}

// After a fifth of a second comes the whole tune on a bare stalk, and the same bytes end the file.
spec fn opens_and_closes_alike(data: [u8], dinner: Evening) -> Bool {
  opaque

  opening = wav.bytes_of(playing([], dinner.call.notes()))
  start = 2 * sample_rate / 5
  start <= data.size and data[start..].starts_with(opening) and data.ends_with(opening)
}

spec fn has_headroom(data: [u8]) -> Bool {
  opaque

  every at in 0..data.size / 2 { wav.sample_at(data, at).abs() <= 29_000 }
}

// Every sample of the recording. A call that panics writes no file, so what these functions say of
// one doesn't matter.
pub spec fn sound_of(dinner: Evening) -> [i16] { sound_before(dinner, dinner.scene_count()) }

pub spec fn sound_before(dinner: Evening, scenes: Int) -> [i16] {
  claim is_within_peak(result)

  if scenes <= 0 or scenes > dinner.scene_count() { return [] }
  sound_before(dinner, scenes - 1) + sound_in(dinner.scene(scenes - 1))
}

spec fn sound_in(scene: Scene) -> [i16] { silence(scene.pause) + notes_in(scene, scene.notes.size) }

// The scene's first notes, each on the stalk as it is just then.
spec fn notes_in(scene: Scene, count: Int) -> [i16] {
  claim if 0 <= count <= scene.notes.size {
    result.size == scene.notes[..count].sum(note => note.ring + note.silence)
  }

  claim is_within_peak(result)

  if count <= 0 or count > scene.notes.size { return [] }
  last = scene.notes[count - 1]
  notes_in(scene, count - 1) + ring_of(scene.loads_during(count - 1), last) + silence(last.silence)
}

spec fn playing(loads: [Load], notes: [Note]) -> [i16] {
  claim result.size == notes.sum(note => note.ring + note.silence)
  claim is_within_peak(result)

  last = notes.last() else return []
  playing(loads, notes[..notes.size - 1]) + ring_of(loads, last) + silence(last.silence)
}

spec fn ring_of(loads: [Load], note: Note) -> [i16] {
  opaque

  claim result.size == note.ring and is_within_peak(result)

  if voicing.partials(loads) returns partials
      and twang.twang(partials, note.hertz(), note.ring) returns samples {
    return samples
  }

  silence(note.ring)
}

spec fn is_within_peak(samples: [i16]) -> Bool {
  every sample in samples { -twang.peak_level <= sample <= twang.peak_level }
}

spec fn silence(samples: Int) -> [i16] { range_list(0, samples).map(_ => i16(0)) }
