// The proofs of what the file's sound is like, given the scenes that it's made of.
part of recording

proof fn the_opening_returns(dinner: Evening) {
  claim opens_and_closes_alike(wav.bytes_of(sound_of(dinner)), dinner)

  last = dinner.scene_count() - 1
  opening = playing([], dinner.call.notes())
  a_bare_stalk_plays_the_opening(dinner, 0)
  a_bare_stalk_plays_the_opening(dinner, last)
  prove sound_before(dinner, 1) == silence(sample_rate / 5) + opening
  sound_only_grows(dinner, 1, last + 1)
  rest = sound_of(dinner)[sound_before(dinner, 1).size..]
  wav.bytes_join(silence(sample_rate / 5) + opening, rest)

  earlier = sound_before(dinner, last) + silence(dinner.scene(last).pause)
  prove sound_of(dinner) == earlier + opening
  wav.bytes_join(earlier, opening)
}

proof fn a_bare_stalk_plays_the_opening(dinner: Evening, at: Size) {
  require at < dinner.scene_count(), dinner.scene(at).loads().is_empty()

  claim sound_in(dinner.scene(at))
    == silence(dinner.scene(at).pause) + playing([], dinner.call.notes())

  scene = dinner.scene(at)
  a_still_stalk_plays_alike(scene, scene.notes.size)
}

proof fn a_still_stalk_plays_alike(scene: Scene, count: Size) {
  require count <= scene.notes.size, scene.event is not :move(_, _)

  claim notes_in(scene, count) == playing(scene.loads(), scene.notes[..count])

  if count > 0 { a_still_stalk_plays_alike(scene, count - 1) }
}

proof fn sound_only_grows(dinner: Evening, few: Int, many: Int) {
  require 0 <= few <= many <= dinner.scene_count()

  claim sound_before(dinner, few).is_prefix_of(sound_before(dinner, many))
  decreases many

  if few < many { sound_only_grows(dinner, few, many - 1) }
}

proof fn nothing_clips(dinner: Evening) { claim has_headroom(wav.bytes_of(sound_of(dinner))) }

proof fn scenes_sound_alike(one: Evening, other: Evening, scenes: Int) {
  require one.call == other.call, 0 <= scenes <= one.scene_count()
  require one.plot.cues == other.plot.cues

  claim sound_before(one, scenes) == sound_before(other, scenes)

  if scenes > 0 { scenes_sound_alike(one, other, scenes - 1) }
}
