test "the regulars pile on, and leave in the order that they came" {
  dinner = Evening { guests: guest.regulars(), call: tune.parse("A2 E3", 60) }
  scenes = List.filled_by(dinner.scene_count(), at => dinner.scene(at))
  expect scenes.map(scene => scene.event) == [
    :opening,
    :arrival(0),
    :arrival(1),
    :arrival(2),
    :departure(0),
    :departure(1),
    :departure(2),
  ]
  expect scenes.map(scene => scene.loads.map(load => load.grams))
    == [[], [3], [3, 70], [3, 70, 120], [70, 120], [120], []]
  expect scenes.map(scene => scene.notes.size) == [2, 2, 2, 2, 1, 1, 2]
  expect scenes[1].pause < scenes[2].pause < scenes[3].pause
}

test "with no guests she plays once" {
  expect Evening { guests: [], call: tune.parse("A2", 60) }.scene_count() == 1
}
