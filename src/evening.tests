test "the regulars pile on, and leave in the order that they came" {
  evening = scenes(guest.regulars(), tune.parse("A2 E3", 60))
  expect evening.map(scene => scene.event) == [
    :opening,
    :arrival(0),
    :arrival(1),
    :arrival(2),
    :departure(0),
    :departure(1),
    :departure(2),
  ]
  expect evening.map(scene => scene.loads.map(load => load.grams))
    == [[], [3], [3, 70], [3, 70, 120], [70, 120], [120], []]
  expect evening.map(scene => scene.notes.size) == [2, 2, 2, 2, 1, 1, 2]
  expect evening[1].pause < evening[2].pause < evening[3].pause
}

test "with no guests she plays once" { expect scenes([], tune.parse("A2", 60)).size == 1 }
