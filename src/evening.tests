test "the regulars pile on, and leave in the order that they came" {
  guests = guest.regulars()
  dinner = Evening(Plot.of(guests), tune.parse("A2 E3", 60))
  scenes = List.filled_by(dinner.scene_count(), at => dinner.scene(at))
  expect scenes.map(scene => scene.event) == [
    :opening,
    :arrival(0, guests[0].load),
    :arrival(1, guests[1].load),
    :arrival(2, guests[2].load),
    :departure(0),
    :departure(1),
    :departure(2),
  ]
  expect scenes.map(scene => scene.loads().map(load => load.grams))
    == [[], [3], [3, 70], [3, 70, 120], [70, 120], [120], []]
  expect scenes.map(scene => scene.notes.size) == [2, 2, 2, 2, 1, 1, 2]
  expect scenes[1].pause < scenes[2].pause < scenes[3].pause
}

test "with no guests she plays once" {
  expect Evening(Plot.new(), tune.parse("A2", 60)).scene_count() == 1
}

test "a guest can leave out of turn, and the evening goes on after the stalk is bare" {
  guests = guest.regulars()
  var story = Plot.of(guests[..2])
  story.exit(1)
  story.exit(0)
  story.enter(guests[2])
  dinner = Evening(story, tune.parse("A2 E3", 60))
  scenes = List.filled_by(dinner.scene_count(), at => dinner.scene(at))
  expect scenes.map(scene => scene.loads().map(load => load.grams))
    == [[], [3], [3, 70], [3], [], [120], []]
  expect scenes.map(scene => scene.notes.size) == [2, 2, 2, 1, 2, 2, 2]
  expect scenes[3].pause == 13_230 and scenes[4].pause == 66_150
}

fn seats_of_creep(from: Int, to: stalk.Seat, call: Str) -> List<Int> {
  var story = Plot.of([guest.parse("limpet"), guest.parse("crab@{from}")])
  story.move(1, to, is_creep: true)
  scene = Evening(story, tune.parse(call, 60)).scene(3)
  List.filled_by(scene.notes.size, note => {
    expect scene.loads_during(note)[0].seat == 70
    Int(scene.loads_during(note)[1].seat)
  })
}

test "a creep takes a step for each note, rounded toward the old seat" {
  expect seats_of_creep(88, 20, each("A2 E3 A3", "A2 - E3 . A3 -")) == [66, 43, 20]
  expect seats_of_creep(20, 88, "A2 E3 A3") == [42, 65, 88]
  expect seats_of_creep(50, 49, "A2 A2 A2") == [50, 50, 49]
  expect seats_of_creep(60, 60, "A2 E3") == [60, 60]
  expect seats_of_creep(1, 100, "A2 - .") == [100]
}
