import ./fixtures { UpToThreeLoads }
import ./guest { Guest }
import ./plot { Plot }
import ./script
import ./voicing

type Brief = Int where 0 <= it <= 300
type AnyKey = Int where 24 <= it <= 95  // From C1 to B6.
type FewNotes = List<(AnyKey, Brief, Brief)> where 1 <= it.size <= 3
type FewBeats = u32 where it <= 2
type ShortScore = List<(AnyKey, FewBeats, FewBeats)> where 1 <= it.size <= 3

fn file_of(dinner: Evening) -> List<u8> {
  var file = List<u8>()
  _ = write(dinner, bytes => file.extend(bytes))
  file
}

fn bytes_in(scene: Scene) -> List<u8> {
  var bytes = List<u8>(), file: Written = proof_only([])
  write_scene(scene, edit file, piece => bytes.extend(piece))
  bytes
}

fn plain_samples(scene: Scene) -> List<i16> {
  var samples = List.filled(scene.pause, i16(0))
  partials = voicing.partials(scene.loads())
  for note in scene.notes {
    samples.extend(twang.twang(partials, note.hertz(), note.ring))
    samples.grow_by(note.silence, 0)
  }

  samples
}

// The proofs see only what goes through `put`. This sees all that `add` is given.
test "the file is the header, and then each scene's pause and notes" (
  loads: UpToThreeLoads,
  notes: ShortScore,
) {
  score = notes.map(((key, holds, rests)) => tune.WrittenNote { key, beats: 1 + holds, rests })
  dinner = Evening(
    Plot.of(loads.map(load => Guest { name: "Maud", excuse: "family", load })),
    tune.Tune { score, tempo: 1000 },
  )

  var samples = List<i16>()
  for at in 0..dinner.scene_count() { samples.extend(plain_samples(dinner.scene(at))) }

  expect file_of(dinner) == wav.header(44_100, samples.size) + wav.encode(samples)
}

test "a scene is its pause and notes, however brief they are" (
  loads: UpToThreeLoads,
  notes: FewNotes,
) {
  scene = Scene {
    event: :opening,
    pause: 8820,
    places: loads.map(load => some(load)),
    notes: notes.map(((key, ring, silence)) => Note { key, ring, silence }),
  }

  expect bytes_in(scene) == wav.encode(plain_samples(scene))
}

test "each note of a creep is the twang of a guest who sits there" {
  call = tune.parse("A2 - E3 . A3", 1000)
  dinner = Evening(script.parse("enter crab\ncreep crab@20"), call)
  var samples = List.filled(22_050, i16(0))
  for at, seat in [66, 43, 20] {
    partials = voicing.partials([guest.parse("crab@{seat}").load])
    note = call.notes()[at]
    samples.extend(twang.twang(partials, note.hertz(), note.ring))
    samples.grow_by(note.silence, 0)
  }

  start = 44 + 2 * (dinner.scene(0).length() + dinner.scene(1).length())
  expect file_of(dinner)[start..].starts_with(wav.encode(samples))
}

// The sound of the scene that ends a script, without its pause.
fn last_playing(directions: Str) -> List<u8> {
  story = script.parse(directions)
  scene = Evening(story, tune.parse("A2", 1000)).scene(story.cues.size - 1)
  bytes_in(scene)[2 * scene.pause..]
}

fn entrance(name: Str, load: Load, seat: Int) -> Text {
  "enter {name}@{seat},weight={load.grams},softness={load.softness}\n"
}

test "the same guests in the same seats sound the same, however they got there" (a: Load, b: Load) {
  direct = entrance("a", a, a.seat) + entrance("b", b, b.seat)
  roundabout = entrance("b", b, a.seat)
    + "enter sponge\n"
    + entrance("a", a, b.seat)
    + "move a@{a.seat}\nexit sponge\ncreep b@{b.seat}\n"
  expect last_playing(roundabout) == last_playing(direct)
  expect last_playing(roundabout + "exit a\nexit b") == last_playing("")
}

test "the limit goes by the real length, whatever tempo she starts with" {
  call = tune.parse("A2" + " .".repeat(299), 20)
  directions = "enter limpet\n" + "move limpet@50\n".repeat(60)
  expect length(Evening(script.parse(directions), call)) is none

  // The opening takes 901 seconds, twice, and each of the other 61 playings takes 19.
  pauses = 8820 + 24_255 + 60 * 22_050 + 66_150
  expect length(Evening(script.parse("tempo 1000\n" + directions), call))
    == pauses + (2 * 901 + 61 * 19) * 44_100
}
