import ./evening { Evening }
import ./plot { Event, Route }
import ./stalk { Load, Seat }
import ./tune { Note }

fn events_of(script: Str) -> List<Event> { parse(script).cues[1..].map(cue => cue.event) }

fn mistake_in(script: [u8]) -> Text {
  _ = parse(script) catch e { return "{e}" }
  "no mistake"
}

test "spaces, blank lines and comments are ignored, but their lines are counted" {
  script = "\u{feff}# Act one.\r\n\r\n \tenter \t crab@40 \r\n  # exit crab\n \nexit crab"
  expect parse(script) == parse("enter crab@40\nexit crab\n")
  expect mistake_in(script + "\nexit crab\ndance") == "line 7: nobody called 'crab' is aboard"
}

test "a name matches in any ASCII case, and with a space, a hyphen or an underscore" {
  entered = each("Aunt Zoë", "aunt-zoë", "AUNT_ZOë")
  script = "enter {entered}@5,weight=5,softness=5\nexit "
  expect events_of(script + each("aunt zoë", "Aunt-Zoë", "aunt_ZOë"))[1] == :departure(0)
  expect mistake_in(script + each("auntzoë", "aunt  zoë", "aunt", "aunt zoË"))
    .starts_with("line 2:")
}

test "a name means the earliest of those aboard" {
  expect events_of("enter crab\nenter limpet\nenter Crab@9\nexit crab\nenter crab\nexit crab")
      .filter(event => event is :departure(_))
    == [:departure(0), :departure(2)]
}

test "a mistake is explained" {
  expect mistake_in("dance crab")
    == "line 1: expected enter, exit, move, creep, pause or tempo, but found 'dance'"
  expect mistake_in("enter") == "line 1: a guest needs a name that can be printed"
  expect mistake_in("enter crab,weight=0")
    == "line 1: a weight is a whole number of grams from 1 to 500"
  expect mistake_in(concat(["#", [0xff], "\nenter ", [0xff]])) == "line 2: a script has to be UTF-8"
  wrong = each("exit", "exit limpet", "exit crab@88", "exitcrab", "Exit crab", "exit crab # Bye.")
  expect mistake_in("enter crab\n{wrong}").starts_with("line 2: ")
}

test "a move keeps a guest's place in the order, and may be to the seat that it has" {
  expect events_of(
    "enter crab@30\nenter crab\nmove CRAB @ 95\nmove crab@95\nexit crab\nmove crab@1"
  )[2..]
    == [
      :move(0, Route { from: 30, to: 95 }),
      :move(0, Route { from: 95, to: 95 }),
      :departure(0),
      :move(1, Route { from: 88, to: 1 }),
    ]
}

test "a move needs a guest who is aboard, and a seat" {
  expect mistake_in("enter crab\nmove crab") == "line 2: expected NAME@SEAT, as in crab@40"
  expect mistake_in("enter crab\nmove crab@{each("", "0", "101", "4@5", "40,weight=9")}")
    == "line 2: a seat is a whole number from 1 (the root) to 100 (the tip)"
  expect mistake_in("enter crab\n\n# He has gone by then.\nexit crab\nmove crab@40\ndance\n")
    == "line 5: nobody called 'crab' is aboard"
}

test "a pause belongs to the next direction alone" {
  script = "pause 2\n\n# Wait for it.\nenter crab\nenter crab\npause 0.5\nexit crab\nexit crab"
  expect parse(script).cues.map(cue => cue.pause) == [none, 88_200, none, 22_050, none]
}

test "a pause is any number of hundredths from 0.1 to 60 seconds" {
  for hundredths in 0..=6100 {
    expect parse_pause("{hundredths / 100}.{(hundredths % 100).zero_pad(2)}")
      == if 10 <= hundredths <= 6000 { some(441 * hundredths) } else { none }
  }

  expect ["0.1", "1.5", "60", "60.0"].map(text => parse_pause(text))
    == [4410, 66_150, 2_646_000, 2_646_000]
}

test "a pause that's out of range or oddly written is a mistake" {
  seconds = each("", "0", "61", ".5", "2.", "+2", "1.-5", "1.250", "1e1", "1.2.", "9".repeat(30))
  expect mistake_in("pause {seconds}\nenter crab")
    == "line 1: a pause is from 0.1 to 60 seconds, written like 2, 0.5 or 1.25"
}

test "a pause needs another kind of direction after it" {
  expect mistake_in("pause 1\n\npause 2{each("", "\nenter crab")}")
    == "line 3: a pause can't follow another"
  expect mistake_in("enter limpet\npause 2\n# Nothing follows.\n")
    == "line 2: a pause can't end the script"
  expect mistake_in("pause 1\ndance").starts_with("line 2: expected")
}

test "a tempo lasts until the next, and of two in a row the later counts" {
  script = "enter crab\ntempo 500\ntempo 30\nenter crab\nmove crab@5\ntempo\t090\ncreep crab@9"
  expect parse(script).cues.map(cue => cue.tempo) == [none, none, 30, 30, 90]
  expect parse(script + "\ntempo 20") == parse(script)
  expect parse("tempo 20") == parse("")
}

test "a tempo is any whole number from 20 to 1000" {
  for number in 0..=1100 {
    expect parse_tempo("{number}").map(tempo => Int(tempo))
      == if 20 <= number <= 1000 { some(number) } else { none }
  }
}

test "a tempo that's out of range or oddly written is a mistake, even if another replaces it" {
  number =
    each("", "19", "1001", "+90", "-90", "90.5", "9_0", "1e2", "90 90", "９０", "9".repeat(30))
  expect mistake_in("{each("enter crab", "pause 1")}\ntempo {number}\ntempo 90")
    == "line 2: a tempo is from 20 to 1000 beats a minute, written in digits alone"
}

test "a pause waits through any tempos for its direction" {
  expect parse("pause 2\ntempo 40\ntempo 90\nenter crab") == parse("tempo 90\npause 2\nenter crab")
  expect mistake_in("pause 1\ntempo 180\npause 2\nenter crab\n")
    == "line 3: a pause can't follow another"
  expect mistake_in("pause 1\nenter crab\npause 2\ntempo 180\ntempo 90\n")
    == "line 3: a pause can't end the script"
}

test "any odd character around a direction is a space or a mistake" {
  for code in 0..256 {
    odd = Char(u8(code))
    for line in ["{odd}", "{odd}é", "{odd}enter crab", "enter{odd}é"] {
      said = mistake_in(line)
      expect said == "no mistake" or said.starts_with("line ")
    }
  }
}

test "no bytes make the reader panic" (bytes: List<u8>, text: Text) {
  _ = mistake_in(bytes)
  start = each("", "enter ", "exit ", "move ", "move crab@", "pause ", "tempo ")
  _ = mistake_in("enter crab\n{start}{text}")
}

// With so few names, guests often share one.
table Name | entered: Str | called: Str {
  maud     | "Aunt Maud"  | "aunt_MAUD"
  bob      | "Bob"        | "bob"
}

type Hundredths = Int where 10 <= it <= 6000

type Step =
  | enter(Name, Load)
  | exit(Name)
  | move(Name, Seat)
  | creep(Name, Seat)
  | pause(Hundredths)
  | tempo(Tempo)

fn line_of(step: Step) -> Text {
  match step {
    :enter(name, load) =>
      "enter {name.entered}@{load.seat},weight={load.grams},softness={load.softness}"
    :exit(name) => "exit {name.called}"
    :move(name, seat) => "move {name.called}@{seat}"
    :creep(name, seat) => "creep {name.called}@{seat}"
    :pause(time) => "pause {time / 100}.{(time % 100).zero_pad(2)}"
    :tempo(tempo) => "tempo {tempo}"
  }
}

// A pause in samples, and then the notes, with what's on the stalk for each.
data Playing { pause: Int, notes: List<Note>, stalks: List<List<Load>> }

const first_tempo = 60

// "A2 - E3 . A3"
fn call_at(tempo: Tempo) -> List<Note> {
  beat = 2_646_000 / tempo
  [
    Note { key: 45, ring: 2 * beat, silence: 0 },
    Note { key: 52, ring: beat, silence: beat },
    Note { key: 57, ring: beat + 44_100, silence: 0 },
  ]
}

// The tickets' rules, written plainly, for a tune of three notes.
type Model {
  sitters: List<(Name, Load)> = [],
  pause: Int? = none,
  tempo: Tempo = first_tempo,
  played: List<Playing> = [
    Playing { pause: 8820, notes: call_at(first_tempo), stalks: [[], [], []] },
  ],
}

fn Model.stalk(self) -> List<Load> { @sitters.map(sitter => sitter.1) }

fn Model.earliest(self, name: Name) -> Int? { @sitters.find_where(sitter => sitter.0 == name) }

fn Model.play(edit self, usual_pause: Int, take notes: List<Note>, take stalks: List<List<Load>>) {
  pause = @pause.take() else usual_pause
  @played.push(Playing { pause, notes, stalks })
}

fn Model.allows(self, step: Step) -> Bool {
  match step {
    :enter(_, _) | :tempo(_) => true
    :exit(name) | :move(name, _) | :creep(name, _) => @earliest(name) is not none
    :pause(_) => @pause is none
  }
}

fn Model.follow(edit self, step: Step) {
  match step {
    :enter(name, load) => {
      @sitters.push((name, load))
      @play(22_050 + 2205 * load.grams.isqrt(), call_at(@tempo), List.filled(3, @stalk()))
    }
    :exit(name) => {
      _ = @sitters.remove(@earliest(name) else panic("it's allowed"))
      if @sitters.is_empty() {
        @play(66_150, call_at(first_tempo), [[], [], []])
      } else {
        @play(13_230, [Note { key: 45, ring: 26_460, silence: 0 }], [@stalk()])
      }
    }
    :move(name, to) | :creep(name, to) => {
      at = @earliest(name) else panic("it's allowed")
      from: Int = @sitters[at].1.seat
      var stalks = List<List<Load>>()
      for k in 1..=3 {
        way = if step is :creep(_, _) { (to - from).abs() * k / 3 } else { (to - from).abs() }
        @sitters[at].1.seat = if to < from { from - way } else { from + way }
        stalks.push(@stalk())
      }

      @play(22_050, call_at(@tempo), stalks)
    }
    :pause(time) => @pause = 441 * time
    :tempo(tempo) => @tempo = tempo
  }
}

test "any script is played as a plain model plays it" (steps: List<Step>) {
  var model = Model {}, script = "", line_number = 1, pause_line_number = 0
  for step in steps {
    if not model.allows(step) {
      expect mistake_in("{script}{line_of(step)}\ndance").starts_with("line {line_number}: ")
      continue
    }

    model.follow(step)
    script.add("{line_of(step)}\n")
    if step is :pause(_) { pause_line_number = line_number }
    line_number += 1
  }

  if model.pause is not none {
    expect mistake_in(script) == "line {pause_line_number}: a pause can't end the script"
    last = Step.enter(:bob, Load { grams: 1, softness: 0, seat: 1 })
    model.follow(last)
    script.add(line_of(last))
  }

  while not model.sitters.is_empty() { model.follow(:exit(model.sitters[0].0)) }

  dinner = Evening(parse(script), tune.parse("A2 - E3 . A3", first_tempo))
  expect model.played == List.filled_by(dinner.scene_count(), at => {
    scene = dinner.scene(at)
    stalks = List.filled_by(scene.notes.size, note => scene.loads_during(note))
    Playing { pause: scene.pause, notes: scene.notes, stalks }
  })
}

table LineEnd | text: Str {
  lf          | "\n"
  cr_lf       | "\r\n"
  cr          | "\r"
}

type Line = direction(Step) | comment | blank | spaces | nonsense

fn text_of(line: Line) -> Text {
  match line {
    :direction(step) => line_of(step)
    :comment => "# enter crab"
    :blank => ""
    :spaces => " \t"
    :nonsense => "dance"
  }
}

// The plot is all that the recording and the list know of a script.
test "any mix of line ends makes the same plot, or the same mistake on the same line" (
  lines: List<(Line, LineEnd)>,
  last: Line,
) {
  var mixed = "", plain = ""
  for (line, end) in lines {
    // An LF straight after a CR would be one line end with it, so that line gets a space.
    if line is :blank and end is :lf and mixed.ends_with("\r") { mixed.add(" ") }
    mixed.add(text_of(line) + end.text)
    plain.add(text_of(line) + "\n")

    said = mistake_in(plain + text_of(last))
    expect mistake_in(mixed + text_of(last)) == said
    if said == "no mistake" {
      expect parse(mixed + text_of(last)) == parse(plain + text_of(last))
    }
  }
}
