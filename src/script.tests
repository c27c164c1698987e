import ./plot { Event, Route }

fn events_of(script: Str) -> List<Event> { parse(script).cues[1..].map(cue => cue.event) }

fn mistake_in(script: [u8]) -> Text {
  _ = parse(script) catch e { return "{e}" }
  "no mistake"
}

test "spaces, blank lines and comments are ignored, but their lines are counted" {
  script = "\u{feff}# Act one.\r\n\r\n \tenter \t crab@40 \r\n  # exit crab\n \nexit crab"
  expect parse(script) == parse("enter crab@40\nexit crab\n")
  expect mistake_in(script + "\nexit crab\ndance") == "line 7: nobody called 'crab' is aboard"
}

test "a name matches in any ASCII case, and with a space, a hyphen or an underscore" {
  entered = each("Aunt Zoë", "aunt-zoë", "AUNT_ZOë")
  script = "enter {entered}@5,weight=5,softness=5\nexit "
  expect events_of(script + each("aunt zoë", "Aunt-Zoë", "aunt_ZOë"))[1] == :departure(0)
  expect mistake_in(script + each("auntzoë", "aunt  zoë", "aunt", "aunt zoË"))
    .starts_with("line 2:")
}

test "a name means the earliest of those aboard" {
  expect events_of("enter crab\nenter limpet\nenter Crab@9\nexit crab\nenter crab\nexit crab")
      .filter(event => event is :departure(_))
    == [:departure(0), :departure(2)]
}

test "a mistake is explained" {
  expect mistake_in("dance crab")
    == "line 1: expected enter, exit, move, creep or pause, but found 'dance'"
  expect mistake_in("enter") == "line 1: a guest needs a name that can be printed"
  expect mistake_in("enter crab,weight=0")
    == "line 1: a weight is a whole number of grams from 1 to 500"
  expect mistake_in(concat(["#", [0xff], "\nenter ", [0xff]])) == "line 2: a script has to be UTF-8"
  wrong = each("exit", "exit limpet", "exit crab@88", "exitcrab", "Exit crab", "exit crab # Bye.")
  expect mistake_in("enter crab\n{wrong}").starts_with("line 2: ")
}

test "a move keeps a guest's place in the order, and may be to the seat that it has" {
  expect events_of(
    "enter crab@30\nenter crab\nmove CRAB @ 95\nmove crab@95\nexit crab\nmove crab@1"
  )[2..]
    == [
      :move(0, Route { from: 30, to: 95 }),
      :move(0, Route { from: 95, to: 95 }),
      :departure(0),
      :move(1, Route { from: 88, to: 1 }),
    ]
}

test "a move needs a guest who is aboard, and a seat" {
  expect mistake_in("enter crab\nmove crab") == "line 2: expected NAME@SEAT, as in crab@40"
  expect mistake_in("enter crab\nmove crab@{each("", "0", "101", "4@5", "40,weight=9")}")
    == "line 2: a seat is a whole number from 1 (the root) to 100 (the tip)"
  expect mistake_in("enter crab\n\n# He has gone by then.\nexit crab\nmove crab@40\ndance\n")
    == "line 5: nobody called 'crab' is aboard"
}

test "a pause belongs to the next direction alone" {
  script = "pause 2\n\n# Wait for it.\nenter crab\nenter crab\npause 0.5\nexit crab\nexit crab"
  expect parse(script).cues.map(cue => cue.pause) == [none, 88_200, none, 22_050, none]
}

test "a pause is any number of hundredths from 0.1 to 60 seconds" {
  for hundredths in 0..=6100 {
    expect parse_pause("{hundredths / 100}.{(hundredths % 100).zero_pad(2)}")
      == if 10 <= hundredths <= 6000 { some(441 * hundredths) } else { none }
  }

  expect ["0.1", "1.5", "60", "60.0"].map(text => parse_pause(text))
    == [4410, 66_150, 2_646_000, 2_646_000]
}

test "any other pause is a mistake" {
  seconds = each("", "0", "61", ".5", "2.", "+2", "1.-5", "1.250", "1e1", "1.2.", "9".repeat(30))
  expect mistake_in("pause {seconds}\nenter crab")
    == "line 1: a pause is from 0.1 to 60 seconds, written like 2, 0.5 or 1.25"
}

test "a pause needs another kind of direction after it" {
  expect mistake_in("pause 1\n\npause 2{each("", "\nenter crab")}")
    == "line 3: a pause can't follow another"
  expect mistake_in("enter limpet\npause 2\n# Nothing follows.\n")
    == "line 2: a pause can't end the script"
  expect mistake_in("pause 1\ndance").starts_with("line 2: expected")
}

test "no bytes make the reader panic" (bytes: List<u8>, text: Text) {
  _ = mistake_in(bytes)
  _ = mistake_in("enter crab\n{each("", "enter ", "exit ", "move ", "move crab@", "pause ")}{text}")
}
