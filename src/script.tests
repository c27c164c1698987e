import ./plot { Event }

fn events_of(script: Str) -> List<Event> { parse(script).cues[1..].map(cue => cue.event) }

fn mistake_in(script: [u8]) -> Text {
  _ = parse(script) catch e { return "{e}" }
  "no mistake"
}

test "spaces, blank lines and comments are ignored, but their lines are counted" {
  script = "\u{feff}# Act one.\r\n\r\n \tenter \t crab@40 \r\n  # exit crab\n \nexit crab"
  expect parse(script) == parse("enter crab@40\nexit crab\n")
  expect mistake_in(script + "\nexit crab\ndance") == "line 7: nobody called 'crab' is aboard"
}

test "a name matches in any ASCII case, and with a space, a hyphen or an underscore" {
  entered = each("Aunt Zoë", "aunt-zoë", "AUNT_ZOë")
  script = "enter {entered}@5,weight=5,softness=5\nexit "
  expect events_of(script + each("aunt zoë", "Aunt-Zoë", "aunt_ZOë"))[1] == :departure(0)
  expect mistake_in(script + each("auntzoë", "aunt  zoë", "aunt", "aunt zoË"))
    .starts_with("line 2:")
}

test "a name means the earliest of those aboard" {
  expect events_of("enter crab\nenter limpet\nenter Crab@9\nexit crab\nenter crab\nexit crab")
      .filter(event => event is :departure(_))
    == [:departure(0), :departure(2)]
}

test "a mistake is explained" {
  expect mistake_in("dance crab") == "line 1: expected enter or exit, but found 'dance'"
  expect mistake_in("enter") == "line 1: a guest needs a name that can be printed"
  expect mistake_in("enter crab,weight=0")
    == "line 1: a weight is a whole number of grams from 1 to 500"
  expect mistake_in(concat(["#", [0xff], "\nenter ", [0xff]])) == "line 2: a script has to be UTF-8"
  wrong = each("exit", "exit limpet", "exit crab@88", "exitcrab", "Exit crab", "exit crab # Bye.")
  expect mistake_in("enter crab\n{wrong}").starts_with("line 2: ")
}

test "no bytes make the reader panic" (bytes: List<u8>, text: Text) {
  _ = mistake_in(bytes)
  _ = mistake_in("enter crab\n{each("", "enter ", "exit ")}{text}")
}
