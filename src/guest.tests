import ./voicing

test "a known species needs only its name" {
  expect parse(each("sea-cucumber", "Sea Cucumber", " sea_cucumber "))
    == Species.sea_cucumber.guest()
}

test "any of a species' numbers can be changed" {
  expect parse("crab@12").load == Load { grams: 70, softness: 0, seat: 12 }
  expect parse("crab, softness=40, weight=9").load == Load { grams: 9, softness: 40, seat: 88 }
}

test "a stranger is whatever it's said to be" (load: Load) {
  guest = parse("Aunt Zoë@{load.seat},weight={load.grams},softness={load.softness}")
  expect guest.name == "Aunt Zoë" and guest.load == load
}

test "a stranger needs all three numbers" {
  expect parse(
    each("crob", "crob@5,weight=3", "crob@5,softness=3", "crob,weight=3,softness=3")
  ) fails :stranger(_)
}

test "mistakes are refused" {
  expect parse(
    each("", " @4", "a\nb@4,weight=1,softness=1", "a\tb@4,weight=1,softness=1")
  ) fails :bad_name
  expect parse("crab@{each("", "0", "101", "1.5", "tip")}") fails :bad_seat
  expect parse("crab,weight={each("0", "-3", "501")}") fails :bad_weight
  expect parse("crab,softness={each("-1", "101")}") fails :bad_softness
  expect parse("crab,{each("", "weight", "color=red")}") fails :bad_detail(_)
}

test "no text makes the reader panic" (text: Text) {
  _ = parse(text) catch _ { return }
}

test "a seed invites three to five different guests" (seed: Int) {
  guests = invite(seed)
  names = guests.map(guest => guest.name)
  expect 3 <= names.size <= 5 and Set.of(names).size == names.size

  // They come from mildest to worst, and are near their own weights.
  kinds = names.map(name => Species.from_name(name.replace(" ", "_")) else panic("it's known"))
  effects = kinds.map(species => species.effect.name).join(" ")
  expect [
    "sour gong thud",
    "sour sour gong thud",
    "sour gong gong thud",
    "sour sour gong gong thud",
  ].has(effects)
  for at, guest in guests {
    expect 3 * kinds[at].grams / 4 <= guest.load.grams <= 5 * kinds[at].grams / 4
    expect guest.load.softness == kinds[at].softness
  }
}

test "each invited guest can be heard to arrive" (seed: Int) {
  loads = invite(seed).map(guest => guest.load)
  flat =
    List.filled_by(loads.size + 1, count => timbre.of(voicing.partials(loads[..count])).cents_flat)
  for at in 0..loads.size { expect flat[at + 1] > flat[at] + 10.0 }
}

// Someone may have kept a seed that they liked.
test "a seed invites the guests that it always has" {
  expect invite(7).map(one => "{one.name} {one.load.grams} g at {one.load.seat}")
    == ["barnacle 2 g at 78", "sea spider 3 g at 76", "urchin 71 g at 90", "hagfish 103 g at 36"]
}

test "every species gets invited by some seed" {
  names =
    List.filled_by(50, seed => invite(seed)).flat_map(guests => guests.map(guest => guest.name))
  expect Set.of(names).size == Species.all.size
}

test "each species has its effect at its usual seat" {
  species = each(Species.all)
  expect timbre.of(voicing.partials([species.guest().load])).verdict == species.effect
}
