import ./fixtures { partials_with }
import ./stalk { Load }
import ./timbre
import ./voicing

test "the bare stalk, sour notes and gongs are left as they are" {
  partials = partials_with(
    each("", "limpet", "brittle-star sea-spider", "crab", "limpet crab", "giant-isopod iron-snail")
  )
  expect focused(partials) == partials
}

test "a thud's lower half takes over from its higher, and its overtones are left as they are" {
  partials = partials_with(each("sea-cucumber", "sea-pig@26", "limpet crab sea-cucumber"))
  heard = focused(partials)
  expect 0.0 < heard[1].level < 0.01 * heard[0].level
  expect (heard[0].level + heard[1].level).is_near(partials[0].level + partials[1].level, 1e-12)
  expect heard[2..] == partials[2..]
  expect timbre.of(heard) == timbre.of(partials)
}

test "an overtone close to a deep thud is turned down, but not silenced, and keeps its phase" {
  lowest = Partial { pitch: 0.3, level: 1.0, decay: 40.0 }
  overtone = Partial { pitch: 0.5, level: -0.4, decay: 60.0, is_overtone: true }
  expect focused([lowest, overtone])[1].level.is_near(-0.038, 0.001)
}

// The guest list goes by the stalk's own partials.
test "a twang still rings about as long as the list says" (loads: List<Load>) {
  partials = voicing.partials(loads)
  listed = timbre.of(partials).ring_seconds
  expect timbre.of(focused(partials)).ring_seconds.is_near(listed, max(0.1, 0.2 * listed))
}
