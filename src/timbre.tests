import ./fixtures { partials_with }
import ./guest
import ./voicing

fn heard(guests: Str) -> Timbre { of(partials_with(guests)) }

test "the bare stalk is lovely" {
  expect heard("").verdict == :lovely and heard("").cents_flat == 0.0
}

test "a limpet makes it slightly sour" {
  expect heard("limpet").verdict == :sour and 20.0 < heard("limpet").cents_flat < 50.0
}

test "a crab near the tip makes it a gong, which rings longer" {
  gong = heard("{each("", "limpet")} crab@{each(80, 88, 100)}")
  expect gong.verdict == :gong and gong.ring_seconds > 1.5 * heard("").ring_seconds
}

test "a sea cucumber in the middle makes it a thud" {
  expect heard("{each("", "limpet crab")} sea-cucumber@{each(40..=60)}").verdict == :thud
}

test "the seat matters as much as the guest" {
  expect heard("limpet@2").verdict == :lovely

  // By the root a crab hardly moves the lowest mode, but it has a mode of its own among the
  // overtones.
  expect heard("crab@2").verdict == :clang and heard("crab@2").cents_flat < 5.0
  expect heard("sea-cucumber@1").verdict != :thud
}

test "a seed's evening goes from sour, by way of a gong, to a thud" (seed: Int) {
  loads = guest.invite(seed).map(one => one.load)
  expect of(voicing.partials(loads[..1])).verdict == :sour
  expect of(voicing.partials(loads[..loads.size - 1])).verdict == :gong
  expect of(voicing.partials(loads)).verdict == :thud
}

// Each of these once sent a sponge that was too light to muffle two heavy guests.
test "a seed with two heavy gongs still ends in a thud" {
  loads = guest.invite(each(194, 494, 742)).map(one => one.load)
  expect of(voicing.partials(loads)).verdict == :thud
}

test "a heap of jelly is a thud, however far it drags the note down" {
  expect heard("sea-cucumber@{each(10, 100)},weight=500 ".repeat(each(1, 10, 40, 1000))).verdict
    == :thud
}
