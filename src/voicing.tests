import ./fixtures { Pile, hard, jelly, loads_of, partials_with }
import ./timbre

fn lowest(loads: [Load]) -> Partial { partials(loads)[0] }

test "the bare stalk rings in odd harmonics, a little stretched, and doesn't beat" {
  bare = partials([])
  expect bare[0].pitch == 1.0
  for mode in 0..mode_count { expect bare[2 * mode].pitch == bare[2 * mode + 1].pitch }
  for mode in 1..8 {
    expect 1.0 < bare[2 * mode].pitch / F64(2 * mode + 1) < 1.005
  }
}

test "the same weight flattens the pitch more at each seat nearer the tip" {
  pitches = [1, 25, 50, 75, 100].map(seat => lowest([hard(20, seat)]).pitch)
  for at in 1..pitches.size { expect pitches[at] < pitches[at - 1] }
}

test "a hard weight prolongs the ring, and a soft one cuts it short at the same pitch" {
  shell = lowest([hard(50, 80)])
  soft = lowest([jelly(50, 80)])
  expect shell.decay < lowest([]).decay < soft.decay
  expect shell.pitch == soft.pitch
}

test "a sea cucumber at seat 59 drags A2 down to 69 and 75 Hz, and soaks it up" {
  heard = partials([jelly(120, 59)])
  expect (110.0 * heard[0].pitch).is_near(68.92, 0.01) and heard[0].decay.is_near(64.59, 0.01)
  expect (110.0 * heard[1].pitch).is_near(75.04, 0.01) and heard[1].decay.is_near(58.35, 0.01)
}

test "the note has the pitch and the ring of each plane's lowest mode, if that lets it swing" (
  loads: List<Load>,
) {
  heard = partials(loads)
  for plane in Plane.all {
    mode = modes_in(plane, loads, 1)[0]
    decay = min(mode.decay, max(140.0 * mode.pitch, 8.0))
    expect heard
      .filter(partial => not partial.is_overtone)
      .any(partial => partial.pitch == mode.pitch and partial.decay == decay)
  }

  expect heard.count(partial => not partial.is_overtone) == 2
}

test "added weight raises no partial, and every partial dies away" (
  loads: List<Load>,
  added: Load,
) {
  before = partials(loads)
  for at, partial in partials(loads + [added]) {
    expect 0.0 < partial.pitch <= before[at].pitch
    expect partial.level.is_finite() and partial.decay >= 0.19
  }
}

fn lowest_is_loudest(loads: [Load]) -> Bool {
  heard = partials(loads)
  heard.all(partial => partial.level.abs() <= heard[0].level)
}

// The ear follows the loudest partial, so it would be no use if that one jumped up as the rest
// fell.
test "the lowest partial starts out the loudest" (loads: List<Load>) {
  expect lowest_is_loudest(loads)
}

test "a guest that resonates by the root doesn't shout down the note" {
  expect lowest_is_loudest([hard(63, 1)])
}

// Drawn loads seldom share a seat, and it takes a heap by the root to resonate with the note
// itself.
test "a heap on one seat doesn't make a higher partial the loudest" {
  expect lowest_is_loudest(List.filled(each(1..=30), hard(500, each(1..=4))))
}

// twang.tests listens to the first seconds of the samples, but a gong rings for much longer.
test "no overtone outlasts the note" (loads: List<Load>) {
  heard = partials(loads)
  pair = Plane.all.map(plane => modes_in(plane, loads, 1)[0].pitch)
  for partial in heard {
    expect pair.has(partial.pitch) or partial.decay >= heard[0].decay
  }
}

// No WAV file has room for 20,000 guests, so that's more than can be asked for.
type HugePiles = List<Pile<20_000>> where it.size <= 4

// The proof about overtones starts from a Voice's ranges, and a stalk outside them would panic.
fn expect_well_in_range(loads: [Load]) {
  for plane in Plane.all {
    voice = voice_of(plane, loads)
    expect voice[0].level >= 0.29
    expect voice.all(mode => mode.level.abs() <= 25.0 and 0.19 <= mode.decay <= 1e6)
  }
}

test "any piles leave the modes well inside the ranges that are checked" (piles: HugePiles) {
  expect_well_in_range(loads_of(piles))
}

test "the greatest piles, and those that resonate, leave the modes well inside their ranges" {
  by_root = List.filled(each(100, 20_000), hard(500, each(1, 2, 75)))
  by_tip = List.filled(each(1, 200, 20_000), each(hard(500, 100), jelly(500, 100)))
  expect_well_in_range(by_root + by_tip)
}

test "a pile on every seat leaves the modes well inside their ranges" {
  count = each(1, 200)
  step = each(1, 2, 7)
  piles = List.filled_by(100 / step, at => Pile<200> { count, load: hard(500, 100 - at * step) })
  expect_well_in_range(loads_of(piles))
}

fn note_half(pitch: F64, level: F64, decay: F64) -> Partial {
  Partial { pitch, level, decay, is_overtone: false }
}

fn overtone(pitch: F64, level: F64, decay: F64) -> Partial {
  Partial { pitch, level, decay, is_overtone: true }
}

// The proof is that overtones are turned down far enough, which silence would be too.
test "an overtone is turned down only as far as it has to be" {
  lowest = note_half(pitch: 1.0, level: 1.0, decay: 3.0)
  expect limited_overtones(lowest, [
    overtone(pitch: 3.0, level: 1.0, decay: 1.0),
    overtone(pitch: 3.4, level: -0.5, decay: 5.0),
    overtone(pitch: 4.0, level: -0.7, decay: 4.0),
  ])
    == [
      overtone(pitch: 3.0, level: 0.5, decay: 4.0),
      overtone(pitch: 3.4, level: -0.25, decay: 5.0),
      overtone(pitch: 4.0, level: -0.7, decay: 4.0),
    ]
}

test "the note's higher half is turned down only as far as it has to be, and keeps its ring" {
  lowest = note_half(pitch: 1.0, level: 1.0, decay: 4.0)
  (level, decay, kept) = each((0.7, 4.0, 0.7), (1.5, 5.0, 0.8), (0.7, 2.0, 0.4))
  expect limited_higher_half(lowest, note_half(1.1, level, decay)) == note_half(1.1, kept, decay)
}

// The proofs let the note's higher half off the overtones' limits, since it's so near the lower.
test "the note's pair are within two and a half semitones" (piles: HugePiles) {
  [nod, sway] = Plane.all.map(plane => modes_in(plane, loads_of(piles), 1)[0].pitch)
    else panic("there are two planes")
  expect nod <= sway <= nod * (2.5 / 12.0).exp2()
}

test "focusing leaves the bare stalk, sour notes and gongs as they are" {
  listed = partials_with(
    each("", "limpet", "brittle-star sea-spider", "crab", "limpet crab", "giant-isopod iron-snail")
  )
  expect focused(listed) == listed
}

test "a thud's lower half takes over from its higher, and its overtones are left as they are" {
  listed = partials_with(each("sea-cucumber", "sea-pig@26", "limpet crab sea-cucumber"))
  heard = focused(listed)
  expect 0.0 < heard[1].level < 0.01 * heard[0].level
  expect (heard[0].level + heard[1].level).is_near(listed[0].level + listed[1].level, 1e-12)
  expect heard[2..] == listed[2..]
  expect timbre.of(heard) == timbre.of(listed)
}

test "an overtone close to a deep thud is turned down, but not silenced, and keeps its phase" {
  lowest = note_half(pitch: 0.3, level: 1.0, decay: 40.0)
  close = overtone(pitch: 0.5, level: -0.4, decay: 60.0)
  expect focused([lowest, close])[1].level.is_near(-0.038, 0.001)
}

// The guest list goes by the partials before they're put in focus.
test "a twang still rings about as long as the list says" (loads: List<Load>) {
  listed = partials(loads)
  seconds = timbre.of(listed).ring_seconds
  expect timbre.of(focused(listed)).ring_seconds.is_near(seconds, max(0.1, 0.2 * seconds))
}
