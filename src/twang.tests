import math { tau }
import ./fixtures { OneToFourLoads, Pile, hard, jelly, loads_of }
import ./listener { strength_of }
import ./stalk { Load }

fn pure(pitch: F64) -> Partial {
  Partial { pitch, level: 1.0, decay: 0.0, is_overtone: false }
}

fn loudest(samples: [i16]) -> Int { samples.map(sample => Int(sample).abs()).max() else 0 }

test "a steady partial rings at the note times its pitch" {
  samples = twang([pure(1.5)], 200.0, 2 * sample_rate)
  var rises = 0
  for at in sample_rate / 2..3 * sample_rate / 2 {
    if samples[at] < 0 <= samples[at + 1] { rises += 1 }
  }

  expect rises == 300
}

test "the blocks follow the plain formula" {
  var wave = List.filled(9001, 0.0)
  add_sine(edit wave, Sine { speed: tau * 770.0, level: -0.5, decay: 9.0 })
  for at, value in wave {
    time = F64(at) / 44100.0
    turns = 770.0 * (time + 0.00075 * (1.0 - (-40.0 * time).exp()))
    expect value.is_near(-0.5 * (-9.0 * time).exp() * (tau * turns).cos(), 3e-4)
  }
}

test "a partial that's too high to record is left out" {
  expect twang([pure(1.0), pure(30.0)], 1000.0, 2000) == twang([pure(1.0)], 1000.0, 2000)
  expect twang([pure(1.0), pure(18.1)], 1000.0, 2000) == twang([pure(1.0)], 1000.0, 2000)
  expect twang([pure(1.0), pure(17.9)], 1000.0, 2000) != twang([pure(1.0)], 1000.0, 2000)
}

fn settled_seconds(at: Int) -> F64 {
  F64(at) / 44100.0 + 0.00075 * (1.0 - (-40.0 * F64(at) / 44100.0).exp())
}

// The sharp start settles in straight lines, one for each block.
fn plain_clock(at: Int) -> F64 {
  start = at - at % block_size
  from = settled_seconds(start)
  to = settled_seconds(start + block_size)
  from + (to - from) * F64(at % block_size) / F64(block_size)
}

// One sample of a twang, before its level is set, with a sine and an exponential for each partial.
fn plain_sample(partials: [Partial], hertz: F64, at: Int, length: Int) -> F64 {
  time = F64(at) / 44100.0
  clock = plain_clock(at)
  pull = partials.filter(partial => partial.pitch * hertz < 18_000.0).sum(partial => {
    turns = max(hertz * partial.pitch, 3.0) * clock
    partial.level * (-partial.decay * time).exp() * (tau * turns).cos()
  })

  rise = min(F64(at) / 88.0, 1.0)
  fall = min(F64(length - 1 - at) / F64(length / 8), 1.0)
  pull * (pi / 2.0 * rise).sin().powi(2) * (pi / 2.0 * fall).sin().powi(2)
}

type Hertz = Int where 32 <= it <= 1976  // From C1 to B6.

// The proofs about pitch end at the partials, so this checks that they're all that's played.
test "a twang is the plain sum of the stalk's partials, in focus" (
  loads: List<Load>,
  hertz: Hertz,
) {
  partials = voicing.partials(loads)
  focused = voicing.focused(partials)
  plain = List.filled_by(6000, at => plain_sample(focused, F64(hertz), at, 6000))
  peak = plain.map(value => value.abs()).max() else panic("there are samples")
  for at, sample in twang(partials, F64(hertz), 6000) {
    expect F64(sample).is_near(29_000.0 * plain[at] / peak, 1.2)  // A sample is rounded toward 0.
  }
}

test "silence stays silent" {
  expect twang([], 110.0, 3) == [0, 0, 0]
  expect twang([pure(1.0)], 110.0, 0).is_empty()
}

test "any loads make a twang that starts and ends at rest, with no flat top" (loads: List<Load>) {
  samples = twang(voicing.partials(loads), 220.0, 4000)
  expect samples[0] == 0 and samples[3999] == 0
  expect loudest(samples) == peak_level
  expect samples.count(sample => Int(sample).abs() == peak_level) <= 2
}

// The listener measures the samples a frame at a time. It's told only at which pitches to listen.
const frame_size = 2048

// Expects the note to be the strongest tone in each frame, until the twang has fallen by 60 dB or
// three seconds are up. The note is tuned to 220 Hz, so that a frame is long enough to tell it from
// its overtones.
fn expect_note_is_strongest(loads: [Load]) {
  partials = voicing.partials(loads)
  hertz = 220.0 / partials[0].pitch
  samples = twang(partials, hertz, 3 * sample_rate)
  window = List.filled_by(frame_size, at => 1.0 - (tau * F64(at) / F64(frame_size)).cos())

  // The sway carries 3/4 of the weight, so it's at most the root of 4/3 above the nod.
  tones = partials.map(partial => partial.pitch * hertz).filter(tone => tone < 18_000.0)
  note_tones = tones.filter(tone => tone < 220.0 * 1.155)
  overtones = tones[note_tones.size..]
  beat_hertz = tones[1] - tones[0]

  var last_heard = 0.0
  for start in 0..samples.size - frame_size by frame_size {
    if loudest(samples[start..start + frame_size]) < peak_level / 1000 { return }

    frame = List.filled_by(frame_size, at => F64(samples[start + at]) * window[at])
    note = note_tones.map(tone => strength_of(frame, tone)).max() else panic("there's a note")
    seconds = seconds_at(start + frame_size / 2)
    is_heard = overtones.all(tone => strength_of(frame, tone) <= note)
    if is_heard { last_heard = seconds }

    // Only a dip may hide the note, while its pair are out of step, and only briefly.
    expect is_heard or (tau * beat_hertz * seconds).cos() < 0.0
    expect seconds - last_heard < 1.0 / 3.0
  }
}

test "whoever is aboard, no overtone in the samples is stronger than the note" (loads: List<Load>) {
  expect_note_is_strongest(loads)
}

test "no one guest, at any seat, makes an overtone stronger than the note" (load: Load) {
  expect_note_is_strongest([load])
}

test "an overtone's pair, which ring as one, don't shout down a note whose pair are apart" {
  expect_note_is_strongest([hard(500, 100), hard(each(30, 500), each(1, 5))])
}

test "an overtone doesn't take over in the long dip of a slow beat" {
  expect_note_is_strongest([hard(each(70, 160), each(1..=8))])
}

type Piles = List<Pile<400>> where it.size <= 3

test "piles of guests don't make an overtone stronger than the note" (piles: Piles) {
  expect_note_is_strongest(loads_of(piles))
}

test "a pile by the root that resonates with a guest at the tip doesn't drown the note" {
  expect_note_is_strongest(
    List.filled(each(20, 60, 80, 100, 120, 160), hard(500, 1)) + [hard(each(100, 500), 100)]
  )
}

type KeyFromA2 = Int where 45 <= it <= 95         // From A2 to B6.
type Ring = Int where 14_700 <= it <= 4 * 14_700  // From a third of a second.

fn hertz_of(key: KeyFromA2) -> F64 { 110.0 * (F64(key - 45) / 12.0).exp2() }
fn sharpened(hertz: F64, cents: F64) -> F64 { hertz * (cents / 1200.0).exp2() }

fn heard_hertz(loads: [Load], key: KeyFromA2, ring: Size) -> F64 {
  listener.strongest_hertz(twang(voicing.partials(loads), hertz_of(key), ring))
}

const a2: KeyFromA2 = 45
const two_seconds = 2 * sample_rate

test "a sea cucumber that joins a heap by the root doesn't lift the tune" {
  heap = List.filled(6, hard(500, 2))
  expect heard_hertz(heap + [jelly(120, 2)], a2, two_seconds) <= heard_hertz(heap, a2, two_seconds)
}

// A heap resonates with the note when its grams times its seat come to a few thousand, which drawn
// loads all but never do.
test "a guest that joins a heap which resonates with the note doesn't lift the tune" {
  seat = each(1, 2, 4)
  heap = List.filled(each(8, 12, 16) / seat, hard(500, seat))
  newcomer = Load { grams: each(20, 120), softness: each(0, 100), seat }
  expect heard_hertz(heap + [newcomer], a2, two_seconds) <= heard_hertz(heap, a2, two_seconds)
}

fn expect_no_lift(take aboard: List<Load>, arrivals: [Load], key: KeyFromA2, ring: Size = 14_700) {
  var before = heard_hertz(aboard, key, ring)
  for newcomer in arrivals {
    aboard.push(newcomer)
    after = heard_hertz(aboard, key, ring)
    expect after <= sharpened(before, 25.0)
    before = after
  }
}

test "whoever is aboard, no arrival lifts a whole twang's strongest tone" (
  piles: Piles,
  arrivals: OneToFourLoads,
  key: KeyFromA2,
  ring: Ring,
) {
  set_time_limit(120s)
  expect_no_lift(loads_of(piles), arrivals, key, ring)
}

// The strongest tone jumps at a tipping point, which one drawn arrival seldom crosses. A queue of
// them goes all the way from a ring to a thud.
test "no guest in a queue of soft ones lifts a whole twang's strongest tone" {
  set_time_limit(120s)
  queue = List.filled(12, jelly(each(5, 40), each(4, 12, 25)))
  expect_no_lift([hard(each(1, 20), 100)], queue, each(45, 69, 95))
}

// The strongest tone can't jump far if it never strays from the lowest partial, which is proved not
// to rise. The sharp start alone can be worth half a semitone.
test "a note that can be heard has its strongest tone at its lowest partial" (
  piles: Piles,
  loads: OneToFourLoads,
  key: KeyFromA2,
  ring: Ring,
) {
  set_time_limit(120s)
  aboard = loads_of(piles) + loads
  lowest = voicing.partials(aboard)[0].pitch * hertz_of(key)
  if lowest >= 20.0 {
    expect sharpened(lowest, -50.0) <= heard_hertz(aboard, key, ring) <= sharpened(lowest, 70.0)
  }
}

// A search for the worst arrivals found these, each of which is a tipping point of another kind.
test "a high note's sharp start doesn't tip it over to its higher half" {
  expect_no_lift([Load { grams: 14, softness: 50, seat: 100 }], List.filled(12, jelly(3, 15)), 92)
}

test "a short, deep note doesn't tip over to an overtone that's close above it" {
  expect_no_lift(
    List.filled(100, hard(500, 4)) + List.filled(2, hard(499, 100)),
    [hard(456, 73)],
    a2,
  )
}

test "an overtone that comes close doesn't drag a deep thud up" {
  expect_no_lift(
    List.filled(19, jelly(500, 3)) + List.filled(19, jelly(464, 2)),
    [jelly(131, 78)],
    a2,
  )
}

test "a soft guest doesn't lift a deep gong by blurring its two halves together" {
  expect_no_lift(
    List.filled(40, hard(500, 100)) + List.filled(2, hard(482, 35)),
    [jelly(463, 94)],
    a2,
    39_340,
  )
}

test "a hard guest doesn't lift a heap of jelly by letting it swing" {
  expect_no_lift(List.filled(26, jelly(500, 91)), List.filled(4, hard(500, 100)), a2)
}

test "no weight drags a note so low that its strongest tone flickers between 0 Hz and a swing" {
  expect_no_lift(List.filled(1164, hard(500, 100)), List.filled(20, hard(500, 55)), a2)
}
