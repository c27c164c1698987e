import ./listener { strength_of }
import ./stalk { Grams, Load, Seat }

fn hard(grams: Grams, seat: Seat) -> Load { Load { grams, softness: 0, seat } }
fn pure(pitch: F64, decay: F64 = 0.0) -> Partial { Partial { pitch, level: 1.0, decay } }
fn loudest(samples: [i16]) -> Int { samples.map(sample => Int(sample).abs()).max() else 0 }

test "a steady partial rings at the note times its pitch" {
  samples = twang([pure(1.5)], 200.0, 2 * sample_rate)
  var rises = 0
  for at in sample_rate / 2..3 * sample_rate / 2 {
    if samples[at] < 0 <= samples[at + 1] { rises += 1 }
  }

  expect rises == 300
}

test "the blocks follow the plain formula" {
  var wave = List.filled(9001, 0.0)
  add_partial(edit wave, Partial { pitch: 7.0, level: -0.5, decay: 9.0 }, 110.0)
  for at, value in wave {
    time = F64(at) / 44100.0
    turns = 770.0 * (time + 0.00075 * (1.0 - (-40.0 * time).exp()))
    expect value.is_near(-0.5 * (-9.0 * time).exp() * (tau * turns).cos(), 3e-4)
  }
}

test "a partial that's too high to record is left out" {
  expect twang([pure(1.0), pure(30.0)], 1000.0, 2000) == twang([pure(1.0)], 1000.0, 2000)
  expect twang([pure(1.0), pure(18.1)], 1000.0, 2000) == twang([pure(1.0)], 1000.0, 2000)
  expect twang([pure(1.0), pure(17.9)], 1000.0, 2000) != twang([pure(1.0)], 1000.0, 2000)
}

fn settled_seconds(at: Int) -> F64 {
  F64(at) / 44100.0 + 0.00075 * (1.0 - (-40.0 * F64(at) / 44100.0).exp())
}

// The sharp start settles in straight lines, one for each block.
fn plain_clock(at: Int) -> F64 {
  start = at - at % block_size
  from = settled_seconds(start)
  to = settled_seconds(start + block_size)
  from + (to - from) * F64(at % block_size) / F64(block_size)
}

// One sample of a twang, before its level is set, with a sine and an exponential for each partial.
fn plain_sample(partials: [Partial], hertz: F64, at: Int, length: Int) -> F64 {
  time = F64(at) / 44100.0
  clock = plain_clock(at)
  pull = partials.filter(partial => partial.pitch * hertz < 18_000.0).sum(partial => {
    partial.level * (-partial.decay * time).exp() * (tau * hertz * partial.pitch * clock).cos()
  })

  rise = min(F64(at) / 88.0, 1.0)
  fall = min(F64(length - 1 - at) / F64(length / 8), 1.0)
  pull * (pi / 2.0 * rise).sin().powi(2) * (pi / 2.0 * fall).sin().powi(2)
}

type Hertz = Int where 32 <= it <= 1976  // From C1 to B6.

// The proofs about pitch end at the partials, so this checks that they're all that's played.
test "a twang is the plain sum of the stalk's partials" (loads: List<Load>, hertz: Hertz) {
  partials = stalk.partials(loads)
  plain = List.filled_by(6000, at => plain_sample(partials, F64(hertz), at, 6000))
  peak = plain.map(value => value.abs()).max() else panic("there are samples")
  for at, sample in twang(partials, F64(hertz), 6000) {
    expect F64(sample).is_near(29_000.0 * plain[at] / peak, 1.2)  // A sample is rounded toward 0.
  }
}

test "silence stays silent" {
  expect twang([], 110.0, 3) == [0, 0, 0]
  expect twang([pure(1.0)], 110.0, 0).is_empty()
}

test "any loads make a twang that starts and ends at rest, with no flat top" (loads: List<Load>) {
  samples = twang(stalk.partials(loads), 220.0, 4000)
  expect samples[0] == 0 and samples[3999] == 0
  expect loudest(samples) == peak_level
  expect samples.count(sample => Int(sample).abs() == peak_level) <= 2
}

// The listener measures the samples a frame at a time. It's told only at which pitches to listen.
const frame_size = 2048

// Expects the note to be the strongest tone in each frame, until the twang has fallen by 60 dB or
// three seconds are up. The note is tuned to 220 Hz, so that a frame is long enough to tell it from
// its overtones.
fn expect_note_is_strongest(loads: [Load]) {
  partials = stalk.partials(loads)
  hertz = 220.0 / partials[0].pitch
  samples = twang(partials, hertz, 3 * sample_rate)
  window = List.filled_by(frame_size, at => 1.0 - (tau * F64(at) / F64(frame_size)).cos())

  // The sway carries 3/4 of the weight, so it's at most the root of 4/3 above the nod.
  tones = partials.map(partial => partial.pitch * hertz).filter(tone => tone < highest_hertz)
  note_tones = tones.filter(tone => tone < 220.0 * 1.155)
  overtones = tones[note_tones.size..]
  beat_hertz = tones[1] - tones[0]

  var last_heard = 0.0
  for start in 0..samples.size - frame_size by frame_size {
    if loudest(samples[start..start + frame_size]) < peak_level / 1000 { return }

    frame = List.filled_by(frame_size, at => F64(samples[start + at]) * window[at])
    note = note_tones.map(tone => strength_of(frame, tone)).max() else panic("there's a note")
    seconds = seconds_at(start + frame_size / 2)
    is_heard = overtones.all(tone => strength_of(frame, tone) <= note)
    if is_heard { last_heard = seconds }

    // Only a dip may hide the note, while its pair are out of step, and only briefly.
    expect is_heard or (tau * beat_hertz * seconds).cos() < 0.0
    expect seconds - last_heard < 1.0 / 3.0
  }
}

test "whoever is aboard, no overtone in the samples is stronger than the note" (loads: List<Load>) {
  expect_note_is_strongest(loads)
}

test "nor does any one guest, at any seat, make an overtone stronger than the note" (load: Load) {
  expect_note_is_strongest([load])
}

test "an overtone's pair, which ring as one, don't shout down a note whose pair are apart" {
  expect_note_is_strongest([hard(500, 100), hard(each(30, 500), each(1, 5))])
}

test "an overtone doesn't take over in the long dip of a slow beat" {
  expect_note_is_strongest([hard(each(70, 160), each(1..=8))])
}

type PileSize = Int where 1 <= it <= 400
type Piles = List<(Load, PileSize)> where it.size <= 3

// Drawn loads seldom share a seat, and so never get as heavy as a crowd can.
test "nor do piles of guests make an overtone stronger than the note" (piles: Piles) {
  expect_note_is_strongest(piles.flat_map(((load, count)) => List.filled(count, load)))
}

test "nor does a pile by the root that resonates with a guest at the tip" {
  expect_note_is_strongest(
    List.filled(each(20, 60, 80, 100, 120, 160), hard(500, 1)) + [hard(each(100, 500), 100)]
  )
}

// The strongest tone in two seconds of A2, heard as a whole, to a quarter of a hertz. It listens
// from 70 to 120 Hz, which is where the note lies when the guests are by the root.
fn strongest_hertz(loads: [Load]) -> F64 {
  wave = twang(stalk.partials(loads), 110.0, 2 * sample_rate).map(sample => F64(sample))
  tones = List.filled_by(200, at => 70.0 + F64(at) / 4.0)
  tones.max_by(tone => strength_of(wave, tone)) else panic("there are tones")
}

test "a sea cucumber that joins a heap by the root doesn't lift the tune" {
  heap = List.filled(6, hard(500, 2))
  cucumber = Load { grams: 120, softness: 100, seat: 2 }
  expect strongest_hertz(heap + [cucumber]) <= strongest_hertz(heap)
}

// A heap resonates with the note when its grams times its seat come to a few thousand, which drawn
// loads all but never do.
test "nor does any guest that joins a heap which resonates with the note" {
  seat = each(1, 2, 4)
  heap = List.filled(each(8, 12, 16) / seat, hard(500, seat))
  newcomer = Load { grams: each(20, 120), softness: each(0, 100), seat }
  expect strongest_hertz(heap + [newcomer]) <= strongest_hertz(heap)
}
