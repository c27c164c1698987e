// Turns partials into the samples of one twang.
import math { pi }
import ./stalk { Partial }
import ./voicing { Sine }

pub const sample_rate = 44_100

// Each twang peaks here, a decibel below the most that a sample can hold.
pub const peak_level = 29_000

// A stalk that's pulled aside is tighter, so each twang starts a little sharp and then settles.
const sharpness = 0.03
const settling_seconds = 0.025

// The fade in takes 2 ms. She stills the stalk over the last eighth of the twang.
const attack_samples = 88

// She tenses the stalk until, if it were bare, it would ring at `hertz`.
pub fn twang(partials: [Partial], hertz: F64, length: Size) -> List<i16> {
  claim result.size == length
  claim every sample in result { -peak_level <= sample <= peak_level }

  var wave = List.filled(length, 0.0)
  for sine in voicing.sines(partials, hertz) { add_sine(edit wave, sine) }

  leveled(List.filled_by(length, at => fixed_point(wave[at] * envelope(at, length))))
}

// Sines and exponentials are slow, so they're only worked out once for each block of samples.
const block_size = 32

// This is far below the smallest step of a sample.
const inaudible_level = 1e-7

fn add_sine(edit wave: [F64], sine: Sine) {
  shrink = (-sine.decay / F64(sample_rate)).exp()
  for start in 0..wave.size by block_size {
    level = sine.level * (-sine.decay * seconds_at(start)).exp()
    if level.abs() < inaudible_level { return }

    phase = sine.speed * stalk_seconds_at(start)
    step = (sine.speed * stalk_seconds_at(start + block_size) - phase) / F64(block_size)
    turn_x = shrink * step.cos()
    turn_y = shrink * step.sin()
    var x = level * phase.cos(), y = level * phase.sin()
    for at in start..min(start + block_size, wave.size) {
      wave[at] += x
      next_x = x * turn_x - y * turn_y
      y = x * turn_y + y * turn_x
      x = next_x
    }
  }
}

fn seconds_at(sample: Int) -> F64 { F64(sample) / F64(sample_rate) }

// The stalk's own clock runs fast for as long as it's sharp.
fn stalk_seconds_at(sample: Int) -> F64 {
  seconds = seconds_at(sample)
  seconds + sharpness * settling_seconds * (1.0 - (-seconds / settling_seconds).exp())
}

// Starts and ends at zero, so that a twang doesn't click against its neighbors.
fn envelope(at: Int, length: Size) -> F64 {
  fade(at, attack_samples) * fade(length - 1 - at, length / 8)
}

fn fade(from_edge: Int, span: Int) -> F64 {
  if from_edge >= span { 1.0 } else { 0.5 - 0.5 * (pi * F64(from_edge) / F64(span)).cos() }
}

type Fixed = Int where -(1 << 47) <= it <= 1 << 47

fn fixed_point(value: F64) -> Fixed {
  (value * 1e9).to_int(-(1 << 47), 1 << 47)
    else panic("a stalk's pull is within 100,000 times hers")
}

// Scales a whole wave by one factor, so that however loud it was, no crest is cut off.
fn leveled(wave: [Fixed]) -> List<i16> {
  claim result.size == wave.size
  claim every sample in result { -peak_level <= sample <= peak_level }
  claim every at in 0..wave.size { result[at] == wave[at] * peak_level / peak_of(wave) }

  peak = peak_of(wave)
  wave.map(value => i16(value * peak_level / peak))
}

// The peak of silence is 1, so that it can be divided by.
fn peak_of(wave: [Fixed]) -> Int {
  claim result >= 1 and every value in wave { value.abs() <= result }
  claim result == 1 or any value in wave { value.abs() == result }

  var peak = 1
  for value in wave { peak = max(peak, value.abs()) }
  peak
}
