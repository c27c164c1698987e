// Says in a word what a set of partials sounds like. This only describes the sound, and has no part
// in making it.
import ./stalk { Partial }

pub table Verdict | description: Str {
  lovely          | "lovely"
  sour            | "sour"
  gong            | "a gong"
  clang           | "a clang"
  plunk           | "a plunk"
  thud            | "a thud"
}

pub data Timbre { verdict: Verdict, cents_flat: F64, ring_seconds: F64 }

// The partials are the stalk's, so they come lowest first, with two for each mode.
pub fn of(partials: [Partial]) -> Timbre {
  cents_flat = cents(1.0 / partials[0].pitch)
  ring_seconds = ring_of(partials)
  clash = clash_of(partials)
  verdict: Verdict = if ring_seconds < 0.5 {
    :thud
  } else if ring_seconds < 1.2 {
    :plunk
  } else if clash > 200.0 {
    if cents_flat > 200.0 { :gong } else { :clang }
  } else if max(clash, cents_flat) > 8.0 {
    :sour
  } else {
    :lovely
  }

  Timbre { verdict, cents_flat, ring_seconds }
}

fn cents(ratio: F64) -> F64 { 1200.0 * ratio.log2() }

// How far the first overtones stray from the bare stalk's 3, 5 and 7, in cents.
fn clash_of(partials: [Partial]) -> F64 {
  var worst = 0.0
  for mode in 1..=3 {
    worst =
      max(worst, cents(partials[2 * mode].pitch / partials[0].pitch / F64(2 * mode + 1)).abs())
  }

  worst
}

// How long the sound takes to fall by 30 dB, to a hundredth of a second.
fn ring_of(partials: [Partial]) -> F64 {
  faint = power_at(partials, 0.0) / 1000.0
  var hundredths = 1
  while power_at(partials, F64(hundredths) / 100.0) > faint { hundredths += 1 }
  F64(hundredths) / 100.0
}

fn power_at(partials: [Partial], seconds: F64) -> F64 {
  partials.sum(partial => (partial.level * (-partial.decay * seconds).exp()).powi(2))
}
