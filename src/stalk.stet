// The one simulated stalk: a hundred joints of a gram each, with the lure at the tip. Its modes
// are worked out here, from the loads that sit on it, and voicing.stet shapes them for the ear.
part promises/stalk, proof_steps/stalk

import ./resonance { Rate, Weight }

pub const joint_count = 100

pub type Grams = Int where 1 <= it <= 500
pub type Softness = Int where 0 <= it <= 100      // From shell to jelly.
pub type Seat = Int where 1 <= it <= joint_count  // From the root to the tip.

// All that the stalk knows of a guest.
pub data Load { grams: Grams, softness: Softness, seat: Seat }

// The stalk swings in two planes at once. A guest is carried whole when it nods, but rolls a little
// when it sways. So the planes agree on a bare stalk, and beat against each other on a loaded one.
pub table Plane | quarters_carried: Int | loudness: F64 {
  nod           | 4                     | 0.6
  sway          | 3                     | 0.4
}

pub data Partial {
  pitch: F64,         // As a multiple of the bare stalk's lowest frequency.
  level: F64,         // At the moment of release. Its sign is its phase.
  decay: F64,         // The level is multiplied by e^-decay each second.
  is_overtone: Bool,  // The note is the lowest mode of each plane, and the rest are overtones.
}

// Weights are in quarter grams. The lure stretches the overtones a little, which makes them glassy.
const joint_weight = 4
const lure_weight = 12

// She pulls the stalk aside at this seat, and lets go.
const plucked_seat = 76

// Returns a plane's first modes, the lowest first. Each level is the mode's pull on her skull, as a
// share of the pull that she gave the stalk.
pub fn modes_in(plane: Plane, loads: [Load], count: Size) -> List<Partial> {
  claim result.size == count
  claim every mode, partial in result { identical(partial.pitch, pitch_of(plane, loads, mode)) }
  claim has_note_first(result)

  bare_rate = resonance.rate_of(weights_in(plane, []), 0)
  weights = weights_in(plane, loads)
  jelly = jelly_in(plane, loads)
  List.filled_by(count, mode => {
    rate = resonance.rate_of(weights, mode)
    pitch = (F64(rate) / F64(bare_rate)).sqrt()
    swings = unit_swings(weights, rate)
    level = swings[index_of(plucked_seat)] * swings[index_of(1)] * F64(resonance.one) / F64(rate)
    Partial { pitch, level, decay: decay_of(weights, jelly, swings, pitch), is_overtone: mode > 0 }
  })
}

// Lists of joints run from the tip to the root.
fn index_of(seat: Seat) -> Size { joint_count - seat }

fn weights_in(plane: Plane, loads: [Load]) -> List<Weight> {
  claim result == chain_of(plane, loads)

  var weights = List<Weight>.filled_by(joint_count, at => own_weight(at))
  for done, load in loads {
    invariant every at in 0..joint_count { weights[at] == weight_at(plane, loads[..done], at) }

    weights[index_of(load.seat)] += load.grams * plane.quarters_carried
  }

  weights
}

// These are whole numbers, so that the order of the loads can't change the rounding.
fn jelly_in(plane: Plane, loads: [Load]) -> List<Int> {
  claim result == range_list(0, joint_count).map(at => jelly_on(plane, loads, joint_count - at))

  var jelly = List.filled(joint_count, 0)
  for done, load in loads {
    invariant every at in 0..joint_count {
      jelly[at] == jelly_on(plane, loads[..done], joint_count - at)
    }

    jelly[index_of(load.seat)] += load.grams * plane.quarters_carried * load.softness
      * load.softness
  }

  jelly
}

fn own_weight(at: Int) -> Weight {
  if at == 0 { joint_weight + lure_weight } else { joint_weight }
}

// Scales a mode's shape so that weight times swing squared is each joint's share of its energy.
fn unit_swings(weights: [Weight], rate: Rate) -> List<F64> {
  swings = resonance.swings_of(weights, rate)
  var energy = 0.0
  for at, swing in swings { energy += F64(weights[at]) * swing * swing }
  swings.map(swing => swing / energy.sqrt())
}

// Each thing on the stalk soaks up a mode in proportion to its share of the mode's motion. So a
// soft guest takes nothing from a mode that leaves its seat still, and a hard one is a flywheel.
// This is only the stalk's own decay: voicing then hurries an overtone that would outlast the note.
fn decay_of(weights: [Weight], jelly: [Int], swings: [F64], pitch: F64) -> F64 {
  stalk_loss = 1.2 + 0.3 * pitch
  shell_loss = 0.2
  jelly_loss = 90.0 + 30.0 * pitch * pitch

  var decay = 0.0
  for at, swing in swings {
    loss = F64(own_weight(at)) * stalk_loss
      + F64(weights[at] - own_weight(at)) * shell_loss
      + F64(jelly[at]) / 1e4 * jelly_loss
    decay += loss * swing * swing
  }

  decay
}
