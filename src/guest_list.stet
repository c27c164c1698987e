// The printed guest list, which follows the recording scene by scene.
import ./evening { Evening, Scene }
import ./guest { Guest }
import ./stalk { Load, joint_count }
import ./timbre { Timbre }
import ./twang { sample_rate }

pub fn text(dinner: Evening) -> Text {
  var page = "NOBODY EDIBLE CAME\n", elapsed = 0
  for at in 0..dinner.scene_count() {
    scene = dinner.scene(at)
    page.add(
      "\n{clock(elapsed).pad_start(5)}  {lines_of(scene, dinner.guests).join("\n       ")}\n"
    )
    elapsed += scene.length()
  }

  page + "\n{clock(elapsed).pad_start(5)}  Guests: {dinner.guests.size}. Edible: 0.\n"
}

fn lines_of(scene: Scene, guests: [Guest]) -> List<Text> {
  heard = timbre.of(stalk.partials(scene.loads))
  match scene.event {
    :opening => ["She calls dinner.", "{picture([])}  {description(heard)}"]
    :arrival(who) => [
      "Enter {introduction(guests[who])}.",
      "Inedible: {guests[who].excuse}.",
      "{picture(scene.loads)}  {description(heard)}",
    ]
    :departure(who) => {
      action = if scene.loads.is_empty() {
        "She waits, and calls dinner."
      } else {
        "She tries a note."
      }

      ["Exit {guests[who].name}. {action}", "{picture(scene.loads)}  {description(heard)}"]
    }
  }
}

fn introduction(guest: Guest) -> Text {
  "{guest.name} ({guest.load.grams} g, softness {guest.load.softness}), taking seat {guest.load.seat}"
}

fn description(heard: Timbre) -> Text {
  cents = heard.cents_flat.round().to_int() else panic("a pitch is above zero")
  tuning = match cents {
    0 => "in tune"
    1..=99 => "{cents.with_noun("cent", "cents")} flat"
    else => "{((cents + 50) / 100).with_noun("semitone", "semitones")} flat"
  }

  "{heard.verdict.description}: {tuning}, rings {heard.ring_seconds.to_fixed(1)} s"
}

const seats_per_cell = 5

// Draws her, the stalk and the lure, with a lump for the weight on each stretch of it.
fn picture(loads: [Load]) -> Text {
  var grams = List.filled(joint_count / seats_per_cell, 0)
  for load in loads { grams[(load.seat - 1) / seats_per_cell] += load.grams }
  "><(((\">{grams.map(total => lump(total)).join("")}*"
}

table lump(grams: Int) -> Str {
  0       => "-"
  1..=19  => "o"
  20..=99 => "O"
  else    => "@"
}

fn clock(samples: Int) -> Text {
  seconds = samples / sample_rate
  "{seconds / 60}:{(seconds % 60).zero_pad(2)}"
}
