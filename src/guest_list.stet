// The printed guest list, which follows the recording scene by scene.
part promises/guest_list

import ./evening { Evening, Scene }
import ./guest { Guest }
import ./plot
import ./recording
import ./stalk { Load, joint_count }
import ./timbre { Timbre }
import ./twang { sample_rate }
import ./voicing

pub fn text(dinner: Evening) -> Text {
  // Every guest is on the list, as inedible.
  claim every guest in dinner.plot.guests { lists_as_inedible(result.bytes, guest) }
  claim result.ends_with("  Guests: {dinner.plot.guests.size}. Edible: 0.\n")

  // An entry's time is the number of samples before its scene's pause, and the last is all of them.
  claim result.bytes
    == entries_before(dinner, dinner.scene_count())
      + total_of(dinner.plot.guests.size, recording.sound_of(dinner).size).bytes

  var page = "NOBODY EDIBLE CAME\n", elapsed = 0
  for at in 0..dinner.scene_count() {
    invariant elapsed == recording.sound_before(dinner, at).size
    invariant page.bytes == entries_before(dinner, at)
    invariant every who, guest in dinner.plot.guests {
      if who < plot.places_of(dinner.plot.cues[..at]).size { lists_as_inedible(page.bytes, guest) }
    }

    scene = dinner.scene(at)
    page.add(entry_of(scene, dinner.plot.guests, elapsed))
    elapsed += scene.length()
  }

  page + total_of(dinner.plot.guests.size, elapsed)
}

fn total_of(guest_count: Size, elapsed: Int) -> Text {
  "\n{clock(elapsed).pad_start(5)}  Guests: {guest_count}. Edible: 0.\n"
}

fn entry_of(scene: Scene, guests: [Guest], elapsed: Int) -> Text {
  claim if scene.event is :arrival(who, _) { lists_as_inedible(result.bytes, guests[who]) }

  time = "\n{clock(elapsed).pad_start(5)}  "
  lines = lines_of(scene, guests).join("\n       ")
  prove if scene.event is :arrival(who, _) { lines.bytes.starts_with(notice_of(guests[who])) }
  "{time}{lines}\n"
}

fn lines_of(scene: Scene, guests: [Guest]) -> List<Text> {
  claim if scene.event is :arrival(who, _) {
    result.size == 3
      and result[0].bytes == entrance_of(guests[who])
      and result[1].bytes == refusal_of(guests[who])
  }

  loads = scene.loads()
  news: List<Text> = match scene.event {
    :opening => ["She calls dinner."]
    :arrival(who, _) => ["Enter {introduction(guests[who])}.", "Inedible: {guests[who].excuse}."]
    :departure(who) => {
      action = if loads.is_empty() { "She waits, and calls dinner." } else { "She tries a note." }
      ["Exit {guests[who].name}. {action}"]
    }
    :move(who, route) => {
      verb = if route.is_creep { "creeps" } else { "moves" }
      ["Now {guests[who].name} {verb} from seat {route.from} to {route.to}."]
    }
  }

  news + [stalk_line(loads)]
}

fn stalk_line(loads: [Load]) -> Text {
  "{picture(loads)}  {description(timbre.of(voicing.partials(loads)))}"
}

fn introduction(guest: Guest) -> Text {
  "{guest.name} ({guest.load.grams} g, softness {guest.load.softness}), taking seat {guest.load.seat}"
}

fn description(heard: Timbre) -> Text {
  cents = heard.cents_flat.round().to_int() else panic("a pitch is above zero")
  tuning = match cents {
    0 => "in tune"
    1..=99 => "{cents.with_noun("cent", "cents")} flat"
    else => "{((cents + 50) / 100).with_noun("semitone", "semitones")} flat"
  }

  "{heard.verdict.description}: {tuning}, rings {heard.ring_seconds.to_fixed(1)} s"
}

const seats_per_cell = 5

// Draws her, the stalk and the lure, with a lump for the weight on each stretch of it.
fn picture(loads: [Load]) -> Text {
  var grams = List.filled(joint_count / seats_per_cell, 0)
  for load in loads { grams[(load.seat - 1) / seats_per_cell] += load.grams }
  "><(((\">{grams.map(total => lump(total)).join("")}*"
}

table lump(grams: Int) -> Str {
  0       => "-"
  1..=19  => "o"
  20..=99 => "O"
  else    => "@"
}

fn clock(samples: Int) -> Text {
  seconds = samples / sample_rate
  "{seconds / 60}:{(seconds % 60).zero_pad(2)}"
}
