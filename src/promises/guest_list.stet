// What the guest list is claimed to say.
part of guest_list

// The title and the first entries, each timed by the recording. A call that panics prints no list.
spec fn entries_before(dinner: Evening, scenes: Int) -> [u8] {
  if scenes <= 0 or scenes > dinner.scene_count() { return "NOBODY EDIBLE CAME\n".bytes }
  start = recording.sound_before(dinner, scenes - 1).size
  if start <= Int.max_value()
      and entry_of(dinner.scene(scenes - 1), dinner.plot.guests, start) returns entry {
    return entries_before(dinner, scenes - 1) + entry.bytes
  }

  []
}

// The claims spell out the words for themselves, so that a slip in the code can't change both.
spec fn entrance_of(guest: Guest) -> [u8] {
  Load { grams, softness, seat } = guest.load
  "Enter {guest.name} ({grams} g, softness {softness}), taking seat {seat}.".bytes
}

spec fn refusal_of(guest: Guest) -> [u8] { "Inedible: {guest.excuse}.".bytes }

spec fn notice_of(guest: Guest) -> [u8] {
  entrance_of(guest) + "\n       ".bytes + refusal_of(guest)
}

spec fn lists_as_inedible(page: [u8], guest: Guest) -> Bool {
  opaque
  page.contains(notice_of(guest))
}
