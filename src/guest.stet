// Who comes, and why each of them can't be eaten.
import random
import ./stalk { Grams, Load, Seat, Softness }
import ./timbre { Verdict }
import ./voicing

pub data Guest { name: Text, excuse: Text, load: Load }

// `effect` is what a species does to the tone, at its own weight and seat.
table Species  | effect: Verdict | grams: Grams | softness: Softness | seat: Seat | excuse: Str {
  limpet       | :sour           | 3            | 5                  | 70         | "all hat"
  barnacle     | :sour           | 2            | 0                  | 95         | "a small house with nobody worth having in it"
  brittle_star | :sour           | 6            | 12                 | 55         | "five arms and no middle to speak of"
  sea_spider   | :sour           | 4            | 8                  | 85         | "legs, joined to other legs"
  crab         | :gong           | 70           | 0                  | 88         | "armored, and pinches going down"
  giant_isopod | :gong           | 160          | 4                  | 65         | "a woodlouse that has let itself go"
  iron_snail   | :gong           | 45           | 2                  | 100        | "made partly of iron, which is cheating"
  urchin       | :gong           | 90           | 6                  | 45         | "tried one once"
  sea_cucumber | :thud           | 120          | 100                | 50         | "neither a cucumber nor food"
  sea_pig      | :thud           | 150          | 85                 | 60         | "no bacon whatsoever"
  hagfish      | :thud           | 110          | 90                 | 75         | "mostly slime, and makes more if asked"
  sponge       | :thud           | 130          | 85                 | 90         | "a cleaning product"
}

fn Species.guest(self) -> Guest {
  load = Load { grams: @grams, softness: @softness, seat: @seat }
  Guest { name: @name.replace("_", " "), excuse: @excuse, load }
}

// The guests who come when nobody else is asked.
pub fn regulars() -> List<Guest> {
  [Species.limpet.guest(), Species.crab.guest(), Species.sea_cucumber.guest()]
}

// Invites three to five guests. They come from mildest to worst, since nobody would notice a limpet
// after a sea cucumber.
pub fn invite(seed: Int) -> List<Guest> {
  var rng = random.new(seed), guests = List<Guest>()
  for effect in [Verdict.sour, Verdict.gong, Verdict.thud] {
    count = if effect is :thud { 1 } else { 1 + rng.below(2) }
    for species in rng.sample(Species.all.filter(one => one.effect == effect), count) {
      load = seated(species, guests.map(guest => guest.load), edit rng)
      guests.push(Guest { ..species.guest(), load })
    }
  }

  guests
}

// At some seats a guest does little, so an invited one shuffles about until it has its effect, and
// can be heard to. If the others have left it no such seat, it takes its usual one.
fn seated(species: Species, aboard: [Load], edit rng: random.Rng) -> Load {
  usual = Load { ..species.guest().load, grams: species.grams * (75 + rng.below(51)) / 100 }
  before = timbre.of(voicing.partials(aboard))
  var seats = List.filled_by(stalk.joint_count, at => at + 1)
  rng.shuffle(edit seats)
  for seat in seats {
    load = Load { ..usual, seat }
    after = timbre.of(voicing.partials(aboard + [load]))
    if after.verdict == species.effect and after.cents_flat > before.cents_flat + 10.0 {
      return load
    }
  }

  usual
}

pub type GuestError =
  | bad_name
  | bad_seat
  | bad_weight
  | bad_softness
  | bad_detail(Text)
  | stranger(Text)

pub GuestError is Shown {
  fn text(self) -> Text {
    match self {
      :bad_name => "a guest needs a name that can be printed"
      :bad_seat => "a seat is a whole number from 1 (the root) to 100 (the tip)"
      :bad_weight => "a weight is a whole number of grams from 1 to 500"
      :bad_softness => "a softness is a whole number from 0 (shell) to 100 (jelly)"
      :bad_detail(detail) => "expected weight=GRAMS or softness=N, but found '{detail}'"
      :stranger(name) => {
        known = Species.all.map(species => species.name.replace("_", "-")).join(", ")
        "she doesn't know '{name}'. Describe it, as in '{name}@60,weight=20,softness=10', or ask one of: {known}"
      }
    }
  }
}

// Reads NAME[@SEAT][,weight=GRAMS][,softness=N]. Only a known species can leave anything out.
pub fn parse(text: Str) -> Guest {
  parts = text.split(',').list()
  (written_name, written_seat) = parts[0].cut('@')
  name = written_name.trim()
  if name.is_empty() or name.char_list().any(c => c.is_unsafe_to_print()) {
    fail GuestError.bad_name
  }

  species = Species.from_name(key_of(name))
  var seat = species?.seat, grams = species?.grams, softness = species?.softness
  if written_seat is some(digits) { seat = parse_seat(digits) }
  for detail in parts[1..] {
    match detail.trim().cut('=') {
      ("weight", some(digits)) => grams = parse_number(digits, n => Grams.of(n), :bad_weight)
      ("softness", some(digits)) =>
        softness = parse_number(digits, n => Softness.of(n), :bad_softness)
      else => fail GuestError.bad_detail(detail)
    }
  }

  (some(g), some(s), some(at)) = (grams, softness, seat) else fail GuestError.stranger(name)
  load = Load { grams: g, softness: s, seat: at }
  if species is some(known) { return Guest { ..known.guest(), load } }
  Guest { name, excuse: "she doesn't eat strangers", load }
}

// Two names match if their keys are equal.
pub fn key_of(name: Str) -> Text { name.lower_ascii().replace(" ", "_").replace("-", "_") }

pub fn parse_seat(digits: Str) -> Seat { parse_number(digits, n => Seat.of(n), :bad_seat) }

fn parse_number<T>(digits: Str, in_range: fn(Int) -> T?, take error: GuestError) -> T {
  if digits.trim().to_int() is some(n) and in_range(n) is some(number) { return number }
  fail error
}
