// The loads that the tests put on the stalk, whether they're written out or drawn.
import ./guest
import ./stalk { Grams, Load, Partial, Seat }
import ./voicing

pub fn hard(grams: Grams, seat: Seat) -> Load { Load { grams, softness: 0, seat } }
pub fn jelly(grams: Grams, seat: Seat) -> Load { Load { grams, softness: 100, seat } }

// The guests are written as for --guest, with spaces between them.
pub fn partials_with(guests: Str) -> List<Partial> {
  voicing.partials(guests.words().list().map(text => guest.parse(text).load))
}

pub type UpToThreeLoads = List<Load> where it.size <= 3
pub type UpToFourLoads = List<Load> where it.size <= 4
pub type OneToFourLoads = List<Load> where 1 <= it.size <= 4

// Many of one guest. Drawn loads seldom share a seat, and so never get as heavy as a crowd can.
pub data Pile<most> { count: Int, load: Load } where 1 <= count <= most

pub fn loads_of<most>(piles: [Pile<most>]) -> List<Load> {
  piles.flat_map(pile => List.filled(pile.count, pile.load))
}
