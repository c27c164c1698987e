// The step from the solver's whole-number rates to pitches.
part of stalk

// Two rates that differ at all differ by more than a division and a root can round away.
proof fn rounding_keeps_order(low: Rate, high: Rate, bare: Rate) {
  require 1 <= low <= high <= 2 * resonance.one, 1 <= bare

  claim (F64(low) / F64(bare)).sqrt() <= (F64(high) / F64(bare)).sqrt()
}
