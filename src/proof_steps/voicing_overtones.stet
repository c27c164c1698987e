// The proof that overtones which add up to one tone stay under the limit together. A *band* is the
// partials from some base pitch up to 1.16 times that.
part of voicing

spec fn share_of(together: F64, limit: F64) -> F64 {
  opaque
  if together > limit { limit / together } else { 1.0 }
}

spec fn are_tame(partials: [Partial]) -> Bool {
  partials.size <= 64 and every partial in partials { is_tame(partial) }
}

spec fn is_in_band(base: F64, partial: Partial) -> Bool { base <= partial.pitch <= 1.16 * base }

proof fn limits_are_met(lowest: Partial, raw: [Partial], kept: [Partial]) {
  require is_audible(lowest), is_tame(lowest), are_tame(raw), kept.size == raw.size
  require every at in 0..raw.size {
    share = share_of(level_near(raw[at], raw), 0.75 * lowest.level)
    identical(kept[at].pitch, raw[at].pitch)
      and identical(kept[at].level, raw[at].level * share)
      and 4.0 / 3.0 * lowest.decay <= kept[at].decay <= 2e9
  }

  claim are_under(kept, lowest)
  claim every one in kept { is_weaker(one, lowest) }

  limit = 0.75 * lowest.level
  prove every base in kept { level_from(base.pitch, kept) <= limit + 1e-9 } by {
    band_stays_under(raw, kept, base.pitch, limit)
  }

  prove every at in 0..kept.size { kept[at].level.abs() <= limit + 1e-9 } by {
    one_stays_under(raw, at, limit)
  }

  prove every one in kept { is_weaker(one, lowest) } by { under_is_weaker(one, lowest) }
}

// Each member of a band counts all the others as its neighbors, so it's turned down at least as far
// as the whole band has to be.
proof fn band_stays_under(raw: [Partial], kept: [Partial], base: F64, limit: F64) {
  require are_tame(raw), kept.size == raw.size, 1e-9 <= base <= 1e9, 0.01 <= limit <= 100.0
  require every at in 0..raw.size {
    identical(kept[at].pitch, raw[at].pitch)
      and identical(kept[at].level, raw[at].level * share_of(level_near(raw[at], raw), limit))
  }

  claim level_from(base, kept) <= limit + 1e-9

  band_is_bounded(raw, base)
  band = level_from(base, raw)
  share = share_of(band, limit)
  share_meets_limit(band, limit)
  prove every at in 0..raw.size {
    if is_in_band(base, raw[at]) { kept[at].level.abs() <= (raw[at].level * share).abs() }
  } by {
    if is_in_band(base, raw[at]) {
      neighbors_cover_band(raw, raw[at], base)
      more_neighbors_turn_it_lower(raw[at].level, band, level_near(raw[at], raw), limit)
    }
  }

  band_is_scaled(raw, kept, base, share)
}

proof fn share_meets_limit(together: F64, limit: F64) {
  require 0.0 <= together <= 1e8, 0.01 <= limit <= 100.0

  claim 0.0 <= share_of(together, limit) <= 1.0
  claim share_of(together, limit) * together <= limit + 1e-12
}

proof fn band_is_bounded(partials: [Partial], base: F64) {
  require are_tame(partials)

  claim 0.0 <= level_from(base, partials) <= F64(partials.size) * 2e5

  if partials.size > 0 { band_is_bounded(partials[..partials.size - 1], base) }
}

proof fn neighbors_cover_band(partials: [Partial], member: Partial, base: F64) {
  require are_tame(partials), is_tame(member), 1e-9 <= base <= 1e9, is_in_band(base, member)

  claim 0.0 <= level_from(base, partials) <= level_near(member, partials)
  claim level_near(member, partials) <= F64(partials.size) * 2e5

  if partials.last() is some(last) {
    neighbors_cover_band(partials[..partials.size - 1], member, base)
    prove if is_in_band(base, last) { is_one_tone(member, last) }
  }
}

proof fn more_neighbors_turn_it_lower(level: F64, band: F64, together: F64, limit: F64) {
  require level.abs() <= 1e5, 0.0 <= band <= together <= 1e8, 0.01 <= limit <= 100.0

  claim (level * share_of(together, limit)).abs() <= (level * share_of(band, limit)).abs()

  smaller_share_is_quieter(level, share_of(together, limit), share_of(band, limit))
}

proof fn smaller_share_is_quieter(level: F64, small: F64, large: F64) {
  require level.abs() <= 1e5, 0.0 <= small <= large <= 1.0

  claim (level * small).abs() <= (level * large).abs()
}

proof fn band_is_scaled(raw: [Partial], kept: [Partial], base: F64, share: F64) {
  require are_tame(raw), kept.size == raw.size, 0.0 <= share <= 1.0
  require share * level_from(base, raw) <= 101.0
  require every at in 0..raw.size {
    identical(kept[at].pitch, raw[at].pitch)
      and if is_in_band(base, raw[at]) { kept[at].level.abs() <= (raw[at].level * share).abs() }
  }

  claim 0.0 <= level_from(base, kept) <= share * level_from(base, raw) + F64(raw.size) * 1e-12

  if raw.size > 0 {
    last = raw.size - 1
    band_is_bounded(raw[..last], base)
    band_is_scaled(raw[..last], kept[..last], base, share)
    counts = is_in_band(base, raw[last])
    adding_rounds_little(
      level_from(base, raw[..last]),
      level_from(base, kept[..last]),
      if counts { raw[last].level } else { 0.0 },
      if counts { kept[last].level.abs() } else { 0.0 },
      share,
      last,
    )
  }
}

proof fn adding_rounds_little(raw: F64, kept: F64, level: F64, added: F64, share: F64, count: Int) {
  require 0.0 <= raw <= 1e8, level.abs() <= 1e5, 0.0 <= share <= 1.0, 0 <= count <= 64
  require 0.0 <= kept <= share * raw + F64(count) * 1e-12, 0.0 <= added <= (level * share).abs()
  require share * (raw + level.abs()) <= 101.0

  claim 0.0 <= kept + added <= share * (raw + level.abs()) + F64(count + 1) * 1e-12
}

proof fn one_stays_under(raw: [Partial], at: Size, limit: F64) {
  require are_tame(raw), at < raw.size, 0.01 <= limit <= 100.0

  claim (raw[at].level * share_of(level_near(raw[at], raw), limit)).abs() <= limit + 1e-9

  is_its_own_neighbor(raw, raw[at], at)
}

proof fn is_its_own_neighbor(partials: [Partial], member: Partial, at: Size) {
  require are_tame(partials), is_tame(member)

  claim 0.0 <= level_near(member, partials) <= F64(partials.size) * 2e5
  claim if at < partials.size and identical(partials[at], member) {
    member.level.abs() <= level_near(member, partials)
  }

  if partials.size > 0 {
    is_its_own_neighbor(partials[..partials.size - 1], member, at)
  }
}

proof fn under_is_weaker(overtone: Partial, lowest: Partial) {
  require is_audible(lowest), is_tame(lowest), is_under(overtone, lowest), overtone.decay <= 2e9

  claim is_weaker(overtone, lowest)
}
