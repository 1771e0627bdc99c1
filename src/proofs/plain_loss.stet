part of leaks

// Why `first_loss` misses no plain loss, though it tries only one earlier reading in each band of
// temperature: that one is always as good a witness as any other in its band.

// A sound tire may lose all of its air in this many microseconds, which is 100 weeks.
const seepage_time = 60_480_000_000_000

// At `now`, `held` vouches for as much air as `other` does, to within rounding, even if `other` had
// the seepage of the fullest reading taken off.
spec fn stands_in_for(held: Reading, other: Reading, full: Int, now: Moment) -> Bool {
  seepage_time * least_air(held) - held.air() * (now - held.time).micros()
    >= seepage_time * (least_air(other) - 2) - full * (now - other.time).micros()
}

spec fn is_covered(
  fullest: Map<Int, Int>,
  readings: [Reading],
  other: Reading,
  full: Int,
  now: Moment,
) -> Bool {
  fullest.get(other.temperature / temperature_band) is some(held)
    and 0 <= held < readings.size
    and stands_in_for(readings[held], other, full, now)
}

proof fn seepage_in_micros(air: Air, span: Duration) {
  require span >= 0s
  claim seepage_time * seepage(air, span)
    <= air * span.micros()
    < seepage_time * (seepage(air, span) + 2)
}

proof fn still_stands_in(held: Reading, other: Reading, full: Int, then: Moment, now: Moment) {
  claim if held.air() <= full and then <= now and stands_in_for(held, other, full, then) {
    stands_in_for(held, other, full, now)
  }
}

proof fn stand_in_shows_the_loss(
  held: Reading,
  before: Reading,
  after: Reading,
  full: Int,
  noise_margin: Int,
) {
  require held.time <= after.time, held.air() <= full, before.air() <= full, after.air() <= full
  require (held.temperature - before.temperature).abs() < temperature_band
  require stands_in_for(held, before, full, after.time),
    is_plain_loss(before, after, full, noise_margin)
  claim excess_loss(held, after, noise_margin) > widest_outside_effect

  seepage_in_micros(held.air(), after.time - held.time)
  apart = (after.temperature - before.temperature).abs()
  prove held.air() * (after.temperature - held.temperature).abs() <= full * (apart + 4000)
  prove 500_000 * (least_air(held) - after.air() - reading.sure_loss(held, after))
    <= full * (apart + after.warmth + 2400)
}

pub proof fn plain_beside_less_air(
  before: Reading,
  after: Reading,
  full: Int,
  less: Int,
  noise_margin: Int,
) {
  claim if 0 <= less <= full and is_plain_loss(before, after, full, noise_margin) {
    is_plain_loss(before, after, less, noise_margin)
  }

  if 0 <= less <= full and before.time <= after.time {
    millikelvins = (after.temperature - before.temperature).abs() + before.warmth + after.warmth
    prove less * (after.time - before.time).micros() <= full * (after.time - before.time).micros()
    prove less * millikelvins <= full * millikelvins
  }
}
