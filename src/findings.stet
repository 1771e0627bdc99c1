// What one stretch shows: that the tire stayed steady, that it leaked, both in turn, or neither.
// Finding no leak isn't enough to call a tire steady, since a slow one takes weeks to show.
import ./cuts { Stretch }
import ./falls
import ./leaks { Leak }
import ./reading { Air, Reading, day, flat, has_lost_air, in_order, seepage }
import ./trend

pub const steady_days = 14
const least_days_heard = 5

pub type Finding {
  pub readonly stretch: Stretch,
  pub readonly leak: Leak?,  // A drop leak runs through several stretches.
  pub readonly steady_count: Size,  // how many of the first readings stayed steady, or else 0
  pub readonly is_tentative: Bool = false,  // It has a leak that the companions may yet excuse.
}
  claim in_order(@stretch.readings)
  claim @steady_count <= @stretch.readings.size
  claim @steady_count == 0 or stayed_steady(@stretch.readings[..@steady_count])
  claim if @leak is some(leak) {
    every it in @steady_readings() { it.time < leak.course.began }
  }

pub spec fn Finding.steady_readings(self) -> [Reading] {
  @stretch.readings.first_items(@steady_count)
}

pub spec fn has_sample(findings: [Finding], sample: Reading) -> Bool {
  any finding in findings { finding.stretch.readings.has(sample) }
}

pub fn samples_in(findings: [Finding]) -> List<Reading> {
  findings.flat_map(it => it.stretch.readings)
}

// The time of a tire's first sample, which is in the hour of its first reading.
pub fn first_heard(findings: [Finding]) -> Moment? {
  (try findings.first_where(it => not it.stretch.readings.is_empty())).stretch.readings[0].time
}

// For 14 days or more, the tire was never flat, and never 5% below its first reading, once
// temperature and seepage are allowed for. It lost no more than 1% a week, both from end to end and
// by a fitted line.
pub spec fn stayed_steady(readings: [Reading]) -> Bool {
  readings.size > 0
    and readings[readings.size - 1].time - readings[0].time >= 336h
    and readings.chunks_by(it => it.time.round_down(24h)).size >= 5
    and every reading in readings {
      reading.pressure >= 30_000 and not has_lost_air(readings[0], reading, readings[0].air() / 20)
    }
    and kept_its_air(readings)
    and not falls_while_heard(readings)
    and trend.fit_line(readings) is some(line)
    and is_under_limit(line, readings[0].air())
}

// A cool reading of the last three days is within 1% a week of one from the first three.
spec fn kept_its_air(readings: [Reading]) -> Bool {
  readings.size > 0 and any early in readings {
    is_cool_near(readings, readings[0].time, early) and any late in readings {
      is_cool_near(readings, readings[readings.size - 1].time, late) and only_seeped(early, late)
    }
  }
}

// The reading is within three days of the time, and within 5 °C of the least warmth in those days.
spec fn is_cool_near(readings: [Reading], time: Moment, reading: Reading) -> Bool {
  (reading.time - time).abs() <= 72h and every other in readings {
    if (other.time - time).abs() <= 72h { reading.warmth <= other.warmth + 5000 }
  }
}

spec fn only_seeped(early: Reading, late: Reading) -> Bool {
  100 * 604_800 * (early.air() - late.air())
    <= early.air() * (late.time - early.time).abs().seconds()
}

// With two standard errors added, the line loses under a 700th of the air a day.
spec fn is_under_limit(line: trend.Trend, air: Air) -> Bool {
  max(line.rate, 0.0) + 2.0 * line.error < F64(air / 700)
}

// Exactly the first `count` readings are earlier than both the leak and the falls.
spec fn comes_first(readings: [Reading], count: Int, leak: Leak?, falling_from: Moment?) -> Bool {
  every at, it in readings {
    (at >= count)
      == ((leak is some(found) and found.course.began <= it.time)
        or (falling_from is some(began) and began <= it.time))
  }
}

// `falling_from` is when the tire began to keep falling and rising again, if it did in this
// stretch.
pub fn Finding.new(take stretch: Stretch, take leak: Leak?, falling_from: Moment?) -> Finding {
  proved require in_order(stretch.readings)
  claim identical(result.stretch, old stretch) and identical(result.leak, old leak)

  // Steady readings end where repeated falls begin.
  claim if falling_from is some(began) {
    every it in result.steady_readings() { it.time < began }
  }

  // If all that came before any leak or falls stayed steady, the tire gets the credit.
  claim every count in 0..=result.stretch.readings.size {
    if comes_first(result.stretch.readings, count, result.leak, falling_from)
        and stayed_steady(result.stretch.readings[..count]) {
      result.steady_count == count
    }
  }

  before_fall = match [leak?.course.began, falling_from].filter_map(it => it).min() {
    some(began) => stretch.readings.partition_point(it => it.time < began)
    none => stretch.readings.size
  }

  steady_count = if is_steady(stretch.readings[..before_fall]) { before_fall } else { 0 }
  Finding { stretch, leak, steady_count }
}

pub fn Finding.make_leak_tentative(edit self) { @is_tentative = @leak is not none }

fn is_steady(readings: [Reading]) -> Bool {
  claim result == stayed_steady(readings)

  [first, .., last] = readings else return false
  last.time - first.time >= steady_days * day
    and readings.all(it => it.pressure >= flat and not has_lost_air(first, it, first.air() / 20))
    and readings.chunks_by(it => it.time.round_down(day)).size >= least_days_heard
    and is_surely_level(readings)
    and ends_agree(readings)
    and not falls_while_heard(readings)
}

// Longer than a long weekend.
const long_silence = 108h

// Air may have been added in a long silence, which would level the line and bring the ends
// together. So this asks whether the readings surely fall between the silences.
fn falls_while_heard(readings: [Reading]) -> Bool {
  var spells = List<List<Reading>>()
  for reading in falls.cool_readings(readings, :daily) {
    if edit spells.last() is some(spell)
        and reading.time - spell[spell.size - 1].time <= long_silence {
      spell.push(reading)
    } else {
      spells.push([reading])
    }
  }

  if spells.size < 2 { return false }
  air = spells[0][0].air()
  rate = trend.fit_together(spells, trend.least_noise * F64(air)) else return false
  rate.value - 2.0 * rate.error > F64(seepage(air, day))
}

// A line goes where most of the readings are, so a few at one end can't bend it. This compares the
// two ends directly. Any pair will do, since noise has already been judged by the line.
fn ends_agree(readings: [Reading]) -> Bool {
  require not readings.is_empty()
  claim result == kept_its_air(readings)

  last_days = coolest_near(readings, readings[readings.size - 1].time)
  coolest_near(readings, readings[0].time).any(early => {
    last_days.any(late => early.air() - late.air() <= seepage(early.air(), late.time - early.time))
  })
}

// Of the readings within three days of a time, returns those that driving had warmed least.
fn coolest_near(readings: [Reading], time: Moment) -> List<Reading> {
  claim every it in result { readings.has(it) and is_cool_near(readings, time, it) }
  claim every it in readings {
    if is_cool_near(readings, time, it) { result.has(it) }
  }

  near = readings.filter(it => (it.time - time).abs() <= 3 * day)
  coolest = near.min_by(it => it.warmth) else return []
  near.filter(it => it.warmth <= coolest.warmth + 5000)
}

// Even at the worst that the scatter allows, the tire is losing no more than a sound one may. A
// line that slopes up earns no credit, since a tire doesn't gain air by itself.
fn is_surely_level(readings: [Reading]) -> Bool {
  claim result
    == (trend.fit_line(readings) is some(line) and is_under_limit(line, readings[0].air()))

  line = trend.fit_line(readings) else return false
  max(line.rate, 0.0) + 2.0 * line.error < F64(seepage(readings[0].air(), day))
}

// Says whether air was added or a repair made, and the tire then stayed steady. Steady readings
// after a sudden drop don't count, since the drop may be the leak.
pub fn Finding.shows_recovery(self) -> Bool {
  claim result == (@steady_count > 0 and @stretch.opened_by is some(cut) and cut.cause is not :drop)

  @steady_count > 0 and @stretch.is_refilled()
}

pub fn Finding.steady_for(self) -> Duration {
  if @steady_count == 0 { return 0s }
  @stretch.readings[@steady_count - 1].time - @stretch.readings[0].time
}

// A slow leak is never steady: not if the tire loses 2% of its first air each week, though noise
// puts every reading out by up to 0.5% either way.
pub proof fn slow_leak_is_not_steady(finding: Finding, full: Air) {
  require every it in finding.stretch.readings {
    is_on_slow_leak(full, finding.stretch.readings[0].time, it)
  }

  claim finding.steady_count == 0

  steady = finding.stretch.readings[..finding.steady_count]
  prove every early in steady {
    every late in steady {
      if late.time - early.time >= 192h { not only_seeped(early, late) }
    }
  } by {
    slow_leak_outruns_seepage(full, steady[0].time, early, late)
  }
}

proof fn slow_leak_outruns_seepage(full: Air, start: Moment, early: Reading, late: Reading) {
  require is_on_slow_leak(full, start, early), is_on_slow_leak(full, start, late)
  claim if late.time - early.time >= 192h { not only_seeped(early, late) }

  apart = (late.time - early.time).seconds()
  if apart >= 691_200 {
    prove 100 * 604_800 * (early.air() - late.air()) >= 2 * full * apart - 604_800 * full
    prove 200 * early.air() <= 201 * full
  }
}

spec fn is_on_slow_leak(full: Int, start: Moment, reading: Reading) -> Bool {
  seconds = (reading.time - start).seconds()
  seconds >= 0
    and (100 * 604_800 * (full - reading.air()) - 2 * full * seconds).abs() <= 302_400 * full
}
