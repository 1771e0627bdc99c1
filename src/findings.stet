// What one stretch shows: that the tire stayed steady, that it leaked, both in turn, or neither.
// Finding no leak isn't enough to call a tire steady, since a slow one takes weeks to show.
import ./cuts { Stretch }
import ./leaks { Leak }
import ./reading { Reading, day, has_lost_air, seepage }
import ./trend

pub const steady_days = 14
const least_days_heard = 5

// A tire this empty has no more air to lose, so its level readings show nothing.
const flat = 30_000

pub type Finding {
  pub readonly stretch: Stretch,
  pub readonly leak: Leak?,
  pub readonly steady_count: Size,  // how many of the first readings stayed steady, or else 0
}
  claim @steady_count <= @stretch.readings.size
  claim @steady_count == 0 or stayed_steady(@stretch.readings[..@steady_count])

// For 14 days or more, the tire was never flat, and never 5% below its first reading, once
// temperature and seepage are allowed for.
spec fn stayed_steady(readings: [Reading]) -> Bool {
  readings.size > 0
    and readings[readings.size - 1].time - readings[0].time >= 336h
    and every reading in readings {
      reading.pressure >= 30_000 and not has_lost_air(readings[0], reading, readings[0].air() / 20)
    }
}

// `falling_from` is when the tire began to keep falling and rising again, if it did in this
// stretch.
pub fn Finding.new(take stretch: Stretch, take leak: Leak?, falling_from: Moment?) -> Finding {
  before_fall = match [leak?.course.began, falling_from].filter_map(it => it).min() {
    some(began) => stretch.readings.partition_point(it => it.time < began)
    none => stretch.readings.size
  }

  steady_count = if is_steady(stretch.readings[..before_fall]) { before_fall } else { 0 }
  Finding { stretch, leak, steady_count }
}

fn is_steady(readings: [Reading]) -> Bool {
  claim if result { stayed_steady(readings) }

  [first, .., last] = readings else return false
  last.time - first.time >= steady_days * day
    and readings.all(it => it.pressure >= flat and not has_lost_air(first, it, first.air() / 20))
    and readings.chunks_by(it => it.time.round_down(day)).size >= least_days_heard
    and is_surely_level(readings)
    and ends_agree(readings)
}

// A line goes where most of the readings are, so a few at one end can't bend it. This compares the
// two ends directly. Any pair will do, since noise has already been judged by the line.
fn ends_agree(readings: [Reading]) -> Bool {
  require not readings.is_empty()

  last_days = coolest_near(readings, readings[readings.size - 1].time)
  coolest_near(readings, readings[0].time).any(early => {
    last_days.any(late => early.air() - late.air() <= seepage(early.air(), late.time - early.time))
  })
}

// Of the readings within three days of a time, returns those that driving had warmed least.
fn coolest_near(readings: [Reading], time: Moment) -> List<Reading> {
  near = readings.filter(it => (it.time - time).abs() <= 3 * day)
  coolest = near.min_by(it => it.warmth) else return []
  near.filter(it => it.warmth <= coolest.warmth + 5000)
}

// Even at the worst that the scatter allows, the tire is losing no more than a sound one may. A
// line that slopes up earns no credit, since a tire doesn't gain air by itself.
fn is_surely_level(readings: [Reading]) -> Bool {
  line = trend.fit_line(readings) else return false
  max(line.rate, 0.0) + 2.0 * line.error < F64(seepage(readings[0].air(), day))
}

// Says whether air was added or a repair made, and the tire then stayed steady. Steady readings
// after a sudden drop don't count, since the drop may be the leak.
pub fn Finding.shows_recovery(self) -> Bool {
  claim result == (@steady_count > 0 and @stretch.opened_by is some(cut) and cut.cause is not :drop)

  @steady_count > 0 and @stretch.is_refilled()
}

pub fn Finding.steady_for(self) -> Duration {
  if @steady_count == 0 { return 0s }
  @stretch.readings[@steady_count - 1].time - @stretch.readings[0].time
}
