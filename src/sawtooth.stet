// Finds where a tire keeps falling and rising again, as a leaking one does if it's topped up often.
// Each step may be too small to count by itself, so the falls are judged together.
import ./cuts { Cut, Stretch }
import ./falls { Fall, Scale, cool_readings, find_falls }
import ./leaks { widest_outside_effect }
import ./pieces
import ./reading { Reading, between, day, seepage }
import ./samples { Samples }
import ./trend { Rate }

// Two or more falls in a row, which together are plainly faster than a sound tire's.
pub type Sawtooth {
  scale: Scale,
  teeth: List<Fall>,
  rate: Rate,
  leaking: Set<Int> = Set(),  // the positions of the teeth that are leaks
} where is_in_order(teeth)

fn is_in_order(teeth: [Fall]) -> Bool { teeth.map(it => it.middle()).is_sorted() }

fn Sawtooth.from(self) -> Moment { @teeth[0].from() }
fn Sawtooth.to(self) -> Moment { @teeth[@teeth.size - 1].to() }
fn Sawtooth.air(self) -> reading.Air { @teeth[0].readings[0].air() }
fn Sawtooth.is_quick(self) -> Bool { 2 * @teeth.count(it => it.span() < 3 * day) > @teeth.size }
pub fn Sawtooth.vehicle(self) -> Str { @teeth[0].readings[0].place.vehicle }

// The most that the tire could lose in a day if it were sound.
fn Sawtooth.limit(self) -> F64 { F64(seepage(@air(), day)) }

// How sure it is that the teeth fall, in squares of standard errors. Noise can be cut into teeth
// too, so each one has to pay its way.
fn Sawtooth.evidence(self) -> F64 {
  (@rate.value / @rate.noise_error).powi(2) - 4.0 * F64(@teeth.size)
}

// It takes this much evidence to doubt a tire, and twice as much to accuse it.
const least_evidence = 12.0

// No sawtooth runs past a repair, so that the falls before one can't count against it.
pub fn find_sawteeth(taken: Samples, repairs: [Moment]) -> List<Sawtooth> {
  hourly = search(taken, :hourly, repairs)
  var found = hourly.filter(it => it.is_quick())
  for more in [search(taken, :daily, repairs), hourly] {
    found.append(more.filter(it => found.all(had => had.to() < it.from() or it.to() < had.from())))
  }

  found
}

fn search(taken: Samples, scale: Scale, repairs: [Moment]) -> List<Sawtooth> {
  cool = cool_readings(taken.readings, scale)
  fit = pieces.fit(cool) else return []
  candidates = find_falls(taken, scale, cool, fit)
  if candidates.all(it => it is none) { return [] }

  noise_margin = samples.measure_noise(cool)
  runs = candidates.chunks_by(it => it.map(fall => repairs.count(date => date <= fall.middle())))
  runs.filter_map(run => {
    teeth = without_weak_ends(run.filter_map(it => it), fit.noise)
    if not is_pattern(teeth, scale, noise_margin) { return none }
    rate = try trend.fit_together(teeth.map(it => it.readings), fit.noise)
    found = Sawtooth { scale, teeth, rate }
    is_plain = found.evidence() >= least_evidence and rate.value - 2.0 * rate.error > found.limit()
    if is_plain { found } else { none }
  })
}

// The fit tends to run on into the noise on each side of a sawtooth. A fall that the log's end cuts
// short is kept.
fn without_weak_ends(run: [Fall], noise: F64) -> List<Fall> {
  usual = run.map(it => it.size).sorted_by(it => it).get(run.size / 2) else return []
  first = run.find_where(it => is_strong(it, usual, noise)) else return []
  last = run.find_last_where(it => it.rise is none or is_strong(it, usual, noise)) else first
  copy run[first..last + 1]
}

// A fall's slope has to be two standard errors, or six if it's much smaller than the others.
fn is_strong(fall: Fall, usual: F64, noise: F64) -> Bool {
  errors = fall.size / noise * (F64(fall.readings.size) / 9.0).sqrt()
  errors >= (if 3.0 * fall.size >= usual { 2.0 } else { 6.0 })
}

// One long fall has wobbles too, but they're within the noise and give back little of it. No one
// rise may make up for many of those.
fn is_pattern(teeth: [Fall], scale: Scale, noise_margin: Int) -> Bool {
  clear = teeth.count(it => it.is_clear(scale, noise_margin))
  spare_rise = teeth.sum(fall => {
    rise = fall.rise else return 0.0
    needed = min(0.7 * fall.size, max(F64(noise_margin), pieces.finest_noise))
    min(rise.step - needed, 0.4 * needed)
  })

  clear >= 2
    and 2 * clear >= teeth.size
    and teeth.sum(it => it.readings.size - 1) >= 6
    and spare_rise > 0.0
}

// Returns the pascals a day that a companion lost during the teeth, or none if it was seldom heard
// then or was plainly leaking itself.
fn Sawtooth.rate_of(self, companion: [Reading]) -> F64? {
  aboard =
    between(companion, @from() - 12h, @to() + 12h).filter(it => it.place.vehicle == @vehicle())
  cool = cool_readings(aboard, @scale)
  slack = if @scale is :daily { 6h } else { 30m }
  groups = @teeth.map(fall => copy between(cool, fall.from() - slack, fall.to() + slack))
  if 2 * groups.sum(it => it.size) < @teeth.sum(it => it.readings.size) { return none }

  rate = (try trend.fit_together(groups, pieces.finest_noise)).value
  airs = cool.map(it => it.air())
  range = (try airs.max()) - (try airs.min())
  if rate > @limit() and range > widest_outside_effect { none } else { max(rate, 0.0) }
}

// Marks the teeth that are leaks, if two or more are. What counts as shared is the least that one
// of the vehicle's other tires lost.
pub fn Sawtooth.mark_leaks(edit self, readings: [Reading], others: [[Reading]]) {
  // Slow teeth that only the hourly view shows may be the hours' own scatter.
  if @evidence() < 2.0 * least_evidence or (@scale is :hourly and not @is_quick()) { return }

  usual = leaks.usual_seepage(@air(), day)
  shared = others.filter_map(it => @rate_of(it)).min() else usual
  if @rate.value - 3.0 * @rate.error <= @limit() + max(shared - usual, 0.0) { return }

  var leaking = Set<Int>()
  for at, fall in @teeth {
    if is_deep(fall, readings, shared) { leaking.add(at) }
  }

  if leaking.size >= 2 and leaking.any(at => is_deep_when_cool(@teeth[at], readings)) {
    @leaking = leaking
  }
}

// A leak needs two readings that are over 2% apart. One fall's line is rough, so that need only
// lose 1.5% more than the companions did.
fn is_deep(fall: Fall, readings: [Reading], shared: F64) -> Bool {
  if fall.span() == 0s { return false }
  ended = end_of(fall, readings)
  loss = (fall.size / trend.in_days(fall.span()) - shared) * trend.in_days(ended - fall.began)
  loss > 0.015 * F64(fall.readings[0].air())
    and leaks.deepest_loss(between(readings, fall.began, ended)) is not none
}

// A sensor that lags reads high on the road, by enough to make any wobble look deep.
fn is_deep_when_cool(fall: Fall, readings: [Reading]) -> Bool {
  cool = cool_readings(between(readings, fall.began, end_of(fall, readings)), :hourly)
  leaks.deepest_loss(cool) is not none
}

fn end_of(fall: Fall, readings: [Reading]) -> Moment {
  fall.rise?.cut.since else readings[readings.size - 1].time
}

// Makes each of a leak's rises a top-up. If the teeth are too small for a leak, cutting them apart
// could hide one that they add up to. Then only the last rise counts, as the tire may be steady
// after.
pub fn Sawtooth.add_top_ups(self, edit known: List<Cut>) {
  for fall in if @leaking.is_empty() { @teeth.last_items(1) } else { @teeth[..] } {
    rise = fall.rise else continue

    // Warm readings can put a small step in the wrong place, or show it twice.
    seen = known.last_where(it => it.cause is :top_up and fall.to() < it.time <= rise.by)
    cut = seen else rise.cut
    known.retain(it => not (it.cause is :top_up and fall.from() < it.time <= rise.by))
    known.insert(known.partition_point(it => it.time <= cut.time), cut)
  }
}

// When a stretch's first tooth began, and when the first did that's a leak.
pub data Onset { falling: Moment? = none, leaking: Moment? = none }

// Returns the range of the teeth whose middles are between two times.
fn Sawtooth.teeth_between(self, first: Moment, last: Moment) -> (Size, Size) {
  claim result.1 <= @teeth.size
  claim every at, tooth in @teeth {
    (result.0 <= at < result.1) == (first <= tooth.middle() <= last)
  }

  (
    @teeth.partition_point(it => it.middle() < first),
    @teeth.partition_point(it => it.middle() <= last),
  )
}

// One of the stretch's teeth had begun by this time.
pub spec fn is_falling_by(sawteeth: [Sawtooth], stretch: Stretch, time: Moment) -> Bool {
  stretch.readings is [first, .., last] and any found in sawteeth {
    any tooth in found.teeth {
      first.time <= tooth.middle() <= last.time and tooth.began <= time
    }
  }
}

// A tooth belongs to the stretch that has its middle.
pub fn onset_in(sawteeth: [Sawtooth], stretch: Stretch) -> Onset {
  claim every time: Moment {
    is_falling_by(sawteeth, stretch, time) == (result.falling is some(began) and began <= time)
  }

  [first, .., last] = stretch.readings else return Onset {}
  var falling = List<Moment>(), leaking = List<Moment>()
  for number, found in sawteeth {
    invariant every began in falling { is_falling_by(sawteeth, stretch, began) }
    invariant every done in sawteeth[..number] {
      every tooth in done.teeth {
        if first.time <= tooth.middle() <= last.time { falling.has(tooth.began) }
      }
    }

    (from, to) = found.teeth_between(first.time, last.time)
    spec had = falling
    for at in from..to {
      invariant every began in had { falling.has(began) }
      invariant every earlier in from..at { falling.has(found.teeth[earlier].began) }

      falling.push(found.teeth[at].began)
      if found.leaking.has(at) { leaking.push(found.teeth[at].began) }
    }
  }

  Onset { falling: falling.min(), leaking: leaking.min() }
}
