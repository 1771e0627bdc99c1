// Measures what a tire's companions on its vehicle went through, such as seepage, weather and
// altitude, so that it isn't counted against the tire.
import ./cuts { Cut, Stretch }
import ./leaks { Leak, widest_outside_effect }
import ./reading { Reading, between, day, has_lost_air, seepage, sure_loss }
import ./samples
import ./trend

// How a tire was doing on one day, judged by its own readings alone.
type Health =
  | sound
  | sagging  // It was falling, but by no more than the world outside could cause.
  | leaking

data Level { sensor: Text, stretch: Int, air: Int, health: Health }

pub type Companions {
  levels: Map<(Text, Moment), List<Level>>,    // each tire's level, by vehicle and day
  heard: Map<Text, Map<Text, List<Reading>>>,  // by vehicle and sensor, unless it was leaking
  drops: Map<Text, List<(Text, Cut)>>,         // by vehicle, each with its sensor
}

pub fn Companions.new() -> Companions { Companions { levels: Map(), heard: Map(), drops: Map() } }

fn day_of(reading: Reading) -> Moment { reading.time.round_down(day) }

fn health_on(date: Moment, leak: Leak?) -> Health {
  found = leak else return :sound
  course = found.course
  if date + day <= course.began { return :sound }

  // A line overshoots a step, so the fall is no more than the readings are sure of.
  fitted = course.rate * trend.in_days(course.lowest.time - course.began)
  fall = min(fitted, F64(sure_loss(found.high, course.lowest)))
  if fall <= F64(widest_outside_effect) { :sagging } else { :leaking }
}

// Adds a sensor's stretch with this number, and the leak that its own readings suggest. The day of
// the cut has no level, since what remains of it may be only warm readings.
pub fn Companions.add(edit self, sensor: Str, number: Int, stretch: Stretch, leak: Leak?) {
  if stretch.opened_by is some(cut) and stretch.follows_drop() and stretch.readings is [first, ..] {
    @drops.get_or_insert(first.place.vehicle, []).push((sensor, cut))
  }

  cut_day = stretch.opened_by.map(cut => cut.time.round_down(day))
  for readings in stretch.readings.chunks_by(it => (it.place.vehicle[..], day_of(it))) {
    date = day_of(readings[0])
    vehicle = readings[0].place.vehicle
    health = health_on(date, leak)
    if health is not :leaking {
      @heard.get_or_insert(vehicle, Map()).get_or_insert(sensor, []).extend(readings)
    }

    if cut_day == date { continue }
    level = Level { sensor, stretch: number, air: samples.typical(readings).air(), health }
    @levels.get_or_insert((vehicle, date), []).push(level)
  }
}

// Returns the pascals, beyond seepage, by which every one of a sensor's companions fell between two
// of its readings, or 0 if it had fewer than two. It goes by the readings, since daily levels can't
// show the hour that a vehicle came down a mountain.
pub fn Companions.shared_fall(self, sensor: Str, before: Reading, after: Reading) -> Int {
  aboard = @heard.get(after.place.vehicle) else return 0
  var falls = List<Int>()
  for other, readings in aboard {
    if other == sensor { continue }
    high = near(readings, before.time).max_by(it => it.air() - it.warm_doubt()) else continue
    low = near(readings, after.time).min_by(it => it.air() + it.warm_doubt()) else continue
    falls.push(
      high.air() - low.air() + low.warm_doubt() - seepage(high.air(), low.time - high.time)
    )
  }

  if falls.size < 2 { 0 } else { falls.min() else panic("there are two") }
}

// Returns the readings within an hour of a time, or failing that, within a day.
fn near(readings: [Reading], time: Moment) -> [Reading] {
  close = between(readings, time - 1h, time + 1h)
  if close.is_empty() { between(readings, time - day, time + day) } else { close }
}

// Says whether two or more of a sensor's companions had the sudden drop between two of its samples.
// Theirs needn't be listed, since a job may have explained it, or it may be just too small to
// count.
pub fn Companions.share_drop(self, sensor: Str, before: Reading, after: Reading) -> Bool {
  var dropped = Set<Text>()
  if @drops.get(after.place.vehicle) is some(drops) {
    for (other, cut) in drops {
      if other == sensor or cut.time <= before.time or after.time <= cut.since { continue }
      dropped.add(other)
      if dropped.size == 2 { return true }
    }
  }

  if @heard.get(after.place.vehicle) is some(aboard) {
    for other, readings in aboard {
      if other == sensor { continue }
      (high, low) = levels_around(readings, before.time, after.time) else continue
      fall = high.air() - low.air() - seepage(high.air(), low.time - high.time)
      if 2 * fall >= before.air() - after.air() or has_lost_air(high, low, 0) { dropped.add(other) }
    }
  }

  dropped.size >= 2
}

// Returns a cool reading from the last day's worth up to one time, and one from the first day's
// worth from another.
fn levels_around(readings: [Reading], from: Moment, to: Moment) -> (Reading, Reading)? {
  last = try readings[..readings.partition_point(it => it.time <= from)].last()
  first = try readings[readings.partition_point(it => it.time < to)..].first()
  (
    samples.typical(between(readings, last.time - 23h, last.time)),
    samples.typical(between(readings, first.time, first.time + 23h)),
  )
}

// Returns the share of their air that a sensor's companions lost between the days of two readings,
// or none if it had none to trust. If none is sound, two or more that sag together are believed.
fn Companions.loss_between(self, sensor: Str, from: Reading, to: Reading) -> F64? {
  earlier = try @levels.get((from.place.vehicle, day_of(from)))
  later = try @levels.get((to.place.vehicle, day_of(to)))
  var sound = List<F64>(), sagging = List<F64>()
  for now in later {
    if now.sensor == sensor { continue }
    was = earlier.first_where(it => it.sensor == now.sensor and it.stretch == now.stretch)
      else continue
    loss = F64(was.air - now.air) / F64(was.air)
    match now.health {
      :sound => sound.push(loss)
      :sagging => sagging.push(loss)
      :leaking => {}
    }
  }

  trusted = if sound.is_empty() and sagging.size >= 2 { sagging } else { sound }
  if trusted.is_empty() { none } else { trusted.sum() / F64(trusted.size) }
}

// Returns, for each of a stretch's readings, the pascals that the tire would have lost by then if
// it had kept pace with its companions. On days when it has none, it seeps as tires usually do.
pub fn Companions.background(self, sensor: Str, readings: [Reading]) -> List<F64> {
  claim result.size == readings.size

  var background = List<F64>(), so_far = 0.0, day_start = 0
  for at, reading in readings {
    earlier = readings[day_start]
    if day_of(earlier) != day_of(reading) {
      so_far += match @loss_between(sensor, earlier, reading) {
        some(share) => share * F64(reading.air())
        none => leaks.usual_seepage(reading.air(), reading.time - earlier.time)
      }

      day_start = at
    }

    background.push(so_far)
  }

  background
}
