// Measures what a tire's companions on its vehicle went through, such as seepage, weather and
// altitude, so that it isn't counted against the tire.
import ./cuts { Stretch }
import ./leaks { Leak, widest_outside_effect }
import ./reading { Reading, day }
import ./samples
import ./trend

// How a tire was doing on one day, judged by its own readings alone.
type Health =
  | sound
  | sagging  // It was falling, but by no more than the world outside could cause.
  | leaking

data Level { sensor: Text, stretch: Int, air: Int, health: Health }

// Each tire's level on each day, by vehicle and day.
pub type Companions { levels: Map<(Text, Moment), List<Level>> }

pub fn Companions.new() -> Companions { Companions { levels: Map() } }

fn day_of(reading: Reading) -> Moment { reading.time.round_down(day) }

fn health_on(date: Moment, leak: Leak?) -> Health {
  course = leak?.course else return :sound
  if date + day <= course.began { return :sound }

  // This goes by the fit, since the highest reading is often a warm one that reads too high.
  fall = course.rate * trend.in_days(course.lowest.time - course.began)
  if fall <= F64(widest_outside_effect) { :sagging } else { :leaking }
}

// Adds a sensor's stretch with this number, and the leak that its own readings suggest. The day of
// the cut is left out, since what remains of it may be only warm readings.
pub fn Companions.add(edit self, sensor: Str, number: Int, stretch: Stretch, leak: Leak?) {
  cut_day = stretch.opened_by.map(cut => cut.time.round_down(day))
  for readings in stretch.readings.chunks_by(it => (it.place.vehicle[..], day_of(it))) {
    date = day_of(readings[0])
    if cut_day == date { continue }
    air = samples.typical(readings).air()
    level = Level { sensor, stretch: number, air, health: health_on(date, leak) }
    @levels.get_or_insert((readings[0].place.vehicle, date), []).push(level)
  }
}

// Returns the share of their air that a sensor's companions lost between the days of two readings,
// or none if it had none to trust. If none is sound, two or more that sag together are believed.
fn Companions.loss_between(self, sensor: Str, from: Reading, to: Reading) -> F64? {
  earlier = try @levels.get((from.place.vehicle, day_of(from)))
  later = try @levels.get((to.place.vehicle, day_of(to)))
  var sound = List<F64>(), sagging = List<F64>()
  for now in later {
    if now.sensor == sensor { continue }
    was = earlier.first_where(it => it.sensor == now.sensor and it.stretch == now.stretch)
      else continue
    loss = F64(was.air - now.air) / F64(was.air)
    match now.health {
      :sound => sound.push(loss)
      :sagging => sagging.push(loss)
      :leaking => {}
    }
  }

  trusted = if sound.is_empty() and sagging.size >= 2 { sagging } else { sound }
  if trusted.is_empty() { none } else { trusted.sum() / F64(trusted.size) }
}

// Returns, for each of a stretch's readings, the pascals that the tire would have lost by then if
// it had kept pace with its companions. On days when it has none, it seeps as tires usually do.
pub fn Companions.background(self, sensor: Str, readings: [Reading]) -> List<F64> {
  claim result.size == readings.size

  var background = List<F64>(), so_far = 0.0, day_start = 0
  for at, reading in readings {
    earlier = readings[day_start]
    if day_of(earlier) != day_of(reading) {
      so_far += match @loss_between(sensor, earlier, reading) {
        some(share) => share * F64(reading.air())
        none => leaks.usual_seepage(reading.air(), reading.time - earlier.time)
      }

      day_start = at
    }

    background.push(so_far)
  }

  background
}
