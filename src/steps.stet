// Finds the top-ups and sudden drops that a tire's samples show by themselves. Each is a step,
// which is a change of air from one sample to the next.
import ./cuts { Cut, cut_before, may_be_wild_start, took_half }
import ./reading { Reading, day, flat, has_gained_air, has_lost_air, sure_gain, sure_loss }
import ./samples { Samples }
import ./trend

// Long enough to compare a Monday's cold reading with the Friday's.
const look_back = 72h

// Finds the step that ends a change at the last of the readings. A change can be too small to see
// from one reading to the next, if one is warm, and yet be plain between two cold ones.
fn find_step(
  readings: [Reading],
  has_changed: fn(Reading, Reading) -> Bool,
  change: fn(Reading, Reading) -> Int,
) -> Int? {
  last = readings.size - 1
  for from in reverse 0..last {
    if from < last - 1 and readings[last].time - readings[from].time > look_back { break }
    if not has_changed(readings[from], readings[last]) { continue }
    var step = last
    for at in from + 1..last {
      if change(readings[at - 1], readings[at]) > change(readings[step - 1], readings[step]) {
        step = at
      }
    }

    return step
  }

  none
}

// Returns the position of the first reading after each top-up.
fn find_top_ups(readings: [Reading], noise_margin: Int) -> List<Int> {
  var found = List<Int>(), start = 0
  for at in 1..readings.size {
    rose =
      find_step(readings[start..at + 1], (a, b) => has_gained_air(a, b, noise_margin), sure_gain)
    start += rose else continue
    found.push(start)
  }

  found
}

// Tells a single step down from a leak. A leak was falling already, goes on falling, or else has
// emptied the tire. `is_first` says whether the readings begin the history.
fn settles_after(readings: [Reading], step: Int, is_first: Bool) -> Bool {
  if is_first and may_be_wild_start(step, readings[step]) and stays_put(readings, step, 3 * day) {
    return true
  }

  not took_half(readings[step - 1], readings[step])
    and stays_put(readings, step, watch_for(readings, step))
}

// A step across a gap in the log may have taken all of that time.
fn watch_for(readings: [Reading], step: Int) -> Duration {
  max(3 * day, readings[step].time - readings[step - 1].time)
}

// Says whether a step is far more than the pace of the readings around it could add up to. Those
// after it have to last for `span`.
fn stays_put(readings: [Reading], step: Int, span: Duration) -> Bool {
  before = readings[step - 1]
  after = readings[step]
  watch = watch_for(readings, step)
  end = readings[step..].find_where(it => it.time - after.time >= span) else return false
  line = trend.fit_line(readings[step..step + end + 1]) else return false
  from = readings.partition_point(it => it.time < before.time - watch)
  earlier_rate = trend.fit_line(readings[from..step]).map(it => it.rate - 2.0 * it.error) else 0.0

  // Part of the step may be the sensor's lag, so this splits the difference.
  size = F64(before.air() - after.air() + sure_loss(before, after)) / 2.0
  3.0 * max(line.rate, earlier_rate) * trend.in_days(watch) < size
}

// The readings have no top-up among them.
fn find_drops(readings: [Reading], noise_margin: Int, is_first: Bool) -> List<Int> {
  var found = List<Int>(), start = 0
  for at in 1..readings.size {
    fell = find_step(readings[start..at + 1], (a, b) => has_lost_air(a, b, noise_margin), sure_loss)
    step = start + (fell else continue)
    if settles_after(readings, step, is_first) {
      found.push(step)
      start = step
    }
  }

  found
}

pub fn find_cuts(samples: Samples) -> List<Cut> {
  readings = samples.readings
  var cuts = List<Cut>(), start = 0
  for end in find_top_ups(readings, samples.noise_margin) + [readings.size] {
    for step in find_drops(readings[start..end], samples.noise_margin, is_first: start == 0) {
      cut = cut_before(readings, start + step, :drop)

      // Overfilling a tire and bleeding it back is one top-up, unless it ends up with less air.
      if edit cuts.last() is some(last)
          and last.cause is :top_up
          and cut.time - last.time <= 3h
          and not has_lost_air(readings[start - 1], readings[start + step], samples.noise_margin) {
        last = Cut { ..cut, cause: :top_up, is_bled: true }
      } else {
        cuts.push(cut)
      }
    }

    if end < readings.size { cuts.push(cut_before(readings, end, :top_up)) }
    start = end
  }

  cuts
}

// A flat tire is open to the sky, so its pressure stays put, and the gas law makes steps out of the
// weather. Each cut is at one of the readings.
pub fn remove_while_flat(edit cuts: List<Cut>, readings: [Reading]) {
  cuts.retain(cut => readings[readings.partition_point(it => it.time < cut.time)].pressure >= flat)
}
