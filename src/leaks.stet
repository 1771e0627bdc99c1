// Finds whether, when and how fast a tire leaked within one stretch.
import ./reading {
  Air, Reading, day, excess_loss, has_lost_air, in_order, is_over_two_percent, seepage,
  temperature_explains,
}
import ./trend

part proofs/plain_loss

pub type Leak {
  pub readonly high: Reading,  // These two readings first showed it.
  pub readonly low: Reading,
  pub readonly course: Course,
}
  // A drop explained by temperature alone is never called a leak.
  claim @high.time <= @low.time and not temperature_explains(@high, @low)

pub data Course {
  began: Moment,
  is_start_seen: Bool,  // false if it was under way from the stretch's first reading
  lowest: Reading,      // where the fall ends
  rate: F64,            // pascals a day beyond the background, over the first tenth of the air
}

// Weather and altitude can move a gauge by up to this many pascals.
pub const widest_outside_effect = 25_000

// A sound tire seeps about a third of the most that one may.
pub fn usual_seepage(air: Air, span: Duration) -> F64 { F64(seepage(air, span)) / 3.0 }

// The background of a tire that there's nothing to compare with.
pub fn usual_background(readings: [Reading]) -> List<F64> {
  readings.map(it => usual_seepage(readings[0].air(), it.time - readings[0].time))
}

pub fn nothing_shared(_before: Reading, _after: Reading) -> Int { 0 }

// The later reading has lost more than all of these together, where each share is of `full`:
// - 25 kPa
// - 3%, or if it's more, 0.5% and the sensor's noise margin
// - 1% for each week between the two
// - 1% for each 5 °C between them, and for each 5 °C of warmth in either.
pub spec fn is_plain_loss(before: Reading, after: Reading, full: Int, noise_margin: Int) -> Bool {
  millikelvins = (after.temperature - before.temperature).abs() + before.warmth + after.warmth
  before.time <= after.time
    and before.air() - after.air()
      > 25_000
        + full / 200
        + max(full / 40, noise_margin)
        + full * (after.time - before.time).micros() / (100 * 168h.micros())
        + full * millikelvins / 500_000
}

pub spec fn most_air(readings: [Reading]) -> Int {
  claim every it in readings { it.air() <= result }
  claim readings.size == 0 or any it in readings { it.air() == result }

  readings.map(it => Int(it.air())).max() else 0
}

pub spec fn has_plain_loss(readings: [Reading], noise_margin: Int) -> Bool {
  any later in 0..readings.size {
    any earlier in 0..later {
      is_plain_loss(readings[earlier], readings[later], most_air(readings), noise_margin)
    }
  }
}

// For each reading, `background` has the pascals that the tire would have lost by then if it were
// sound. That much is no leak, and would make a real one seem to begin early. Nor is `shared_fall`,
// which gives the pascals that all the vehicle's tires lost between two readings.
pub fn find_leak(
  readings: [Reading],
  background: [F64],
  noise_margin: Int,
  shared_fall: fn(Reading, Reading) -> Int = nothing_shared,
) -> Leak? {
  require background.size == readings.size
  proved require in_order(readings)
  claim if result is some(leak) { readings.has(leak.high) and readings.has(leak.low) }

  // A plain loss is a leak, whatever the background.
  claim if has_plain_loss(readings, noise_margin) { result is not none }

  (high, low) = try (first_loss(readings, background, noise_margin, shared_fall)
    else late_loss(readings, background, shared_fall))
  Leak {
    high: readings[high],
    low: readings[low],
    course: trace_course(readings, background, high, low),
  }
}

// Traces a fall that's known to be a leak, because the tire keeps repeating it. It began at about
// `from`.
pub fn trace_leak(readings: [Reading], background: [F64], from: Moment) -> Leak? {
  require background.size == readings.size
  proved require in_order(readings)
  claim if result is some(leak) { readings.has(leak.high) and readings.has(leak.low) }

  start = readings.partition_point(it => it.time < from)
  (high, low) = try deepest_loss(readings[start..])
  Leak {
    high: readings[start + high],
    low: readings[start + low],
    course: trace_course(readings, background, start + high, start + low),
  }
}

// Traces a fall that ends the readings, and is known to be a leak because it went on after a
// refill.
pub fn trace_last_fall(readings: [Reading], background: [F64]) -> Leak? {
  require background.size == readings.size
  proved require in_order(readings)
  claim if result is some(leak) { readings.has(leak.high) and readings.has(leak.low) }

  [.., before_last, last] = readings else return none
  points = corrected_points(readings, background)
  start = trend.find_start(points, before_last.time)
  line = try trend.fit(points, start)
  if 2.0 * (line.rate - 2.0 * line.error) < F64(seepage(last.air(), day)) { return none }

  // The last reading before the fall is the fullest.
  level = try readings.last_where(it => it.time <= start)
  trace_leak(readings, background, level.time)
}

// The leak of a tire whose sudden drops took it from one reading to the other. Returns none if it
// ended up within 2% of where it began.
pub fn leak_of_drops(high: Reading, low: Reading) -> Leak? {
  claim if result is some(leak) { leak.high == high and leak.low == low }

  if low.time <= high.time or not is_over_two_percent(high, low) { return none }
  rate = F64(high.air() - low.air()) / trend.in_days(low.time - high.time)
  Leak { high, low, course: Course { began: high.time, is_start_seen: true, lowest: low, rate } }
}

// Returns the positions of the two readings between which the most air was lost, if that's over 2%.
pub fn deepest_loss(readings: [Reading]) -> (Int, Int)? {
  claim if result is some((high, low)) { shows_loss(readings, high, low) }
  claim if result is none {
    every low in 0..readings.size {
      every high in 0..low { 100 * (readings[low].air() + 1) >= 98 * readings[high].air() }
    }
  }

  var deepest: (Int, Int)? = none, depth = 0, fullest = 0
  for at, reading in readings {
    invariant every it in readings[..at] { it.air() <= readings[fullest].air() }
    invariant if deepest is none { depth == 0 }

    loss = readings[fullest].air() - reading.air()
    if loss > depth and is_over_two_percent(readings[fullest], reading) {
      deepest = (fullest, at)
      depth = loss
    }

    if loss < 0 { fullest = at }
  }

  deepest
}

spec fn shows_loss(readings: [Reading], high: Int, low: Int) -> Bool {
  0 <= high < low < readings.size and not temperature_explains(readings[high], readings[low])
}

// Readings within this many millikelvins of each other compare about equally well with any other.
const temperature_band = 4000

// Returns the positions of the first two readings between which more air was lost than the
// background explains. It tries each reading against the fullest earlier one in each band of
// temperature, and not against them all.
fn first_loss(
  readings: [Reading],
  background: [F64],
  noise_margin: Int,
  shared_fall: fn(Reading, Reading) -> Int,
) -> (Int, Int)? {
  proved require in_order(readings)
  claim if result is some((high, low)) { shows_loss(readings, high, low) }
  claim if has_plain_loss(readings, noise_margin) { result is not none }

  spec most = most_air(readings)
  var fullest = Map<Int, Int>()
  for at, reading in readings {
    invariant every band, earlier in fullest {
      0 <= earlier < at and readings[earlier].temperature / temperature_band == band
    }

    invariant every earlier in 0..at {
      is_covered(fullest, readings, readings[earlier], most, readings[at - 1].time)
    }

    invariant every later in 0..at {
      every earlier in 0..later {
        not is_plain_loss(readings[earlier], readings[later], most, noise_margin)
      }
    }

    prove every earlier in 0..at {
      is_covered(fullest, readings, readings[earlier], most, reading.time)
    } by {
      if fullest.get(readings[earlier].temperature / temperature_band) is some(held) {
        still_stands_in(
          readings[held],
          readings[earlier],
          most,
          readings[at - 1].time,
          reading.time,
        )
      }
    }

    for _, high in fullest {
      full = readings[high]
      if not has_lost_air(full, reading, noise_margin) { continue }

      // The background adds up across the companions' top-ups, so it can outgrow any weather.
      excess = excess_loss(full, reading, noise_margin)
      if excess > widest_outside_effect { return (high, at) }

      // `excess_loss` has already allowed for the part of the background that's seepage.
      shared =
        background[at] - background[high] - usual_seepage(full.air(), reading.time - full.time)
      if F64(excess) > shared and excess > shared_fall(full, reading) { return (high, at) }
    }

    prove every _, high in fullest {
      excess_loss(readings[high], reading, noise_margin) <= widest_outside_effect
    }

    prove every earlier in 0..at {
      not is_plain_loss(readings[earlier], reading, most, noise_margin)
    } by {
      if fullest.get(readings[earlier].temperature / temperature_band) is some(held)
          and is_plain_loss(readings[earlier], reading, most, noise_margin) {
        stand_in_shows_the_loss(readings[held], readings[earlier], reading, most, noise_margin)
      }
    }

    edit held = fullest.get_or_insert(reading.temperature / temperature_band, at)
    rival = readings[held]
    proof seepage_in_micros(rival.air(), reading.time - rival.time)
    aged = least_air(rival) - seepage(rival.air(), reading.time - rival.time)
    if least_air(reading) >= aged { held = at }
  }

  none
}

// A noisy sensor's stretch may end before any two readings are far enough apart. If a line through
// many of its last readings is surely falling, the noise needn't be allowed for.
fn late_loss(
  readings: [Reading],
  background: [F64],
  shared_fall: fn(Reading, Reading) -> Int,
) -> (Int, Int)? {
  proved require in_order(readings)
  claim if result is some((high, low)) { shows_loss(readings, high, low) }

  last = try readings.last()
  from = readings.partition_point(it => it.time < last.time - 28 * day)

  // This is much quicker than the fit, and rules out nearly every sound tire.
  if first_loss(readings[from..], background[from..], 0, shared_fall) is none { return none }

  points = corrected_points(readings[from..], background[from..])
  start = trend.find_start(points, last.time - 3 * day)
  line = try trend.fit(points, start)
  if line.rate - 6.0 * line.error < F64(seepage(last.air(), day)) { return none }

  fall = readings.partition_point(it => it.time < start)
  (high, low) = try first_loss(readings[fall..], background[fall..], 0, shared_fall)
  (fall + high, fall + low)
}

fn corrected_points(readings: [Reading], background: [F64]) -> List<trend.Point> {
  var points = trend.points_of(readings)
  for at, edit point in points { point.air += background[at] }
  points
}

fn least_air(reading: Reading) -> Int { reading.air() - reading.warm_doubt() }

// `high` and `low` are the positions of the readings that first showed the leak.
fn trace_course(readings: [Reading], background: [F64], high: Int, low: Int) -> Course {
  full = readings[high]
  end = low
    + (readings[low..].find_min_by(it => {
      it.air() + it.warm_doubt() + seepage(full.air(), it.time - full.time)
    }) else panic("the low reading is there"))

  // A leak slows as the tire empties, so only the first part of the fall is straight.
  lead = max(2 * (readings[low].time - full.time), 3 * day)
  from = readings.partition_point(it => it.time < full.time - lead)
  var to = low + 1
  while to <= end and 10 * readings[to - 1].air() >= 9 * full.air() {
    if 4 * readings[to].air() < 3 * full.air() { break }  // This is a blowout, and not the leak.
    to += 1
  }

  points = corrected_points(readings[from..to], background[from..to])
  start = trend.find_start(points, readings[low - 1].time)

  // If the readings are too erratic to show the fall as a line, the first two have to do.
  (began, rate) = match trend.fit(points, start) {
    some(line) if 2.0 * line.rate > F64(seepage(full.air(), day)) => (start, line.rate)
    else => {
      days = trend.in_days(readings[low].time - full.time)
      (full.time, F64(full.air() - readings[low].air()) / days)
    }
  }

  Course { began, is_start_seen: began > readings[0].time, lowest: readings[end], rate }
}
