// Thins a history to one trustworthy reading an hour. Sensors chatter on the road and fall silent
// at rest, so without this a long drive would outweigh a week of cold mornings.
import ./fleet
import ./let_outs { Midway }
import ./reading { Reading, day, has_gained_air, has_lost_air, in_order }
import ./trend

pub data Samples {
  readings: List<Reading>,
  noise_margin: Int,  // the most, in pascals, that this sensor's noise could set two readings apart
  midway: Midway = Map(),
}

// The two are the same reading, though only one may have had its warmth marked.
pub spec fn is_same_reading(one: Reading, other: Reading) -> Bool {
  one.time == other.time
    and one.place == other.place
    and one.pressure == other.pressure
    and one.temperature == other.temperature
}

pub spec fn is_from(history: [Reading], sample: Reading) -> Bool {
  any heard in history { is_same_reading(heard, sample) }
}

pub spec fn are_from(filed: [Reading], taken: [Reading]) -> Bool {
  opaque

  every sample in taken { is_from(filed, sample) }
}

fn hour_of(reading: Reading) -> Moment { reading.time.round_down(1h) }

spec fn has_hour_of(samples: [Reading], heard: Reading) -> Bool {
  any sample in samples { sample.time.round_down(1h) == heard.time.round_down(1h) }
}

pub fn take_samples(history: [Reading]) -> Samples {
  claim every sample in result.readings { is_from(history, sample) }
  claim if in_order(history) { in_order(result.readings) }
  claim is_modest(result.noise_margin, one_an_hour(history))
  claim every at, hour in one_an_hour(history) {
    result.readings.has(hour)
      or let_outs.is_midway(hour, result.readings)
      or juts_out(with_last_loss(one_an_hour(history), history, result.noise_margin), at)
  }

  // The samples don't end on a reading that the sensor's very last one shows a loss from.
  claim if history.last() is some(heard) {
    result.readings.last() is some(sample)
      and (sample.time > heard.time or not has_lost_air(sample, heard, result.noise_margin))
  }

  hours = one_an_hour(history)
  noise_margin = measure_noise(hours)
  readings = without_glitches(with_last_loss(hours, history, noise_margin), noise_margin)
  joined = let_outs.join(readings, noise_margin)
  Samples { readings: joined.kept, noise_margin, midway: joined.midway }
}

// A blowout may end a log, with no later hour to show it. So the sensor's last reading is a sample
// too, if it has lost air against the one that stands for its hour.
fn with_last_loss(
  take hours: List<Reading>,
  history: [Reading],
  noise_margin: Int,
) -> List<Reading> {
  (some(sample), some(heard)) = (hours.last(), history.last()) else return hours
  if sample.time < heard.time and has_lost_air(sample, heard, noise_margin) {
    warmth = max(sample.warmth + heard.temperature - sample.temperature, 0)
    hours.push(Reading { ..heard, warmth })
  }

  hours
}

fn one_an_hour(history: [Reading]) -> List<Reading> {
  claim every sample in result { is_from(history, sample) }
  claim every heard in history { has_hour_of(result, heard) }
  claim if in_order(history) { in_order(result) }
  claim if history.last() is some(it) {
    every sample in result { sample.time != it.time or is_same_reading(it, sample) }
  }

  untied = fleet.without_last_ties(history)
  runs = untied.chunks_by(hour_of)
  proof hours_divide(untied)
  var hours = runs.map(hour => typical(hour))
  spec picked = hours
  prove every at in 0..runs.size { runs[at].has(picked[at]) }
  mark_warmth(edit hours)

  // These two keep the search short.
  prove every sample in hours { is_from(untied, sample) }
  prove every heard in untied { has_hour_of(hours, heard) }
  hours
}

proof fn hours_divide(history: [Reading]) {
  claim every heard in history {
    any run in history.chunks_by(hour_of) { run.has(heard) }
  }

  claim every run in history.chunks_by(hour_of) {
    every heard in run { history.has(heard) and hour_of(heard) == hour_of(run[0]) }
  }

  claim if in_order(history) { runs_in_order(history.chunks_by(hour_of)) }
  decreases history.size

  if history.size > 0 { hours_divide(history[history.chunks_by(hour_of)[0].size..]) }
}

spec fn runs_in_order(runs: [List<Reading>]) -> Bool {
  every later in 0..runs.size {
    every earlier in 0..later {
      every a in runs[earlier] {
        every b in runs[later] { a.time <= b.time }
      }
    }
  }
}

pub fn median(take values: List<Int>) -> Int {
  require not values.is_empty()
  claim 2 * (old values).count(it => it >= result) >= (old values).size

  values.sort()
  values[values.size / 2]
}

// Picks the middle one of the coolest readings, since a sensor is most accurate on a cold tire.
pub fn typical(readings: [Reading]) -> Reading {
  claim readings.has(result)

  coolest = readings.min_by(reading => reading.temperature) else panic("there are readings")
  var cool = readings.filter(reading => reading.temperature <= coolest.temperature + 3000)
  cool.sort_by(reading => reading.air())
  cool[cool.size / 2]
}

// The window is a little over a day, so that it has a cold morning even if one was missed.
fn mark_warmth(edit hours: [Reading]) {
  claim every at in 0..hours.size { is_same_reading((old hours)[at], hours[at]) }

  for at in 0..hours.size {
    time = hours[at].time
    var coolest = hours[at].temperature
    for near in hours[max(at - 26, 0)..min(at + 27, hours.size)] {
      if (near.time - time).abs() <= 26h { coolest = min(coolest, near.temperature) }
    }

    hours[at].warmth = hours[at].temperature - coolest
  }
}

// The margin is at most 6% of the air, in at least half of the hours.
spec fn is_modest(noise_margin: Int, hours: [Reading]) -> Bool {
  2 * hours.count(it => 100 * noise_margin <= 6 * it.air()) >= hours.size
}

// Compares readings that are about equally warm, since warmth is allowed for elsewhere. A sparse
// log may repeat a pattern of low and topped up, which isn't noise, so this tries readings one, two
// and three apart and believes the quietest. The margin stops at 6%, so that a wild history can't
// excuse itself.
pub fn measure_noise(hours: [Reading]) -> Int {
  claim is_modest(result, hours)

  var margins = List<Int>()
  for apart in 1..=3 {
    var changes = List<Int>()
    for at in apart..hours.size {
      (earlier, later) = (hours[at - apart], hours[at])
      if (later.warmth - earlier.warmth).abs() <= 8000 { changes.push(later.air() - earlier.air()) }
    }

    if changes.size < 10 { continue }

    // Noise raises a reading over the last as well as lowering it. With hardly any such rises, the
    // spread of the changes is only a leak's starting and stopping.
    if apart == 1 and 8 * changes.count(change => change > 0) < changes.size {
      margins.push(0)
      continue
    }

    usual = median(changes)

    // For normal noise, this median is about one standard deviation of a reading.
    margins.push(7 * median(changes.map(change => (change - usual).abs())))
  }

  if hours.is_empty() { return 0 }
  measured = margins.min().map(quietest => max(quietest, 2 * resolution(hours))) else 0
  min(max(measured, 2 * coarse_resolution(hours)), widest_margin(hours))
}

// No sensor rounds to more than 2 psi, so a wider gap between pressures is the tire's doing.
const coarsest_resolution = 14_000

// In mild weather a coarse sensor shows only two or three pressures. It gives itself away by
// repeating them while its temperature changes. Returns its resolution, or 0 if it doesn't.
pub fn coarse_resolution(hours: [Reading]) -> Int {
  if not [1, 2, 3].any(apart => repeats_itself(hours, apart)) { return 0 }
  pascals = resolution(hours, least_seen: 2)
  if pascals <= coarsest_resolution { pascals } else { 0 }
}

// Of the readings this far apart whose temperatures differ, a quarter have the same pressure.
fn repeats_itself(hours: [Reading], apart: Size) -> Bool {
  var changes = 0, repeats = 0
  for at in apart..hours.size {
    (earlier, later) = (hours[at - apart], hours[at])
    if later.temperature == earlier.temperature { continue }
    changes += 1
    if later.pressure == earlier.pressure { repeats += 1 }
  }

  repeats > 0 and 4 * repeats >= changes
}

fn widest_margin(hours: [Reading]) -> Int {
  require not hours.is_empty()
  claim every margin: Int {
    if margin <= result { is_modest(margin, hours) }
  }

  airs: List<Int> = hours.map(reading => reading.air())
  usual = median(airs)
  prove 2 * hours.count(it => it.air() >= usual) >= hours.size
  usual * 6 / 100
}

// The pascals to which the sensor rounds. A coarse one repeats itself, and so seems quieter than it
// is. It takes several different pressures to show this, and with too few it returns 0.
pub fn resolution(hours: [Reading], least_seen: Int = 5) -> Int {
  var pressures: List<Int> = hours.map(reading => reading.pressure)
  pressures.sort()
  pressures.dedup()
  if pressures.size < least_seen { return 0 }
  List.filled_by(pressures.size - 1, at => pressures[at + 1] - pressures[at]).min()
    else panic("there are several pressures")
}

// The reading has more air than both of its neighbors, or less.
spec fn juts_out(hours: [Reading], at: Int) -> Bool {
  0 < at < hours.size - 1
    and (hours[at].air() > max(hours[at - 1].air(), hours[at + 1].air())
      or hours[at].air() < min(hours[at - 1].air(), hours[at + 1].air()))
}

// Returns how far a reading juts above (or, if negative, below) two neighbors that agree, or none
// if it doesn't.
fn spike(hours: [Reading], at: Int, noise_margin: Int) -> Int? {
  claim if result is not none { juts_out(hours, at) }

  before = try hours.get(at - 1)
  after = try hours.get(at + 1)
  here = hours[at]
  is_dip = has_lost_air(before, here, noise_margin) and has_gained_air(here, after, noise_margin)
  is_peak = has_gained_air(before, here, noise_margin) and has_lost_air(here, after, noise_margin)
  height = here.air() - (before.air() + after.air()) / 2
  if not (is_dip or is_peak) or 2 * (before.air() - after.air()).abs() >= height.abs() {
    return none
  }

  // A leaking tire that's filled just before a weekend, or just after, makes a real one.
  falling = if is_dip { here.time - before.time } else { after.time - here.time }
  if 3.0 * fall_around(hours, at) * trend.in_days(falling) >= F64(height.abs()) { return none }
  height
}

// Returns the pascals a day that the tire was surely losing in the days before or after a reading.
fn fall_around(hours: [Reading], at: Int) -> F64 {
  from = hours.partition_point(it => it.time < hours[at - 1].time - 2 * day)
  to = hours.partition_point(it => it.time <= hours[at + 1].time + 2 * day)
  var fall = 0.0
  for side in [hours[from..at], hours[at + 1..to]] {
    if trend.fit_line(side) is some(line) { fall = max(fall, line.rate - 2.0 * line.error) }
  }

  fall
}

// A spike is a glitch unless it's a habit. In a sparse log, a tire that's found low and refilled
// every morning looks like a row of spikes, all about as deep.
fn without_glitches(hours: [Reading], noise_margin: Int) -> List<Reading> {
  claim every reading in result { hours.has(reading) }
  claim if in_order(hours) { in_order(result) }

  // No part of a fall is dropped, and nor is the last reading.
  claim every at, reading in hours { result.has(reading) or juts_out(hours, at) }
  claim result.last() == hours.last()

  spikes = List.filled_by(hours.size, at => spike(hours, at, noise_margin))
  var kept = List<Reading>()
  for at, reading in hours {
    if spikes[at] is some(height) {
      nearby = spikes[max(at - 10, 0)..min(at + 11, spikes.size)]
      alike = nearby.count(it => it is some(other) and 2 * (other - height).abs() < height.abs())
      if alike < 3 { continue }
    }

    kept.push(reading)
  }

  kept
}
