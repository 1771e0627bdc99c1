// Thins a history to one trustworthy reading an hour. Sensors chatter on the road and fall silent
// at rest, so without this a long drive would outweigh a week of cold mornings.
import ./reading { Reading, has_gained_air, has_lost_air }

pub data Samples {
  readings: List<Reading>,
  noise_margin: Int,  // the most, in pascals, that this sensor's noise could set two readings apart
}

pub fn take_samples(history: [Reading]) -> Samples {
  var hours = history.chunks_by(reading => reading.time.round_down(1h)).map(hour => typical(hour))
  mark_warmth(edit hours)
  noise_margin = measure_noise(hours)
  Samples { readings: without_glitches(hours, noise_margin), noise_margin }
}

fn median(take values: List<Int>) -> Int {
  require not values.is_empty()

  values.sort()
  values[values.size / 2]
}

// Picks the middle one of the coolest readings, since a sensor is most accurate on a cold tire.
pub fn typical(readings: [Reading]) -> Reading {
  coolest = readings.min_by(reading => reading.temperature) else panic("there are readings")
  var cool = readings.filter(reading => reading.temperature <= coolest.temperature + 3000)
  cool.sort_by(reading => reading.air())
  cool[cool.size / 2]
}

fn mark_warmth(edit hours: [Reading]) {
  for at in 0..hours.size {
    time = hours[at].time
    var coolest = hours[at].temperature
    for near in hours[max(at - 12, 0)..min(at + 13, hours.size)] {
      if (near.time - time).abs() <= 12h { coolest = min(coolest, near.temperature) }
    }

    hours[at].warmth = hours[at].temperature - coolest
  }
}

// A log with two or three readings a day repeats a pattern of cold and warm, or of low and topped
// up. That isn't noise, so this also compares readings two and three apart, and believes the
// quietest. The margin stops at 6%, so that a wild history can't excuse itself.
fn measure_noise(hours: [Reading]) -> Int {
  if hours.size < 10 { return 0 }
  airs: List<Int> = hours.map(reading => reading.air())
  var margin = median(airs) * 6 / 100
  for apart in 1..=3 {
    changes = List.filled_by(airs.size - apart, at => airs[at + apart] - airs[at])
    usual = median(changes)

    // For normal noise, this median is about one standard deviation of a reading.
    margin = min(margin, 7 * median(changes.map(change => (change - usual).abs())))
  }

  margin
}

// Returns how far a reading juts above (or, if negative, below) two neighbors that agree, or none
// if it doesn't.
fn spike(hours: [Reading], at: Int, noise_margin: Int) -> Int? {
  before = try hours.get(at - 1)
  after = try hours.get(at + 1)
  here = hours[at]
  is_dip = has_lost_air(before, here, noise_margin) and has_gained_air(here, after, noise_margin)
  is_peak = has_gained_air(before, here, noise_margin) and has_lost_air(here, after, noise_margin)
  height = here.air() - (before.air() + after.air()) / 2
  if (is_dip or is_peak) and 2 * (before.air() - after.air()).abs() < height.abs() {
    height
  } else {
    none
  }
}

// A spike is a glitch unless it's a habit. In a sparse log, a tire that's found low and refilled
// every morning looks like a row of spikes, all about as deep.
fn without_glitches(hours: [Reading], noise_margin: Int) -> List<Reading> {
  spikes = List.filled_by(hours.size, at => spike(hours, at, noise_margin))
  var kept = List<Reading>()
  for at, reading in hours {
    if spikes[at] is some(height) {
      nearby = spikes[max(at - 10, 0)..min(at + 11, spikes.size)]
      alike = nearby.count(it => it is some(other) and 2 * (other - height).abs() < height.abs())
      if alike < 3 or reading.pressure <= 0 { continue }
    }

    kept.push(reading)
  }

  kept
}
