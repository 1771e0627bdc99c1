// Explains a complaint about a warning light.
import ./let_outs
import ./reading { Reading, atmosphere }
import ./samples
import ./service { Complaint }
import ./tires { Tire }

pub type Cause =
  | leak
  | cold
  | short_of_air  // It had seeped or been let down, with no leak.
  | nothing_low

// The vehicle's lowest tire at the time, and how far it was below its usual pressure, in pascals.
pub data Lowest { sensor: Text, reading: Reading, usual: Int, is_leaking: Bool }

pub fn Lowest.shortfall(self) -> Int { @usual - @reading.pressure }
pub fn Lowest.owed_to_cold(self) -> Int { @reading.adjusted_pressure() - @reading.pressure }

pub fn Lowest.cause(self) -> Cause {
  if 10 * @shortfall() < @usual { return :nothing_low }
  if @is_leaking {
    :leak
  } else if 2 * @owed_to_cold() >= @shortfall() {
    :cold
  } else {
    :short_of_air
  }
}

// Returns none if the vehicle has no readings within half a day.
pub fn find_lowest(tires: [Tire], complaint: Complaint) -> Lowest? {
  candidates = tires.filter_map(tire => {
    lowest_reading(tire, complaint, 1h) else lowest_reading(tire, complaint, 12h)
  })

  candidates.max_by(it => F64(it.shortfall()) / F64(it.usual + atmosphere))
}

fn lowest_reading(tire: Tire, complaint: Complaint, slack: Duration) -> Lowest? {
  if not tire.stays.any(stay => stay.place.vehicle == complaint.vehicle) { return none }

  var pressures = List<Int>(), sound = List<Int>(), near = List<(Reading, Bool)>()
  for at, finding in tire.findings {
    for reading in let_outs.restore(finding.stretch.readings, tire.midway) {
      if reading.place.vehicle != complaint.vehicle { continue }
      is_leaking = tire.leak_drops.has(at)
        or (finding.leak is some(leak) and leak.course.began <= reading.time)
      pressures.push(reading.adjusted_pressure())
      if not is_leaking { sound.push(reading.adjusted_pressure()) }
      if complaint.when.distance(reading.time, reading.time) <= slack {
        near.push((reading, is_leaking))
      }
    }
  }

  (reading, is_leaking) = try near.min_by(it => it.0.pressure)
  Lowest { sensor: tire.sensor, reading, usual: usual_pressure(pressures, sound), is_leaking }
}

// The logs don't say what a tire should be filled to, so the upper quartile stands for that. A long
// leak drags it down, so the readings from when the tire was sound set a floor.
fn usual_pressure(take all: List<Int>, take sound: List<Int>) -> Int {
  all.sort()
  if sound.is_empty() { return all[all.size - 1] }
  max(all[all.size * 3 / 4], samples.median(sound))
}
