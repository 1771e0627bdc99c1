// Takes every tire of a fleet from its readings to its leaks.
import ./companions { Companions }
import ./cuts
import ./findings { Finding }
import ./fleet { Fleet, Stay }
import ./leaks
import ./reading { Reading }
import ./samples

pub data Tire { sensor: Text, stays: List<Stay>, noise_margin: Int, findings: List<Finding> }
pub data SharedSensorId { sensor: Text, vehicles: (Text, Text) }

// Returns the tires in order of their sensors.
pub fn survey(all: Fleet) -> List<Tire> {
  var tires = all.sensors().map(sensor => examine_alone(sensor, all.history(sensor)))

  // What each tire's own readings suggest says which of them are fit to be compared with.
  var others = Companions.new()
  for tire in tires {
    for number, finding in tire.findings {
      others.add(tire.sensor, number, finding.stretch, finding.leak)
    }
  }

  for edit tire in tires {
    for edit finding in tire.findings {
      if finding.leak is none { continue }
      background = others.background(tire.sensor, finding.stretch.readings)
      leak = leaks.find_leak(finding.stretch.readings, background, tire.noise_margin)
      finding = Finding.new(finding.stretch, leak)
    }
  }

  tires
}

fn examine_alone(sensor: Str, history: [Reading]) -> Tire {
  if fleet.rival_vehicles(history) is some(vehicles) { fail SharedSensorId { sensor, vehicles } }

  taken = samples.take_samples(history)
  findings = cuts.cut_up(taken.readings, cuts.find_cuts(taken)).map(stretch => {
    background = leaks.usual_background(stretch.readings)
    Finding.new(stretch, leaks.find_leak(stretch.readings, background, taken.noise_margin))
  })

  Tire { sensor, stays: fleet.stays(history), noise_margin: taken.noise_margin, findings }
}
