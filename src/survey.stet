// Takes every tire of a fleet from its readings to its leaks.
import ./companions { Companions }
import ./cuts { Cut }
import ./findings { Finding }
import ./fleet { Fleet, Stay }
import ./leaks
import ./reading { Reading }
import ./samples { Samples }
import ./service { Job }

pub data Tire { sensor: Text, stays: List<Stay>, noise_margin: Int, findings: List<Finding> }
pub data SharedSensorId { sensor: Text, vehicles: (Text, Text) }

pub data UnknownTire { job: Job }

data Track { sensor: Text, stays: List<Stay>, samples: Samples, cuts: List<Cut> }

// Returns the tires in order of their sensors.
pub fn survey(all: Fleet, jobs: [Job] = []) -> List<Tire> {
  var tracks = all.sensors().map(sensor => follow(sensor, all.history(sensor)))
  for job in jobs.sorted_by(it => (it.when.from, it.when.to, it.work is :repair)) {
    at = find_target(tracks, job) else fail UnknownTire { job }
    cuts.add_job(edit tracks[at].cuts, job)
  }

  var tires = List<Tire>()
  for track in take tracks { tires.push(examine_alone(track)) }

  // What each tire's own readings suggest says which of them are fit to be compared with.
  var others = Companions.new()
  for tire in tires {
    for number, finding in tire.findings {
      others.add(tire.sensor, number, finding.stretch, finding.leak)
    }
  }

  for edit tire in tires {
    for edit finding in tire.findings {
      if finding.leak is none { continue }
      background = others.background(tire.sensor, finding.stretch.readings)
      leak = leaks.find_leak(finding.stretch.readings, background, tire.noise_margin)
      finding = Finding.new(finding.stretch, leak)
    }
  }

  tires
}

fn follow(sensor: Str, history: [Reading]) -> Track {
  if fleet.rival_vehicles(history) is some(vehicles) { fail SharedSensorId { sensor, vehicles } }

  taken = samples.take_samples(history)
  Track { sensor, stays: fleet.stays(history), cuts: cuts.find_cuts(taken), samples: taken }
}

// A wheel names the tire that came into the shop on it, which is the last to have arrived there.
// If the job is older than that wheel's readings, it's the first to arrive afterward.
fn find_target(tracks: [Track], job: Job) -> Int? {
  match job.target {
    :sensor(sensor) => tracks.find_where(track => track.sensor == sensor)
    :wheel(place) => {
      var ranked = List<(Bool, Duration, Int)>()
      for at, track in tracks {
        arrived = fleet.arrival(track.stays, place, job.when.from) else continue
        ranked.push((arrived > job.when.from, (arrived - job.when.from).abs(), at))
      }

      (try ranked.min()).2
    }
  }
}

fn examine_alone(track: Track) -> Tire {
  noise_margin = track.samples.noise_margin
  findings = cuts.cut_up(track.samples.readings, track.cuts).map(stretch => {
    background = leaks.usual_background(stretch.readings)
    Finding.new(stretch, leaks.find_leak(stretch.readings, background, noise_margin))
  })

  Tire { sensor: track.sensor, stays: track.stays, noise_margin, findings }
}
