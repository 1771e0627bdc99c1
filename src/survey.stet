// Takes every tire of a fleet from its readings to its leaks.
import parallel
import ./companions { Companions }
import ./cuts { Cut, Stretch }
import ./findings { Finding }
import ./fleet { Fleet, Stay }
import ./leaks
import ./reading { Reading }
import ./samples { Samples }
import ./sawtooth { Sawtooth }
import ./service { Job }

pub data Tire {
  sensor: Text,
  stays: List<Stay>,
  noise_margin: Int,
  sawteeth: List<Sawtooth>,
  findings: List<Finding>,
}

pub data SharedSensorId { sensor: Text, vehicles: (Text, Text) }

pub data UnknownTire { job: Job }

data Track {
  sensor: Text,
  stays: List<Stay>,
  samples: Samples,
  cuts: List<Cut>,
  jobs: List<Job> = [],
}

// Returns the tires in order of their sensors.
pub fn survey(all: Fleet, jobs: [Job] = []) -> List<Tire> {
  var tracks = parallel.map(all.sensors(), sensor => follow(sensor, all.history(sensor)))
  for job in jobs.sorted_by(it => (it.when.from, it.when.to, it.work is :repair)) {
    at = find_target(tracks, job) else fail UnknownTire { job }
    tracks[at].jobs.push(job)
  }

  sawteeth = parallel.map(tracks, track => find_sawteeth(track, tracks))
  var tires = List<Tire>()
  for at, track in take tracks { tires.push(examine_alone(track, sawteeth[at])) }

  // What each tire's own readings suggest says which of them are fit to be compared with.
  var others = Companions.new()
  for tire in tires {
    for number, finding in tire.findings {
      others.add(tire.sensor, number, finding.stretch, finding.leak)
    }
  }

  for edit tire in tires {
    for edit finding in tire.findings {
      if finding.leak is none { continue }
      background = others.background(tire.sensor, finding.stretch.readings)
      finding = examine(finding.stretch, background, tire.noise_margin, tire.sawteeth)
    }
  }

  tires
}

fn follow(sensor: Str, history: [Reading]) -> Track {
  if fleet.rival_vehicles(history) is some(vehicles) { fail SharedSensorId { sensor, vehicles } }

  taken = samples.take_samples(history)
  Track { sensor, stays: fleet.stays(history), cuts: cuts.find_cuts(taken), samples: taken }
}

// A wheel names the tire that came into the shop on it, which is the last to have arrived there.
// If the job is older than that wheel's readings, it's the first to arrive afterward.
fn find_target(tracks: [Track], job: Job) -> Int? {
  match job.target {
    :sensor(sensor) => tracks.find_where(track => track.sensor == sensor)
    :wheel(place) => {
      var ranked = List<(Bool, Duration, Int)>()
      for at, track in tracks {
        arrived = fleet.arrival(track.stays, place, job.when.from) else continue
        ranked.push((arrived > job.when.from, (arrived - job.when.from).abs(), at))
      }

      (try ranked.min()).2
    }
  }
}

fn find_sawteeth(track: Track, tracks: [Track]) -> List<Sawtooth> {
  repairs = track.jobs.filter(job => job.work is :repair).map(job => job.when.from)
  var sawteeth = sawtooth.find_sawteeth(track.samples, repairs)
  for edit found in sawteeth {
    var others = List<[Reading]>()
    for other in tracks {
      is_aboard = other.stays.any(stay => stay.place.vehicle == found.vehicle())
      if is_aboard and other.sensor != track.sensor { others.push(other.samples.readings) }
    }

    found.mark_leaks(track.samples.readings, others)
  }

  sawteeth
}

fn examine_alone(take track: Track, sawteeth: [Sawtooth]) -> Tire {
  // The jobs come last, so that each can be placed at a step in the readings.
  for found in sawteeth { found.add_top_ups(edit track.cuts) }
  for job in track.jobs { cuts.add_job(edit track.cuts, job) }

  noise_margin = track.samples.noise_margin
  findings = cuts.cut_up(track.samples.readings, track.cuts).map(stretch => {
    examine(stretch, leaks.usual_background(stretch.readings), noise_margin, sawteeth)
  })

  Tire { sensor: track.sensor, stays: track.stays, noise_margin, sawteeth, findings }
}

fn examine(
  take stretch: Stretch,
  background: [F64],
  noise_margin: Int,
  sawteeth: [Sawtooth],
) -> Finding {
  onset = sawtooth.onset_in(sawteeth, stretch)
  var leak = leaks.find_leak(stretch.readings, background, noise_margin)
  if leak is none and onset.leaking is some(from) {
    leak = leaks.trace_leak(stretch.readings, background, from)
  }

  Finding.new(stretch, leak, onset.falling)
}
