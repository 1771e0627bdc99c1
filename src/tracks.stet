// Follows a sensor from its readings to its samples, and to the steps and sawteeth that they show.
import ./cuts { Cut }
import ./fleet { Fleet, Stay }
import ./reading { Reading }
import ./samples { Samples }
import ./sawtooth { Sawtooth }
import ./service { Job }
import ./steps

pub data SharedSensorId { sensor: Text, vehicles: (Text, Text) }

pub data Track { sensor: Text, stays: List<Stay>, samples: Samples, steps: List<Cut> }

pub spec fn Track.follows(self, history: [Reading]) -> Bool {
  identical(@stays, fleet.stays(history)) and identical(@samples, samples.take_samples(history))
}

pub fn follow(all: Fleet, sensor: Str) -> Track {
  claim if succeeds {
    result.sensor == sensor and result.follows(all.history(sensor))
  }

  claim if succeeds {
    samples.are_from(all.filed_under(sensor), result.samples.readings)
  }

  history = all.history(sensor)
  if fleet.rival_vehicles(history) is some(vehicles) { fail SharedSensorId { sensor, vehicles } }

  taken = samples.take_samples(history)
  Track { sensor, stays: fleet.stays(history), steps: steps.find_cuts(taken), samples: taken }
}

pub fn Track.last_heard_by(self, when: Moment) -> Moment? {
  readings = @samples.readings
  readings[..readings.partition_point(it => it.time <= when)].last()?.time
}

// `jobs` are this tire's, and `tracks` are the whole fleet's.
pub fn Track.find_sawteeth(self, jobs: [Job], tracks: [Track]) -> List<Sawtooth> {
  repairs = jobs.filter(job => job.work is :repair).map(job => job.when.from)
  var sawteeth = sawtooth.find_sawteeth(@samples, repairs)
  for edit found in sawteeth {
    var others = List<[Reading]>()
    for other in tracks {
      is_aboard = other.stays.any(stay => stay.place.vehicle == found.vehicle())
      if is_aboard and other.sensor != @sensor { others.push(other.samples.readings) }
    }

    found.mark_leaks(@samples.readings, others)
  }

  sawteeth
}

// Returns the cuts that the readings show by themselves.
pub fn Track.seen_cuts(self, sawteeth: [Sawtooth]) -> List<Cut> {
  var seen = @steps
  for found in sawteeth { found.add_top_ups(edit seen) }
  steps.remove_while_flat(edit seen, @samples.readings)
  seen
}
