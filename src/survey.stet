// Takes every tire of a fleet from its readings to its leaks.
import parallel
import ./air_checks
import ./companions { Companions }
import ./fleet { Fleet }
import ./jobs { by_tire }
import ./reading { in_order }
import ./samples { are_from }
import ./service { Job }
import ./tires { Tire, leaks_show_in_history }
import ./top_ups { CutPlan }
import ./tracks { follow }

// Returns the tires in order of their sensors.
pub fn survey(all: Fleet, jobs: [Job] = []) -> List<Tire> {
  // Each sensor is one tire, which has that sensor's history.
  claim if succeeds { result.map(tire => tire.sensor) == all.sensors() }
  claim if succeeds {
    every tire in result { tire.follows(all.history(tire.sensor)) }
  }

  // If temperature explains every drop in a sensor's readings, its tire has no leak.
  claim if succeeds {
    every tire in result { tire.is_fairly_accused(all.filed_under(tire.sensor)) }
  }

  tracks = parallel.map(all.sensors(), sensor => follow(all, sensor))
  listed = by_tire(tracks, jobs)
  sawteeth = parallel.filled_by(tracks.size, at => tracks[at].find_sawteeth(listed[at], tracks))
  plans = List.filled_by(tracks.size, at => {
    CutPlan.new(tracks[at].seen_cuts(sawteeth[at]), listed[at], tracks[at].samples)
  })

  var tires = List<Tire>()
  for at, track in take tracks { tires.push(Tire.new(track, plans[at], sawteeth[at])) }

  // What each tire's own readings suggest says which of them are fit to be compared with.
  var others = Companions.new()
  for at, tire in tires { tire.add_as_companion(edit others, plans[at]) }

  for at, edit tire in tires {
    invariant every it in tires {
      in_order(it.samples()) and are_from(all.filed_under(it.sensor), it.samples())
    }

    // These two keep the search short.
    invariant tires.map(it => it.sensor) == all.sensors()
    invariant every it in tires { it.follows(all.history(it.sensor)) }

    tire.run_passes(plans[at], others)
    air_checks.run_through(edit tire, plans[at], others)
  }

  prove every tire in tires { tire.is_fairly_accused(all.filed_under(tire.sensor)) } by {
    leaks_show_in_history(tire, all.filed_under(tire.sensor))
  }

  tires
}
