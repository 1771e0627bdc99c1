// Decides which of a tire's listed jobs to believe. Cuts at top-ups that put in little or no air
// would split a leak into parts that are each too small to find.
import ./cuts { Cut }
import ./findings { steady_days }
import ./leaks { Leak }
import ./reading { Reading, day, seepage }
import ./samples { Samples }
import ./service { Job }
import ./trend

// Leaves out each top-up that the tire leaked right through, unless it came at a big step down.
// `seen` has the cuts that the readings show by themselves.
pub fn believable(listed: [Job], taken: Samples, seen: [Cut]) -> List<Job> {
  proved require reading.in_order(taken.readings)
  claim every job in listed { job.work is :top_up or result.has(job) }

  var kept = copy listed
  if listed.all(job => job.work is :repair) { return kept }

  var certain = copy seen
  for job in listed {
    if job.work is :repair { cuts.add_job(edit certain, job, taken.readings) }
  }

  for stretch in cuts.cut_up(taken.readings, certain) {
    readings = stretch.readings
    leak =
      leaks.find_leak(readings, leaks.usual_background(readings), taken.noise_margin) else continue
    kept.retain(job => {
      job.work is :repair
        or not runs_through(leak, readings, job.when.to)
        or cuts.big_step_at(job, taken.readings) is not none
    })
  }

  kept
}

// A leak's course may take in a pause, and a top-up that began one could close the episode.
fn runs_through(leak: Leak, readings: [Reading], time: Moment) -> Bool {
  if time <= leak.course.began or time > leak.course.lowest.time { return false }
  if time <= leak.low.time { return true }

  after = readings[readings.partition_point(it => it.time < time)..]
  watched = after[..after.partition_point(it => it.time <= time + steady_days * day)]
  line = trend.fit_line(watched) else return true
  line.rate > F64(seepage(watched[0].air(), day))
}
