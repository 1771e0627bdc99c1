// Finds the tire that each listed job was for, and the job's place among that tire's cuts.
import ./cuts { Cause, Cut, cut_before, is_big_step }
import ./fleet
import ./reading { Place, Reading }
import ./service { Job }
import ./tracks { Track }

pub data UnknownTire { job: Job }

// Returns the jobs for each track, in order of time.
pub fn by_tire(tracks: [Track], listed: [Job]) -> List<List<Job>> {
  var ever_on = Map<Place, Set<Size>>()
  for at, track in tracks {
    for stay in track.stays { ever_on.get_or_insert(stay.place.value, Set()).add(at) }
  }

  var jobs = List.filled(tracks.size, List<Job>())
  for job in listed.sorted_by(it => (it.when.from, it.when.to, it.work is :repair)) {
    at = find_target(tracks, ever_on, job) else fail UnknownTire { job }
    jobs[at].push(job)
  }

  jobs
}

// A wheel names the tire that came into the shop on it, which is the last to have been heard there.
// If the job is older than that wheel's readings, it's the first to arrive afterward.
// `ever_on` has the positions of the tracks that were ever on each wheel.
fn find_target(tracks: [Track], ever_on: Map<Place, Set<Size>>, job: Job) -> Int? {
  match job.target {
    :sensor(sensor) => tracks.find_where(track => track.sensor == sensor)
    :wheel(place) => {
      when = job.when.from
      var ranked = List<(Bool, Duration, Duration, Int)>()
      for at in try ever_on.get(place) {
        track = tracks[at]
        arrived = fleet.arrival(track.stays, place, when) else continue

        // A stay runs on while a tire is in storage, so its start doesn't say which came last.
        heard = max(track.last_heard_by(when) else arrived, arrived)
        ranked.push((arrived > when, (heard - when).abs(), (arrived - when).abs(), at))
      }

      (try ranked.min()).3
    }
  }
}

// Records are written from memory, and in local time.
pub const record_slack = 12h

pub spec fn has_repair(cuts: [Cut], date: Moment) -> Bool {
  any cut in cuts { cut.cause is :repair(repaired) and repaired == date }
}

type Placement =
  | at_cut(Size)          // The job was the cut at this position.
  | before_big_step(Cut)  // It came just before this step, which it doesn't explain.
  | as_listed             // The readings show nothing at that time.

// Adds a job from the service record to a tire's cuts.
pub fn add_job(edit cuts: List<Cut>, job: Job, readings: [Reading]) {
  // A listed repair is never lost to another job, and no other is made up.
  claim every date: Moment {
    has_repair(cuts, date)
      == (has_repair(old cuts, date) or (job.work is :repair and date == job.when.from))
  }

  placement = if is_last_day_repair(job, readings) {
    place_last_day_repair(cuts, job, readings)
  } else {
    place_job(cuts, job, readings)
  }

  match placement {
    :at_cut(at) => if cuts[at].cause is not :repair(_) { cuts[at] = placed_at(cuts[at], job) }
    :before_big_step(step) => {
      cut = placed_at(step, job)
      cuts.insert(cuts.partition_point(it => it.time <= cut.time and it != step), cut)
    }
    :as_listed => {
      cut = Cut { since: job.when.from, time: job.when.to, cause: cause_of(job), is_heard: false }
      cuts.insert(cuts.partition_point(it => it.time <= cut.time), cut)
    }
  }
}

fn cause_of(job: Job) -> Cause {
  match job.work {
    :top_up => :top_up
    :repair => :repair(job.when.from)
  }
}

// The record places a job more closely than a gap in the log does.
fn placed_at(step: Cut, job: Job) -> Cut {
  time = if step.since < job.when.to < step.time { job.when.to } else { step.time }
  Cut { ..step, time, cause: cause_of(job) }
}

// If the readings show a step at about the job's time, that was the job. But it wasn't a big step
// down, or any drop after one.
fn place_job(cuts: [Cut], job: Job, readings: [Reading]) -> Placement {
  big_step = big_step_at(job, readings)
  nearest = nearest_cut(cuts, job, cut => {
    not (cut.cause is :drop and big_step is some(step) and step.time <= cut.time)
  })

  if nearest is some(at) { return :at_cut(at) }
  match big_step {
    some(step) if step.since < job.when.to or cuts.has(step) => :before_big_step(step)
    else => :as_listed
  }
}

// Returns the first big step at about the time of a job, unless the tire wasn't heard again.
pub fn big_step_at(job: Job, readings: [Reading]) -> Cut? {
  if (try readings.last()).time < job.when.from { return none }

  first = readings.partition_point(it => it.time < job.when.from - record_slack)
  for at in max(first, 1)..readings.size {
    if readings[at - 1].time > job.when.to + record_slack { break }
    if is_big_step(readings[at - 1], readings[at]) { return cut_before(readings, at, :drop) }
  }

  none
}

// Says whether a job is a repair that's listed only by date, on the day of the last reading.
fn is_last_day_repair(job: Job, readings: [Reading]) -> Bool {
  last = readings.last() else return false
  job.work is :repair and job.when.from < job.when.to and job.when.from <= last.time <= job.when.to
}

// Such a repair isn't blamed for its day's puncture. So it can only be a refill that was heard with
// no big step to follow, or else come after the last reading.
fn place_last_day_repair(cuts: [Cut], job: Job, readings: [Reading]) -> Placement {
  nearest = nearest_cut(cuts, job, cut => {
    next = readings.partition_point(it => it.time < cut.time)
    (cut.is_heard or next == readings.size) and not has_big_step_from(readings, next)
  })

  if nearest is some(at) { :at_cut(at) } else { :as_listed }
}

fn has_big_step_from(readings: [Reading], first: Size) -> Bool {
  for at in max(first, 1)..readings.size {
    if is_big_step(readings[at - 1], readings[at]) { return true }
  }

  false
}

// Returns the position of the nearest cut that could have been the job. Of two that are as near, a
// rise is likelier than a drop. Failing that it's the later, since a tire may be pumped up for the
// drive to the shop.
fn nearest_cut(cuts: [Cut], job: Job, suits: fn(Cut) -> Bool) -> Size? {
  claim if result is some(at) { at < cuts.size and not is_another_repair(cuts[at], job) }

  var nearest: Size? = none, best = (record_slack, true)
  for at, cut in cuts {
    distance = job.when.distance(cut.since, cut.time)
    if distance > record_slack or is_another_repair(cut, job) or not suits(cut) { continue }
    rank = (distance, cut.cause is :drop)
    if rank <= best {
      nearest = at
      best = rank
    }
  }

  nearest
}

// Each repair needs a cut of its own, to get its own verdict.
fn is_another_repair(cut: Cut, job: Job) -> Bool {
  job.work is :repair and cut.cause is :repair(date) and date != job.when.from
}
