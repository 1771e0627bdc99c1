// Finds the tire that each listed job was for, and the job's place among that tire's cuts.
import ./cuts { Cause, Cut, cut_before, is_big_step }
import ./fleet
import ./reading { Reading }
import ./service { Job }
import ./tracks { Track }

pub data UnknownTire { job: Job }

// Returns the jobs for each track, in order of time.
pub fn by_tire(tracks: [Track], listed: [Job]) -> List<List<Job>> {
  var jobs = List.filled(tracks.size, List<Job>())
  for job in listed.sorted_by(it => (it.when.from, it.when.to, it.work is :repair)) {
    at = find_target(tracks, job) else fail UnknownTire { job }
    jobs[at].push(job)
  }

  jobs
}

// A wheel names the tire that came into the shop on it, which is the last to have been heard there.
// If the job is older than that wheel's readings, it's the first to arrive afterward.
fn find_target(tracks: [Track], job: Job) -> Int? {
  match job.target {
    :sensor(sensor) => tracks.find_where(track => track.sensor == sensor)
    :wheel(place) => {
      when = job.when.from
      var ranked = List<(Bool, Duration, Duration, Int)>()
      for at, track in tracks {
        arrived = fleet.arrival(track.stays, place, when) else continue

        // A stay runs on while a tire is in storage, so its start doesn't say which came last.
        heard = max(track.last_heard_by(when) else arrived, arrived)
        ranked.push((arrived > when, (heard - when).abs(), (arrived - when).abs(), at))
      }

      (try ranked.min()).3
    }
  }
}

// Records are written from memory, and in local time.
pub const record_slack = 12h

pub spec fn has_repair(cuts: [Cut], date: Moment) -> Bool {
  any cut in cuts { cut.cause is :repair(repaired) and repaired == date }
}

// Returns the first big step at about the time of a job, unless the tire wasn't heard again.
pub fn big_step_at(job: Job, readings: [Reading]) -> Cut? {
  if (try readings.last()).time < job.when.from { return none }

  first = readings.partition_point(it => it.time < job.when.from - record_slack)
  for at in max(first, 1)..readings.size {
    if readings[at - 1].time > job.when.to + record_slack { break }
    if is_big_step(readings[at - 1], readings[at]) { return cut_before(readings, at, :drop) }
  }

  none
}

// Says whether a job is a repair that's listed only by date, on the day of the last reading.
fn is_last_day_repair(job: Job, readings: [Reading]) -> Bool {
  last = readings.last() else return false
  job.work is :repair and job.when.from < job.when.to and job.when.from <= last.time <= job.when.to
}

// Such a repair isn't blamed for its day's puncture. So it can only be a refill that was heard with
// no big step to follow, or else come after the last reading.
fn suits_last_day_repair(cut: Cut, readings: [Reading]) -> Bool {
  next = readings.partition_point(it => it.time < cut.time)
  for at in max(next, 1)..readings.size {
    if is_big_step(readings[at - 1], readings[at]) { return false }
  }

  cut.is_heard or next == readings.size
}

// Adds a job from the service record. If the readings show a step at about that time, that was the
// job. Of two such steps it was the later, as when a tire is pumped up for the drive to the shop.
// A big step down wasn't the job, and comes after it, unless the job is a last day's repair.
pub fn add_job(edit cuts: List<Cut>, job: Job, readings: [Reading]) {
  // A listed repair is never lost to another job, and no other is made up.
  claim every date: Moment {
    has_repair(cuts, date)
      == (has_repair(old cuts, date) or (job.work is :repair and date == job.when.from))
  }

  cause: Cause = match job.work {
    :top_up => :top_up
    :repair => :repair(job.when.from)
  }

  is_last = is_last_day_repair(job, readings)
  big_step = if is_last { none } else { big_step_at(job, readings) }
  var near = List<(Duration, Bool, Int)>()
  for at, cut in cuts {
    invariant every it in near {
      0 <= -it.2 < at
        and (job.work is :top_up
          or cuts[-it.2].cause is not :repair(_)
          or cuts[-it.2].cause == cause)
    }

    if cut.cause is :drop and big_step is some(step) and step.time <= cut.time { continue }
    distance = job.when.distance(cut.since, cut.time)
    is_another_repair = job.work is :repair and cut.cause is :repair(_) and cut.cause != cause
    if distance > record_slack or is_another_repair { continue }
    if is_last and not suits_last_day_repair(cut, readings) { continue }
    near.push((distance, cut.cause is :drop, -at))
  }

  if near.min() is some((_, _, latest)) {
    edit cut = cuts[-latest]
    if cut.cause is :repair(_) { return }
    cut = placed_at(cut, job, cause)
  } else if big_step is some(step) and (step.since < job.when.to or cuts.has(step)) {
    cut = placed_at(step, job, cause)
    cuts.insert(cuts.partition_point(it => it.time <= cut.time and it != step), cut)
  } else {
    at = cuts.partition_point(cut => cut.time <= job.when.to)
    cuts.insert(at, Cut { since: job.when.from, time: job.when.to, cause, is_heard: false })
  }
}

// The record places a job more closely than a gap in the log does.
fn placed_at(step: Cut, job: Job, cause: Cause) -> Cut {
  time = if step.since < job.when.to < step.time { job.when.to } else { step.time }
  Cut { ..step, time, cause }
}
