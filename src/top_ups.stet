// Decides which of a tire's listed top-ups count, and so where its history is cut. One that has a
// step in the readings is placed at that step. One that has none may have put in little or no air:
// 1. If the tire leaked right through it, it's ignored.
// 2. It makes no cut in the history that other tires are compared with.
// 3. If no job was listed in the days before it, it's an air check. That's a cut too, unless
//    air_checks.stet finds that steady days run through it.
import ./cuts { Cut }
import ./findings { Finding, steady_days }
import ./jobs
import ./leaks { Leak }
import ./reading { Reading, day, seepage }
import ./samples { Samples }
import ./service { Job, When }
import ./trend

// What a tire's history is cut by.
pub type CutPlan {
  seen: List<Cut>,                     // the cuts that its readings show by themselves
  believed: List<Job>,                 // the listed jobs that count
  possible_checks: Map<Moment, When>,  // by the times at which they begin
}

// The jobs are in order of time.
pub fn CutPlan.new(take seen: List<Cut>, listed: [Job], taken: Samples) -> CutPlan {
  proved require reading.in_order(taken.readings)

  believed = believable(listed, taken, seen)
  CutPlan { seen, believed, possible_checks: spaced_top_ups(listed) }
}

// The jobs come last, so that each can be placed at a step in the readings.
pub fn CutPlan.cuts(self, readings: [Reading]) -> List<Cut> {
  var all = copy @seen
  for job in @believed { jobs.add_job(edit all, job, readings) }
  all
}

// Leaves out each top-up that the tire leaked right through, unless it came at a big step down.
// Cuts at those would split the leak into parts that are each too small to find.
fn believable(listed: [Job], taken: Samples, seen: [Cut]) -> List<Job> {
  proved require reading.in_order(taken.readings)
  claim every job in listed { job.work is :top_up or result.has(job) }

  var kept = copy listed
  if listed.all(job => job.work is :repair) { return kept }

  var certain = copy seen
  for job in listed {
    if job.work is :repair { jobs.add_job(edit certain, job, taken.readings) }
  }

  for stretch in cuts.cut_up(taken.readings, certain) {
    readings = stretch.readings
    leak =
      leaks.find_leak(readings, leaks.usual_background(readings), taken.noise_margin) else continue
    kept.retain(job => {
      job.work is :repair
        or not runs_through(leak, readings, job.when.to)
        or jobs.big_step_at(job, taken.readings) is not none
    })
  }

  kept
}

// A leak's course may take in a pause, and a top-up that began one could close the episode.
fn runs_through(leak: Leak, readings: [Reading], time: Moment) -> Bool {
  if time <= leak.course.began or time > leak.course.lowest.time { return false }
  if time <= leak.low.time { return true }

  after = readings[readings.partition_point(it => it.time < time)..]
  watched = after[..after.partition_point(it => it.time <= time + steady_days * day)]
  line = trend.fit_line(watched) else return true
  line.rate > F64(seepage(watched[0].air(), day))
}

fn is_stepless_top_up(cut: Cut) -> Bool { cut.cause is :top_up and not cut.is_heard }

pub fn CutPlan.has_listed_top_up(self) -> Bool { @believed.any(job => job.work is :top_up) }

// Returns the cuts of the history that other tires are compared with. If a top-up with no step were
// one, that would show all that the tire seeped and none of the air that it got back.
pub fn CutPlan.cuts_as_companion(self, readings: [Reading]) -> List<Cut> {
  var heard = copy @seen
  for job in @believed {
    jobs.add_job(edit heard, job, readings)
    heard.retain(cut => not is_stepless_top_up(cut))
  }

  heard
}

const least_days_apart = 5

// Returns the top-ups that are far enough from the job before them to be air checks. That job may
// be one that's ignored.
fn spaced_top_ups(listed: [Job]) -> Map<Moment, When> {
  var spaced = Map<Moment, When>()
  for at, job in listed {
    is_apart = at == 0 or listed_date(job) - listed_date(listed[at - 1]) >= least_days_apart * day
    if job.work is :top_up and is_apart { spaced[job.when.from] = job.when }
  }

  spaced
}

fn listed_date(job: Job) -> Moment { job.when.from.round_down(day) }

// Returns the air check that opens a finding, if one does.
pub fn CutPlan.check_opening(self, finding: Finding) -> When? {
  cut = try finding.stretch.opened_by
  if is_stepless_top_up(cut) { @possible_checks.get(cut.since) } else { none }
}

pub spec fn CutPlan.has_check(self, findings: [Finding]) -> Bool {
  any it in findings {
    it.stretch.opened_by is some(cut) and not cut.is_heard and @possible_checks.has(cut.since)
  }
}

// Returns the air checks that follow the finding at `start`, up to any other cut.
pub fn CutPlan.checks_after(self, findings: [Finding], start: Size) -> List<When> {
  claim result.is_empty() or @has_check(findings)

  var checks = List<When>()
  for finding in findings[start + 1..] { checks.push(@check_opening(finding) else break) }
  checks
}

// Returns the plan as it would be if these air checks weren't listed.
pub fn CutPlan.without(self, checks: [When]) -> CutPlan {
  // No repair is lost, even if it's listed for the same time as a check.
  claim every job in @believed { job.work is :top_up or result.believed.has(job) }

  believed = @believed.filter(job => job.work is :repair or not checks.has(job.when))
  CutPlan { seen: copy @seen, believed, possible_checks: copy @possible_checks }
}
