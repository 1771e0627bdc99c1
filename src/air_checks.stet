// Decides which of a tire's air checks its steady days run through. An air check is a listed top-up
// that has no step in the readings, and no listed job in the days before it.
import ./episodes
import ./findings { Finding }
import ./reading { day }
import ./repairs
import ./service { Job, When }

const least_days_apart = 5

// Returns the top-ups that are air checks if they have no step, by the times at which they begin.
// The jobs are in order of time.
pub fn candidates(listed: [Job]) -> Map<Moment, When> {
  var spaced = Map<Moment, When>()
  for at, job in listed {
    is_apart = at == 0 or date_of(job) - date_of(listed[at - 1]) >= least_days_apart * day
    if job.work is :top_up and is_apart { spaced[job.when.from] = job.when }
  }

  spaced
}

fn date_of(job: Job) -> Moment { job.when.from.round_down(day) }

pub spec fn has_check(findings: [Finding], spaced: Map<Moment, When>) -> Bool {
  any it in findings {
    it.stretch.opened_by is some(cut) and not cut.is_heard and spaced.has(cut.since)
  }
}

// Returns the air checks that follow the finding at `start`, up to any other cut.
pub fn following(findings: [Finding], start: Size, spaced: Map<Moment, When>) -> List<When> {
  claim result.is_empty() or has_check(findings, spaced)

  var checks = List<When>()
  for finding in findings[start + 1..] {
    cut = finding.stretch.opened_by else panic("a cut opens every stretch but the first")
    if cut.is_heard { break }
    checks.push(spaced.get(cut.since) else break)
  }

  checks
}

pub fn without(jobs: [Job], checks: [When]) -> List<Job> {
  // No repair is lost, even if it's listed for the same time as a check.
  claim every job in jobs { job.work is :top_up or result.has(job) }

  jobs.filter(job => job.work is :repair or not checks.has(job.when))
}

pub spec fn is_trouble_free(findings: [Finding]) -> Bool {
  every it in findings {
    it.leak is none and it.stretch.opened_by?.cause is not some(:repair(_))
  }
}

// Says whether steady days from the finding at `start` would close an episode or make a repair
// hold.
pub fn awaits_recovery(findings: [Finding], start: Size) -> Bool {
  require start < findings.size
  claim if is_trouble_free(findings) { not result }

  // Checks are left out only after a refill, which still parts the drops on either side of them.
  claim if result {
    findings[start].stretch.opened_by?.cause is some(:top_up | :repair(_))
  }

  if not findings[start].stretch.is_refilled() { return false }
  if episodes.find_episodes(findings[..start]).any(it => it.closed_by is none) { return true }

  repair = findings[..start + 1].find_last_where(it => it.stretch.is_repaired()) else return false
  match repairs.judge(findings, repair) {
    :held(at) | :failed(at) | :dropped(at) | :redone(at) => start <= at
    :unsettled => true
    :too_early => false
  }
}

// Returns how many of the checks after a refill its steady days run through. `judge_without` gives
// the refill's finding as it would be if that many of them weren't listed.
pub fn count_passed(checks: [When], judge_without: fn(Int) -> Finding) -> Int {
  joined = judge_without(checks.size)
  if not joined.shows_recovery() { return 0 }

  // A cut at a later check leaves fewer readings to find a new leak by, and to date it. That
  // mustn't hide the leak, or cost the tire its 14 days.
  end = end_of_steady_days(joined)
  for count in checks.count(check => check.to <= end)..checks.size {
    shorter = judge_without(count)
    was_leaking = joined.leak is some(leak) and leak.course.began < checks[count].to
    if shorter.shows_recovery() and (shorter.leak is not none or not was_leaking) { return count }
  }

  checks.size
}

fn end_of_steady_days(finding: Finding) -> Moment {
  readings = finding.stretch.readings
  last = readings[finding.steady_count - 1]
  readings.get(finding.steady_count)?.time else (last.time.round_down(day) + day - 1us)
}
