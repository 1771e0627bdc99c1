// Decides which of a tire's air checks its steady days run through. An air check is a listed top-up
// that has no step in the readings, and no listed job in the days before it.
import ./cuts { Cut }
import ./episodes
import ./findings { Finding, samples_in }
import ./reading { day }
import ./repairs
import ./rounds
import ./samples
import ./service { Job, When }

const least_days_apart = 5

// Returns the top-ups that are air checks if they have no step, by the times at which they begin.
// The jobs are in order of time.
pub fn candidates(listed: [Job]) -> Map<Moment, When> {
  var spaced = Map<Moment, When>()
  for at, job in listed {
    is_apart = at == 0 or date_of(job) - date_of(listed[at - 1]) >= least_days_apart * day
    if job.work is :top_up and is_apart { spaced[job.when.from] = job.when }
  }

  spaced
}

fn date_of(job: Job) -> Moment { job.when.from.round_down(day) }

pub spec fn has_check(findings: [Finding], spaced: Map<Moment, When>) -> Bool {
  any it in findings {
    it.stretch.opened_by is some(cut) and not cut.is_heard and spaced.has(cut.since)
  }
}

// Returns the air checks that follow the finding at `start`, up to any other cut.
pub fn following(findings: [Finding], start: Size, spaced: Map<Moment, When>) -> List<When> {
  claim result.is_empty() or has_check(findings, spaced)

  var checks = List<When>()
  for finding in findings[start + 1..] {
    cut = finding.stretch.opened_by else panic("a cut opens every stretch but the first")
    checks.push(check_at(cut, spaced) else break)
  }

  checks
}

fn check_at(cut: Cut, spaced: Map<Moment, When>) -> When? {
  if cut.is_heard or cut.cause is not :top_up { none } else { spaced.get(cut.since) }
}

// `joined` is the finding at `start` as it would be without some of the checks after it. If its
// steady days take in one of a row of falls between checks, this counts the rounds before that one.
pub fn rounds_before_falls(
  findings: [Finding],
  start: Size,
  spaced: Map<Moment, When>,
  joined: Finding,
) -> Int? {
  // The row may have begun before `start`.
  first = findings[..start + 1].find_last_where(it => {
    not (it.stretch.opened_by is some(cut) and check_at(cut, spaced) is not none)
  }) else panic("no cut opens the first stretch")

  checks = following(findings, first, spaced)
  var readings = samples_in(findings[first..first + checks.size + 1])

  // A new leak is no part of it.
  if joined.leak is some(leak) { readings.retain(it => it.time < leak.course.began) }

  all = samples_in(findings)
  resolution = max(samples.resolution(all), samples.coarse_resolution(all))
  round = try rounds.find_falling(readings, checks, resolution)
    .first_where(it => first + it.number >= start)
  is_taken_in = round.readings[round.readings.size - 1].time < end_of_steady_days(joined)
  if is_taken_in { first + round.number - start } else { none }
}

pub fn without(jobs: [Job], checks: [When]) -> List<Job> {
  // No repair is lost, even if it's listed for the same time as a check.
  claim every job in jobs { job.work is :top_up or result.has(job) }

  jobs.filter(job => job.work is :repair or not checks.has(job.when))
}

pub spec fn is_trouble_free(findings: [Finding]) -> Bool {
  every it in findings {
    it.leak is none and it.stretch.opened_by?.cause is not some(:repair(_))
  }
}

// Says whether steady days from the finding at `start` would close an episode or make a repair
// hold.
pub fn awaits_recovery(findings: [Finding], start: Size) -> Bool {
  require start < findings.size
  claim if is_trouble_free(findings) { not result }

  // Checks are left out only after a refill, which still parts the drops on either side of them.
  claim if result {
    findings[start].stretch.opened_by?.cause is some(:top_up | :repair(_))
  }

  if not findings[start].stretch.is_refilled() { return false }
  if episodes.find_episodes(findings[..start]).any(it => it.closed_by is none) { return true }

  repair = findings[..start + 1].find_last_where(it => it.stretch.is_repaired()) else return false
  match repairs.judge(findings, repair) {
    :held(at) | :failed(at) | :dropped(at) | :redone(at) => start <= at
    :unsettled => true
    :too_early => false
  }
}

// Returns how many of the checks after a refill its steady days run through. `judge_without` gives
// the refill's finding as it would be if that many of them weren't listed, and `before_falls` gives
// `rounds_before_falls` for such a finding.
pub fn count_passed(
  checks: [When],
  judge_without: fn(Int) -> Finding,
  before_falls: fn(Finding) -> Int?,
) -> Int {
  var most = checks.size, joined = judge_without(most)

  // Falls between checks aren't steady, so the check before the first stays, and so do the rest.
  if joined.shows_recovery() and before_falls(joined) is some(level_rounds) {
    if level_rounds < 2 { return 0 }
    most = level_rounds - 1
    joined = judge_without(most)
  }

  if not joined.shows_recovery() { return 0 }

  // A cut at a later check leaves fewer readings to find a new leak by, and to date it. That
  // mustn't hide the leak, or cost the tire its 14 days.
  end = end_of_steady_days(joined)
  for count in checks.count(check => check.to <= end)..most {
    shorter = judge_without(count)
    was_leaking = joined.leak is some(leak) and leak.course.began < checks[count].to
    if shorter.shows_recovery() and (shorter.leak is not none or not was_leaking) { return count }
  }

  most
}

fn end_of_steady_days(finding: Finding) -> Moment {
  readings = finding.stretch.readings
  last = readings[finding.steady_count - 1]
  readings.get(finding.steady_count)?.time else (last.time.round_down(day) + day - 1us)
}
