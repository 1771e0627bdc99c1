// Decides which of a tire's air checks its steady days run through. An air check is a listed top-up
// that has no step in the readings, and no listed job in the days before it.
import ./episodes
import ./findings { Finding, samples_in }
import ./reading { day }
import ./repairs
import ./rounds
import ./samples
import ./service { When }
import ./top_ups { CutPlan }

// `joined` is the finding at `start` as it would be without some of the checks after it. If its
// steady days take in one of a row of falls between checks, this counts the rounds before that one.
pub fn rounds_before_falls(
  findings: [Finding],
  start: Size,
  plan: CutPlan,
  joined: Finding,
) -> Int? {
  // The row may have begun before `start`.
  first = findings[..start + 1].find_last_where(it => plan.check_opening(it) is none)
    else panic("no cut opens the first stretch")

  checks = plan.checks_after(findings, first)
  var readings = samples_in(findings[first..first + checks.size + 1])

  // A new leak is no part of it.
  if joined.leak is some(leak) { readings.retain(it => it.time < leak.course.began) }

  all = samples_in(findings)
  resolution = max(samples.resolution(all), samples.coarse_resolution(all))
  round = try rounds.find_falling(readings, checks, resolution)
    .first_where(it => first + it.number >= start)
  is_taken_in = round.readings[round.readings.size - 1].time < end_of_steady_days(joined)
  if is_taken_in { first + round.number - start } else { none }
}

pub spec fn is_trouble_free(findings: [Finding]) -> Bool {
  every it in findings {
    it.leak is none and it.stretch.opened_by?.cause is not some(:repair(_))
  }
}

// Says whether steady days from the finding at `start` would close an episode or make a repair
// hold.
pub fn awaits_recovery(findings: [Finding], start: Size) -> Bool {
  require start < findings.size
  claim if is_trouble_free(findings) { not result }

  // Checks are left out only after a refill, which still parts the drops on either side of them.
  claim if result {
    findings[start].stretch.opened_by?.cause is some(:top_up | :repair(_))
  }

  if not findings[start].stretch.is_refilled() { return false }
  if episodes.find_episodes(findings[..start]).any(it => it.closed_by is none) { return true }

  repair = findings[..start + 1].find_last_where(it => it.stretch.is_repaired()) else return false
  match repairs.judge(findings, repair) {
    :held(at) | :failed(at) | :dropped(at) | :redone(at) => start <= at
    :unsettled => true
    :too_early => false
  }
}

// Returns how many of the checks after a refill its steady days run through. `judge_without` gives
// the refill's finding as it would be if that many of them weren't listed, and `before_falls` gives
// `rounds_before_falls` for such a finding.
pub fn count_passed(
  checks: [When],
  judge_without: fn(Int) -> Finding,
  before_falls: fn(Finding) -> Int?,
) -> Int {
  var most = checks.size, joined = judge_without(most)

  // Falls between checks aren't steady, so the check before the first stays, and so do the rest.
  if joined.shows_recovery() and before_falls(joined) is some(level_rounds) {
    if level_rounds < 2 { return 0 }
    most = level_rounds - 1
    joined = judge_without(most)
  }

  if not joined.shows_recovery() { return 0 }

  // A cut at a later check leaves fewer readings to find a new leak by, and to date it. That
  // mustn't hide the leak, or cost the tire its 14 days.
  end = end_of_steady_days(joined)
  for count in checks.count(check => check.to <= end)..most {
    shorter = judge_without(count)
    was_leaking = joined.leak is some(leak) and leak.course.began < checks[count].to
    if shorter.shows_recovery() and (shorter.leak is not none or not was_leaking) { return count }
  }

  most
}

fn end_of_steady_days(finding: Finding) -> Moment {
  readings = finding.stretch.readings
  last = readings[finding.steady_count - 1]
  readings.get(finding.steady_count)?.time else (last.time.round_down(day) + day - 1us)
}
