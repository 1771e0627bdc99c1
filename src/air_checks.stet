// Lets a tire's steady days run on through its air checks, by judging it as if they weren't listed.
// top_ups.stet says which listed top-ups are air checks.
import ./companions { Companions }
import ./findings { Finding, samples_in }
import ./reading { day, in_order }
import ./recovery { awaits_recovery, is_trouble_free }
import ./rounds
import ./samples
import ./service { When }
import ./tires { Tire }
import ./top_ups { CutPlan }

spec fn is_left_alone(tire: Tire, plan: CutPlan) -> Bool {
  is_trouble_free(tire.findings) or not plan.has_check(tire.findings)
}

// This comes after the tire's passes, since it takes those to say whether it has an episode.
pub fn run_through(edit tire: Tire, plan: CutPlan, others: Companions) {
  proved require in_order(tire.samples())
  claim tire.has_history_of(old tire)

  // Nothing changes for a tire that has no leak and no repair, or no air check.
  claim if is_left_alone(old tire, plan) { identical(tire, old tire) }

  var remaining = copy plan, start = 0
  while start + 1 < tire.findings.size {
    start += 1
    checks = remaining.checks_after(tire.findings, start)
    if checks.is_empty() or not awaits_recovery(tire.findings, start) { continue }

    passed = Trial { tire, plan: remaining, others, start, checks }.count_passed()
    if passed == 0 { continue }
    remaining = remaining.without(checks[..passed])
    tire = tire.judged_with(remaining, others)
  }
}

// A refill, which opens the tire's finding at `start`, and the air checks that follow it.
data Trial {
  tire: read Tire,
  plan: read CutPlan,
  others: read Companions,
  start: Size,
  checks: [When],
}

// Returns the refill's finding as it would be if the first `count` checks weren't listed.
fn Trial.finding_without(self, count: Int) -> Finding {
  proved require in_order(@tire.samples())

  var judged = @tire.judged_with(@plan.without(@checks[..count]), @others).findings
  judged.swap_remove(@start)
}

// Returns how many of the checks the refill's steady days run through.
fn Trial.count_passed(self) -> Int {
  proved require in_order(@tire.samples())

  var most = @checks.size, joined = @finding_without(most)
  if joined.shows_recovery() and @rounds_before_falls(joined) is some(level_rounds) {
    // Falls between checks aren't steady, so only the checks between two of the level rounds can
    // go. With fewer than two such rounds, there are none.
    if level_rounds < 2 { return 0 }
    most = level_rounds - 1
    joined = @finding_without(most)
  }

  if not joined.shows_recovery() { return 0 }

  // A cut at a later check leaves fewer readings to find a new leak by, and to date it. That
  // mustn't hide the leak, or cost the tire its 14 days.
  end = end_of_steady_days(joined)
  for count in @checks.count(check => check.to <= end)..most {
    shorter = @finding_without(count)
    was_leaking = joined.leak is some(leak) and leak.course.began < @checks[count].to
    if shorter.shows_recovery() and (shorter.leak is not none or not was_leaking) { return count }
  }

  most
}

// A round runs from the refill or a check to the next check. `joined` is the refill's finding with
// no checks listed. If its steady days take in one of a row of falling rounds, this counts the
// rounds from the refill to that one.
fn Trial.rounds_before_falls(self, joined: Finding) -> Int? {
  findings = @tire.findings

  // The refill may be a check itself, so the row may have begun before it.
  first = findings[..@start + 1].find_last_where(it => @plan.check_opening(it) is none)
    else panic("no cut opens the first stretch")

  checks = @plan.checks_after(findings, first)
  var readings = samples_in(findings[first..first + checks.size + 1])

  // A new leak is no part of it.
  if joined.leak is some(leak) { readings.retain(it => it.time < leak.course.began) }

  all = samples_in(findings)
  resolution = max(samples.resolution(all), samples.coarse_resolution(all))
  falling = rounds.find_falling(readings, checks, resolution)
  round = try falling.first_where(it => first + it.number >= @start)
  is_taken_in = round.readings[round.readings.size - 1].time < end_of_steady_days(joined)
  if is_taken_in { first + round.number - @start } else { none }
}

fn end_of_steady_days(finding: Finding) -> Moment {
  readings = finding.stretch.readings
  last = readings[finding.steady_count - 1]
  readings.get(finding.steady_count)?.time else (last.time.round_down(day) + day - 1us)
}
