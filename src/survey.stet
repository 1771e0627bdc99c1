// Takes every tire of a fleet from its readings to its leaks.
import parallel
import ./air_checks
import ./companions { Companions }
import ./cuts { Cut, Stretch, cut_up, is_cut_between }
import ./episodes
import ./findings { Finding, has_sample, samples_in, stayed_steady, steady_days }
import ./fleet { Fleet, Stay }
import ./jobs { by_tire }
import ./leaks { Leak }
import ./let_outs { Midway }
import ./reading { Air, Reading, day, in_order, temperature_explains }
import ./recovery { awaits_recovery }
import ./samples { Samples, are_from }
import ./sawtooth { Sawtooth }
import ./service { Job }
import ./drop_leaks
import ./top_ups { CutPlan }
import ./tracks { Track, follow }

part proofs/tires

pub type Tire {
  pub readonly sensor: Text,
  pub readonly stays: List<Stay>,
  pub readonly noise_margin: Int,
  pub readonly midway: Midway,  // No finding has these samples.
  pub readonly sawteeth: List<Sawtooth>,
  pub readonly findings: List<Finding>,
  // the findings that a drop leak's drops open
  pub readonly leak_drops: Set<Int> = Set(),
}
  // Every leak comes with two of the tire's own samples.
  claim every finding in @findings { shows_leak(@findings, finding.leak) }

  // What a finding shows came after the top-up or repair that opens it, and before the next.
  claim every at in 1..@findings.size {
    is_cut_between(@findings[at - 1].stretch, @findings[at].stretch)
  }

  // Steady readings end where repeated falls begin.
  claim every finding in @findings { is_steady_only_before_falls(finding, @sawteeth) }

  // Whatever stayed steady before a leak or repeated falls gets the credit.
  claim every finding in @findings { credits_steadiness(finding, @sawteeth) }

  // A plain loss between two cuts is a leak, whatever the companions did.
  claim every finding in @findings { misses_no_plain_loss(finding, @noise_margin) }

  // No top-up or repair, seen or listed, can hide a tire's going flat.
  claim keeps_flats_whole(@findings.flat_map(it => it.stretch.readings), @findings)

  // Nor can one hide a step down of over a quarter.
  claim hides_no_big_step(@findings.flat_map(it => it.stretch.readings), @findings)

pub spec fn Tire.samples(self) -> [Reading] { @findings.flat_map(it => it.stretch.readings) }

pub fn Tire.last_stay(self) -> Stay { @stays.last() else panic("a tire was heard") }

// The last stretches are empty if jobs came after the readings.
pub fn Tire.last_sample(self) -> Reading {
  claim @samples().last() == result

  finding =
    @findings.last_where(it => not it.stretch.readings.is_empty()) else panic("a tire has a sample")
  finding.stretch.readings[finding.stretch.readings.size - 1]
}

// Says whether the finding at this position is opened by a drop that's no part of a leak.
pub fn Tire.has_sudden_drop(self, at: Size) -> Bool {
  @findings[at].stretch.follows_drop() and not @leak_drops.has(at)
}

// The tire's route and its findings are made of this history's readings, and of no others.
spec fn Tire.follows(self, history: [Reading]) -> Bool {
  identical(@stays, fleet.stays(history))
    and identical(
      Samples { readings: @samples(), noise_margin: @noise_margin, midway: @midway },
      samples.take_samples(history),
    )
}

spec fn shows_leak(findings: [Finding], leak: Leak?) -> Bool {
  if leak is some(it) {
    has_sample(findings, it.high) and has_sample(findings, it.low)
  }
}

spec fn is_steady_only_before_falls(finding: Finding, sawteeth: [Sawtooth]) -> Bool {
  every it in finding.steady_readings() {
    not sawtooth.is_falling_by(sawteeth, finding.stretch, it.time)
  }
}

spec fn credits_steadiness(finding: Finding, sawteeth: [Sawtooth]) -> Bool {
  every count in 0..=finding.stretch.readings.size {
    if is_untroubled_for(finding, sawteeth, count)
        and stayed_steady(finding.stretch.readings[..count]) {
      finding.steady_count == count
    }
  }
}

// Exactly the first `count` readings are earlier than both the leak and the falls.
spec fn is_untroubled_for(finding: Finding, sawteeth: [Sawtooth], count: Int) -> Bool {
  every at, it in finding.stretch.readings {
    (at >= count)
      == ((finding.leak is some(leak) and leak.course.began <= it.time)
        or sawtooth.is_falling_by(sawteeth, finding.stretch, it.time))
  }
}

spec fn misses_no_plain_loss(finding: Finding, noise_margin: Int) -> Bool {
  if leaks.has_plain_loss(finding.stretch.readings, noise_margin) { finding.leak is not none }
}

spec fn is_step_from(finding: Finding, before: Reading) -> Bool {
  finding.stretch.opened_by is some(cut) and cut.steps_down_from(before)
}

spec fn keeps_flats_whole(readings: [Reading], findings: [Finding]) -> Bool {
  every at in 1..readings.size {
    if cuts.took_half(readings[at - 1], readings[at]) {
      any it in findings {
        cuts.has_pair(it.stretch.readings, readings[at - 1], readings[at])
          or (cuts.is_second_with_air(at, readings[at]) and is_step_from(it, readings[0]))
      }
    }
  }
}

spec fn hides_no_big_step(readings: [Reading], findings: [Finding]) -> Bool {
  every at in 1..readings.size {
    if cuts.is_big_step(readings[at - 1], readings[at]) {
      any it in findings {
        cuts.has_pair(it.stretch.readings, readings[at - 1], readings[at])
          or is_step_from(it, readings[at - 1])
      }
    }
  }
}

spec fn temperature_explains_all(readings: [Reading]) -> Bool {
  every before in readings {
    every after in readings {
      if before.time <= after.time { temperature_explains(before, after) }
    }
  }
}

spec fn Tire.is_fairly_accused(self, readings: [Reading]) -> Bool {
  opaque

  if temperature_explains_all(readings) {
    every finding in @findings { finding.leak is none }
  }
}

// Returns the tires in order of their sensors.
pub fn survey(all: Fleet, jobs: [Job] = []) -> List<Tire> {
  // Each sensor is one tire, which has that sensor's history.
  claim if succeeds { result.map(tire => tire.sensor) == all.sensors() }
  claim if succeeds {
    every tire in result { tire.follows(all.history(tire.sensor)) }
  }

  // If temperature explains every drop in a sensor's readings, its tire has no leak.
  claim if succeeds {
    every tire in result { tire.is_fairly_accused(all.filed_under(tire.sensor)) }
  }

  tracks = parallel.map(all.sensors(), sensor => follow(all, sensor))
  listed = by_tire(tracks, jobs)
  sawteeth = parallel.filled_by(tracks.size, at => tracks[at].find_sawteeth(listed[at], tracks))
  plans = List.filled_by(tracks.size, at => {
    CutPlan.new(tracks[at].seen_cuts(sawteeth[at]), listed[at], tracks[at].samples)
  })

  var tires = List<Tire>()
  for at, track in take tracks { tires.push(examine_alone(track, plans[at], sawteeth[at])) }

  // What each tire's own readings suggest says which of them are fit to be compared with.
  var others = Companions.new()
  for at, tire in tires {
    if plans[at].has_listed_top_up() {
      tire.add_to(edit others, tire.as_companion(plans[at]))
    } else {
      tire.add_to(edit others, tire.findings)
    }
  }

  for at, edit tire in tires {
    invariant every it in tires {
      in_order(it.samples()) and are_from(all.filed_under(it.sensor), it.samples())
    }

    // These two keep the search short.
    invariant tires.map(it => it.sensor) == all.sensors()
    invariant every it in tires { it.follows(all.history(it.sensor)) }

    tire.run_passes(plans[at], others)
    air_checks.run_through(edit tire, plans[at], others)
  }

  prove every tire in tires { tire.is_fairly_accused(all.filed_under(tire.sensor)) } by {
    leaks_show_in_history(tire, all.filed_under(tire.sensor))
  }

  tires
}

fn Tire.add_to(self, edit others: Companions, findings: [Finding]) {
  for number, finding in findings {
    readings = let_outs.restore(finding.stretch.readings, @midway)
    others.add(
      @sensor,
      number,
      Stretch { opened_by: finding.stretch.opened_by, readings },
      finding.leak,
    )
  }
}

// Returns the findings that other tires are compared with.
fn Tire.as_companion(self, plan: CutPlan) -> List<Finding> {
  proved require in_order(@samples())

  readings = samples_in(@findings)
  cut_and_examine(readings, plan.cuts_as_companion(readings), @noise_margin, @sawteeth, @findings)
}

// Each pass goes by the findings that the one before it left.
fn Tire.run_passes(edit self, plan: CutPlan, others: Companions) {
  claim identical(self, Tire { ..old self, findings: @findings, leak_drops: @leak_drops })
  claim identical(@samples(), (old self).samples())

  @compare_with(others)
  @join_drops(others)
  @date_leaks_back(plan, others)
}

// A fall that the vehicle's other tires shared is no leak, and no part of one.
fn Tire.compare_with(edit self, others: Companions) {
  claim identical(self, Tire { ..old self, findings: @findings })
  claim identical(@samples(), (old self).samples())

  for edit finding in @findings {
    if not finding.is_tentative { continue }
    background = others.background(@sensor, finding.stretch.readings)
    finding = examine(finding.stretch, background, @noise_margin, @sawteeth, (before, after) => {
      others.shared_fall(@sensor, before, after)
    })
  }
}

// Makes one leak of sudden drops that had no top-up or repair between them.
fn Tire.join_drops(edit self, others: Companions) {
  claim identical(self, Tire { ..old self, findings: @findings, leak_drops: @leak_drops })
  claim identical(@samples(), (old self).samples())

  all = drop_leaks.find_drop_leaks(@findings, (high, low) => others.share_drop(@sensor, high, low))
  for found in all {
    for at in found.drops { @leak_drops.add(at) }
  }

  spec before = @findings
  for at, edit finding in @findings {
    invariant every number, it in @findings {
      identical(it.stretch, before[number].stretch) and shows_leak(before, it.leak)
    }

    found = all.first_where(it => it.is_leak_of(at, finding)) else continue
    falling = sawtooth.onset_in(@sawteeth, finding.stretch).falling
    finding = Finding.new(finding.stretch, found.leak, falling)
  }
}

// A slow leak may not show until after a top-up, though it began before. The steady days that came
// first still close an episode, or make a repair hold. A stretch that ends at an air check waits to
// be judged without it.
fn Tire.date_leaks_back(edit self, plan: CutPlan, others: Companions) {
  claim identical(self, Tire { ..old self, findings: @findings })
  claim identical(@samples(), (old self).samples())

  spec before = @findings
  for at in 0..@findings.size {
    invariant @findings.size == before.size and every number, it in @findings {
      identical(it.stretch, before[number].stretch) and shows_leak(before, it.leak)
    }

    stretch = @findings[at].stretch
    [first, .., last] = stretch.readings else continue
    if last.time - first.time <= steady_days * day
        or not episodes.comes_before_leak(@findings, at)
        or not plan.checks_after(@findings, at).is_empty()
        or not awaits_recovery(@findings, at) {
      continue
    }

    background = others.background(@sensor, stretch.readings)
    leak = leaks.trace_last_fall(stretch.readings, background) else continue
    finding = Finding.new(stretch, leak, sawtooth.onset_in(@sawteeth, stretch).falling)
    if finding.shows_recovery() { @findings[at] = finding }
  }
}

pub spec fn Tire.has_history_of(self, other: Tire) -> Bool {
  @sensor == other.sensor
    and identical(@stays, other.stays)
    and @noise_margin == other.noise_margin
    and identical(@midway, other.midway)
    and identical(@samples(), other.samples())
}

// Returns the tire as it would be if its history were cut by this plan.
pub fn Tire.judged_with(self, plan: CutPlan, others: Companions) -> Tire {
  proved require in_order(@samples())
  claim result.has_history_of(self)

  readings = samples_in(@findings)
  var tire = Tire {
    sensor: copy @sensor,
    stays: copy @stays,
    noise_margin: @noise_margin,
    midway: copy @midway,
    sawteeth: copy @sawteeth,
    findings: cut_and_examine(readings, plan.cuts(readings), @noise_margin, @sawteeth, @findings),
  }

  tire.run_passes(plan, others)
  tire
}

fn examine_alone(take track: Track, plan: CutPlan, sawteeth: [Sawtooth]) -> Tire {
  proved require in_order(track.samples.readings)
  claim result.sensor == old track.sensor and identical(result.stays, old track.stays)
  claim result.noise_margin == old track.samples.noise_margin
  claim identical(result.samples(), old track.samples.readings)
  claim identical(result.midway, old track.samples.midway)

  noise_margin = track.samples.noise_margin
  readings = track.samples.readings
  findings = cut_and_examine(readings, plan.cuts(readings), noise_margin, sawteeth, known: [])
  Tire {
    sensor: track.sensor,
    stays: track.stays,
    noise_margin,
    midway: track.samples.midway,
    sawteeth,
    findings,
  }
}

// The finding meets what a Tire claims of each.
spec fn is_judged_fairly(finding: Finding, noise_margin: Int, sawteeth: [Sawtooth]) -> Bool {
  is_steady_only_before_falls(finding, sawteeth)
    and credits_steadiness(finding, sawteeth)
    and misses_no_plain_loss(finding, noise_margin)
}

spec fn shows_own_leak(finding: Finding) -> Bool {
  if finding.leak is some(it) {
    finding.stretch.readings.has(it.high) and finding.stretch.readings.has(it.low)
  }
}

// Returns a finding for each stretch between the cuts. `known` has those that the tire already has.
fn cut_and_examine(
  readings: [Reading],
  cuts: [Cut],
  noise_margin: Int,
  sawteeth: [Sawtooth],
  known: [Finding],
) -> List<Finding> {
  proved require in_order(readings)
  proved require every it in known { is_judged_fairly(it, noise_margin, sawteeth) }
  claim identical(result.flat_map(it => it.stretch.readings), readings)
  claim every at in 1..result.size { is_cut_between(result[at - 1].stretch, result[at].stretch) }
  claim every it in result {
    is_judged_fairly(it, noise_margin, sawteeth) and shows_own_leak(it)
  }

  claim keeps_flats_whole(readings, result) and hides_no_big_step(readings, result)

  stretches = cut_up(readings, cuts)
  findings = stretches.map(stretch => finding_for(stretch, noise_margin, sawteeth, known))
  proof flat_map_same(findings, it => it.stretch.readings, stretches, it => it.readings)
  findings
}

// Tracing a leak is slow, so a known stretch keeps its finding. But a drop leak depends on other
// stretches, and has to be found again. A new stretch is examined by itself.
fn finding_for(
  stretch: Stretch,
  noise_margin: Int,
  sawteeth: [Sawtooth],
  known: [Finding],
) -> Finding {
  proved require in_order(stretch.readings)
  proved require every it in known { is_judged_fairly(it, noise_margin, sawteeth) }
  claim identical(result.stretch, stretch)
  claim is_judged_fairly(result, noise_margin, sawteeth) and shows_own_leak(result)

  readings = stretch.readings
  if known.first_where(it => it.stretch == stretch) is some(same) {
    is_drop_leak = same.leak is some(it) and not (readings.has(it.high) and readings.has(it.low))
    if not is_drop_leak { return same }
  }

  usual = leaks.usual_background(readings)
  var finding = examine(stretch, usual, noise_margin, sawteeth, leaks.nothing_shared)
  finding.make_leak_tentative()
  finding
}

fn examine(
  take stretch: Stretch,
  background: [F64],
  noise_margin: Int,
  sawteeth: [Sawtooth],
  shared_fall: fn(Reading, Reading) -> Int,
) -> Finding {
  proved require in_order(stretch.readings)
  claim identical(result.stretch, old stretch)
  claim is_judged_fairly(result, noise_margin, sawteeth) and shows_own_leak(result)

  onset = sawtooth.onset_in(sawteeth, stretch)
  var leak = leaks.find_leak(stretch.readings, background, noise_margin, shared_fall)
  if leak is none and onset.leaking is some(from) {
    leak = leaks.trace_leak(stretch.readings, background, from)
  }

  Finding.new(stretch, leak, onset.falling)
}
