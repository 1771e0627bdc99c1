part of tires

// Cuts a tire's samples into stretches, and finds what each shows by itself.

// Returns the tire as its own readings suggest. It takes `run_passes` to finish it.
pub fn Tire.new(take track: Track, plan: CutPlan, sawteeth: [Sawtooth]) -> Tire {
  proved require in_order(track.samples.readings)
  claim result.sensor == old track.sensor and identical(result.stays, old track.stays)
  claim result.noise_margin == old track.samples.noise_margin
  claim identical(result.samples(), old track.samples.readings)
  claim identical(result.midway, old track.samples.midway)

  noise_margin = track.samples.noise_margin
  readings = track.samples.readings
  findings = cut_and_examine(readings, plan.cuts(readings), noise_margin, sawteeth, known: [])
  Tire {
    sensor: track.sensor,
    stays: track.stays,
    noise_margin,
    midway: track.samples.midway,
    sawteeth,
    findings,
  }
}

// Returns the tire as it would be if its history were cut by this plan.
pub fn Tire.judged_with(self, plan: CutPlan, others: Companions) -> Tire {
  proved require in_order(@samples())
  claim result.has_history_of(self)

  readings = samples_in(@findings)
  var tire = Tire {
    sensor: copy @sensor,
    stays: copy @stays,
    noise_margin: @noise_margin,
    midway: copy @midway,
    sawteeth: copy @sawteeth,
    findings: cut_and_examine(readings, plan.cuts(readings), @noise_margin, @sawteeth, @findings),
  }

  tire.run_passes(plan, others)
  tire
}

// Adds the tire to those that others are compared with.
pub fn Tire.add_as_companion(self, edit others: Companions, plan: CutPlan) {
  proved require in_order(@samples())

  if plan.has_listed_top_up() {
    readings = samples_in(@findings)
    heard = plan.cuts_as_companion(readings)
    @add_to(edit others, cut_and_examine(readings, heard, @noise_margin, @sawteeth, @findings))
  } else {
    @add_to(edit others, @findings)
  }
}

fn Tire.add_to(self, edit others: Companions, findings: [Finding]) {
  for number, finding in findings {
    readings = let_outs.restore(finding.stretch.readings, @midway)
    others.add(
      @sensor,
      number,
      Stretch { opened_by: finding.stretch.opened_by, readings },
      finding.leak,
    )
  }
}

// The finding meets what a Tire claims of each.
spec fn is_judged_fairly(finding: Finding, noise_margin: Int, sawteeth: [Sawtooth]) -> Bool {
  is_steady_only_before_falls(finding, sawteeth)
    and credits_steadiness(finding, sawteeth)
    and misses_no_plain_loss(finding, noise_margin)
}

spec fn shows_own_leak(finding: Finding) -> Bool {
  if finding.leak is some(it) {
    finding.stretch.readings.has(it.high) and finding.stretch.readings.has(it.low)
  }
}

// Returns a finding for each stretch between the cuts. `known` has those that the tire already has.
fn cut_and_examine(
  readings: [Reading],
  cuts: [Cut],
  noise_margin: Int,
  sawteeth: [Sawtooth],
  known: [Finding],
) -> List<Finding> {
  proved require in_order(readings)
  proved require every it in known { is_judged_fairly(it, noise_margin, sawteeth) }
  claim identical(result.flat_map(it => it.stretch.readings), readings)
  claim every at in 1..result.size { is_cut_between(result[at - 1].stretch, result[at].stretch) }
  claim every it in result {
    is_judged_fairly(it, noise_margin, sawteeth) and shows_own_leak(it)
  }

  claim keeps_flats_whole(readings, result) and hides_no_big_step(readings, result)

  stretches = cut_up(readings, cuts)
  findings = stretches.map(stretch => finding_for(stretch, noise_margin, sawteeth, known))
  proof flat_map_same(findings, it => it.stretch.readings, stretches, it => it.readings)
  findings
}

// Tracing a leak is slow, so a known stretch keeps its finding. But a drop leak depends on other
// stretches, and has to be found again. A new stretch is examined by itself.
fn finding_for(
  stretch: Stretch,
  noise_margin: Int,
  sawteeth: [Sawtooth],
  known: [Finding],
) -> Finding {
  proved require in_order(stretch.readings)
  proved require every it in known { is_judged_fairly(it, noise_margin, sawteeth) }
  claim identical(result.stretch, stretch)
  claim is_judged_fairly(result, noise_margin, sawteeth) and shows_own_leak(result)

  readings = stretch.readings
  if known.first_where(it => it.stretch == stretch) is some(same) {
    is_drop_leak = same.leak is some(it) and not (readings.has(it.high) and readings.has(it.low))
    if not is_drop_leak { return same }
  }

  usual = leaks.usual_background(readings)
  var finding = examine(stretch, usual, noise_margin, sawteeth, leaks.nothing_shared)
  finding.make_leak_tentative()
  finding
}

fn examine(
  take stretch: Stretch,
  background: [F64],
  noise_margin: Int,
  sawteeth: [Sawtooth],
  shared_fall: fn(Reading, Reading) -> Int,
) -> Finding {
  proved require in_order(stretch.readings)
  claim identical(result.stretch, old stretch)
  claim is_judged_fairly(result, noise_margin, sawteeth) and shows_own_leak(result)

  onset = sawtooth.onset_in(sawteeth, stretch)
  var leak = leaks.find_leak(stretch.readings, background, noise_margin, shared_fall)
  if leak is none and onset.leaking is some(from) {
    leak = leaks.trace_leak(stretch.readings, background, from)
  }

  Finding.new(stretch, leak, onset.falling)
}
