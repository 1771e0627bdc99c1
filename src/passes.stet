part of tires

// Revises a tire's findings by its companions, and by one another.

// Each pass goes by the findings that the one before it left. A new pass belongs here, so that it
// also runs when a tire is judged again without its air checks.
pub fn Tire.run_passes(edit self, plan: CutPlan, others: Companions) {
  claim identical(self, Tire { ..old self, findings: @findings, leak_drops: @leak_drops })
  claim identical(@samples(), (old self).samples())

  @compare_with(others)
  @join_drops(others)
  @date_leaks_back(plan, others)
}

// A fall that the vehicle's other tires shared is no leak, and no part of one.
fn Tire.compare_with(edit self, others: Companions) {
  claim identical(self, Tire { ..old self, findings: @findings })
  claim identical(@samples(), (old self).samples())

  for edit finding in @findings {
    if not finding.is_tentative { continue }
    background = others.background(@sensor, finding.stretch.readings)
    finding = examine(finding.stretch, background, @noise_margin, @sawteeth, (before, after) => {
      others.shared_fall(@sensor, before, after)
    })
  }
}

// Makes one leak of sudden drops that had no top-up or repair between them.
fn Tire.join_drops(edit self, others: Companions) {
  claim identical(self, Tire { ..old self, findings: @findings, leak_drops: @leak_drops })
  claim identical(@samples(), (old self).samples())

  all = drop_leaks.find_drop_leaks(@findings, (high, low) => others.share_drop(@sensor, high, low))
  for found in all {
    for at in found.drops { @leak_drops.add(at) }
  }

  spec before = @findings
  for at, edit finding in @findings {
    invariant every number, it in @findings {
      identical(it.stretch, before[number].stretch) and shows_leak(before, it.leak)
    }

    found = all.first_where(it => it.is_leak_of(at, finding)) else continue
    falling = sawtooth.onset_in(@sawteeth, finding.stretch).falling
    finding = Finding.new(finding.stretch, found.leak, falling)
  }
}

// A slow leak may not show until after a top-up, though it began before. The steady days that came
// first still close an episode, or make a repair hold. A stretch that ends at an air check waits to
// be judged without it.
fn Tire.date_leaks_back(edit self, plan: CutPlan, others: Companions) {
  claim identical(self, Tire { ..old self, findings: @findings })
  claim identical(@samples(), (old self).samples())

  spec before = @findings
  for at in 0..@findings.size {
    invariant @findings.size == before.size and every number, it in @findings {
      identical(it.stretch, before[number].stretch) and shows_leak(before, it.leak)
    }

    stretch = @findings[at].stretch
    [first, .., last] = stretch.readings else continue
    if last.time - first.time <= steady_days * day
        or not episodes.comes_before_leak(@findings, at)
        or not plan.checks_after(@findings, at).is_empty()
        or not awaits_recovery(@findings, at) {
      continue
    }

    background = others.background(@sensor, stretch.readings)
    leak = leaks.trace_last_fall(stretch.readings, background) else continue
    finding = Finding.new(stretch, leak, sawtooth.onset_in(@sawteeth, stretch).falling)
    if finding.shows_recovery() { @findings[at] = finding }
  }
}
