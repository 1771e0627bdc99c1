part of tires

// A tire has a leak if it plainly lost half its pressure from one sample to the next, unless
// that's a sudden drop from a wild start.
pub proof fn going_flat_is_a_leak(tire: Tire, at: Size, full: Air) {
  require 0 < at < tire.samples().size, every it in tire.samples() { it.air() <= full }

  spec (before, after) = (tire.samples()[at - 1], tire.samples()[at])

  require cuts.took_half(before, after)
  require leaks.is_plain_loss(before, after, full, tire.noise_margin)

  claim any finding in tire.findings {
    finding.leak is not none
      or (cuts.is_second_with_air(at, after) and is_step_from(finding, before))
  }

  prove every finding in tire.findings {
    if cuts.has_pair(finding.stretch.readings, before, after) {
      leaks.has_plain_loss(finding.stretch.readings, tire.noise_margin)
    }
  } by {
    leaks.plain_beside_less_air(
      before,
      after,
      full,
      leaks.most_air(finding.stretch.readings),
      tire.noise_margin,
    )
  }
}

pub proof fn leaks_show_in_history(tire: Tire, filed: [Reading]) {
  require are_from(filed, tire.samples())
  claim tire.is_fairly_accused(filed)

  // This step keeps the search short.
  prove every finding in tire.findings {
    every sample in finding.stretch.readings { samples.is_from(filed, sample) }
  }
}
