// A tire's history with what was found in each stretch of it, and the rules that always hold of
// that. A Tire is made in examining.stet, and revised in passes.stet.
import ./companions { Companions }
import ./cuts { Cut, Stretch, cut_up, is_cut_between }
import ./drop_leaks
import ./episodes
import ./findings { Finding, has_sample, samples_in, stayed_steady, steady_days }
import ./fleet { Stay }
import ./leaks { Leak }
import ./let_outs { Midway }
import ./reading { Air, Reading, day, in_order, temperature_explains }
import ./recovery { awaits_recovery }
import ./samples { Samples, are_from }
import ./sawtooth { Sawtooth }
import ./top_ups { CutPlan }
import ./tracks { Track }

part examining, passes, proofs/tires

pub type Tire {
  pub readonly sensor: Text,
  pub readonly stays: List<Stay>,
  pub readonly noise_margin: Int,
  pub readonly midway: Midway,  // No finding has these samples.
  pub readonly sawteeth: List<Sawtooth>,
  pub readonly findings: List<Finding>,
  // the findings that a drop leak's drops open
  pub readonly leak_drops: Set<Int> = Set(),
}
  // Every leak comes with two of the tire's own samples.
  claim every finding in @findings { shows_leak(@findings, finding.leak) }

  // What a finding shows came after the top-up or repair that opens it, and before the next.
  claim every at in 1..@findings.size {
    is_cut_between(@findings[at - 1].stretch, @findings[at].stretch)
  }

  // Steady readings end where repeated falls begin.
  claim every finding in @findings { is_steady_only_before_falls(finding, @sawteeth) }

  // Whatever stayed steady before a leak or repeated falls gets the credit.
  claim every finding in @findings { credits_steadiness(finding, @sawteeth) }

  // A plain loss between two cuts is a leak, whatever the companions did.
  claim every finding in @findings { misses_no_plain_loss(finding, @noise_margin) }

  // No top-up or repair, seen or listed, can hide a tire's going flat.
  claim keeps_flats_whole(@findings.flat_map(it => it.stretch.readings), @findings)

  // Nor can one hide a step down of over a quarter.
  claim hides_no_big_step(@findings.flat_map(it => it.stretch.readings), @findings)

pub spec fn Tire.samples(self) -> [Reading] { @findings.flat_map(it => it.stretch.readings) }

pub fn Tire.last_stay(self) -> Stay { @stays.last() else panic("a tire was heard") }

// The last stretches are empty if jobs came after the readings.
pub fn Tire.last_sample(self) -> Reading {
  claim @samples().last() == result

  finding =
    @findings.last_where(it => not it.stretch.readings.is_empty()) else panic("a tire has a sample")
  finding.stretch.readings[finding.stretch.readings.size - 1]
}

// Says whether the finding at this position is opened by a drop that's no part of a leak.
pub fn Tire.has_sudden_drop(self, at: Size) -> Bool {
  @findings[at].stretch.follows_drop() and not @leak_drops.has(at)
}

// The tire's route and its findings are made of this history's readings, and of no others.
pub spec fn Tire.follows(self, history: [Reading]) -> Bool {
  identical(@stays, fleet.stays(history))
    and identical(
      Samples { readings: @samples(), noise_margin: @noise_margin, midway: @midway },
      samples.take_samples(history),
    )
}

pub spec fn Tire.has_history_of(self, other: Tire) -> Bool {
  @sensor == other.sensor
    and identical(@stays, other.stays)
    and @noise_margin == other.noise_margin
    and identical(@midway, other.midway)
    and identical(@samples(), other.samples())
}

spec fn shows_leak(findings: [Finding], leak: Leak?) -> Bool {
  if leak is some(it) {
    has_sample(findings, it.high) and has_sample(findings, it.low)
  }
}

spec fn is_steady_only_before_falls(finding: Finding, sawteeth: [Sawtooth]) -> Bool {
  every it in finding.steady_readings() {
    not sawtooth.is_falling_by(sawteeth, finding.stretch, it.time)
  }
}

spec fn credits_steadiness(finding: Finding, sawteeth: [Sawtooth]) -> Bool {
  every count in 0..=finding.stretch.readings.size {
    if is_untroubled_for(finding, sawteeth, count)
        and stayed_steady(finding.stretch.readings[..count]) {
      finding.steady_count == count
    }
  }
}

// Exactly the first `count` readings are earlier than both the leak and the falls.
spec fn is_untroubled_for(finding: Finding, sawteeth: [Sawtooth], count: Int) -> Bool {
  every at, it in finding.stretch.readings {
    (at >= count)
      == ((finding.leak is some(leak) and leak.course.began <= it.time)
        or sawtooth.is_falling_by(sawteeth, finding.stretch, it.time))
  }
}

spec fn misses_no_plain_loss(finding: Finding, noise_margin: Int) -> Bool {
  if leaks.has_plain_loss(finding.stretch.readings, noise_margin) { finding.leak is not none }
}

spec fn is_step_from(finding: Finding, before: Reading) -> Bool {
  finding.stretch.opened_by is some(cut) and cut.steps_down_from(before)
}

spec fn keeps_flats_whole(readings: [Reading], findings: [Finding]) -> Bool {
  every at in 1..readings.size {
    if cuts.took_half(readings[at - 1], readings[at]) {
      any it in findings {
        cuts.has_pair(it.stretch.readings, readings[at - 1], readings[at])
          or (cuts.is_second_with_air(at, readings[at]) and is_step_from(it, readings[0]))
      }
    }
  }
}

spec fn hides_no_big_step(readings: [Reading], findings: [Finding]) -> Bool {
  every at in 1..readings.size {
    if cuts.is_big_step(readings[at - 1], readings[at]) {
      any it in findings {
        cuts.has_pair(it.stretch.readings, readings[at - 1], readings[at])
          or is_step_from(it, readings[at - 1])
      }
    }
  }
}

spec fn temperature_explains_all(readings: [Reading]) -> Bool {
  every before in readings {
    every after in readings {
      if before.time <= after.time { temperature_explains(before, after) }
    }
  }
}

pub spec fn Tire.is_fairly_accused(self, readings: [Reading]) -> Bool {
  opaque

  if temperature_explains_all(readings) {
    every finding in @findings { finding.leak is none }
  }
}
