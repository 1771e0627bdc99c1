// Judges whether a repair held.
import ./findings { Finding, first_heard }
import ./reading { day }

// Each position is that of the finding that settled it.
pub type Verdict =
  | held(Size)
  | failed(Size)
  | dropped(Size)  // A sudden drop came first, and it may or may not have been the leak.
  | redone(Size)   // Another repair came first.
  | unsettled      // The readings end first.
  | too_early      // It was long before the readings.

// Says whether these findings show neither a leak nor a recovery.
spec fn says_nothing(findings: [Finding], from: Int, to: Int) -> Bool {
  every at in from..to {
    findings[at].leak is none and not findings[at].shows_recovery()
  }
}

// Says whether none of these findings is opened by a repair or a sudden drop.
spec fn is_undisturbed(findings: [Finding], from: Int, to: Int) -> Bool {
  every at in from..to {
    findings[at].stretch.opened_by?.cause is none | some(:top_up)
  }
}

// Says whether a repair's date is more than 30 days before that of the tire's first sample.
fn is_long_before(findings: [Finding], repair: Size) -> Bool {
  require repair < findings.size

  date = findings[repair].stretch.repair_date() else return false
  first = first_heard(findings) else return false
  first.round_down(day) - date.round_down(day) > 30 * day
}

// `repair` is the position of the finding that the repair opens.
pub fn judge(findings: [Finding], repair: Size) -> Verdict {
  require repair < findings.size

  claim (result is :too_early) == is_long_before(findings, repair)

  // A repair held only if the tire stayed steady before any leak, and failed only if it leaked
  // first.
  claim match result {
    :held(at) => repair <= at < findings.size and findings[at].shows_recovery()
    :failed(at) => repair <= at < findings.size
      and findings[at].leak is not none
      and not findings[at].shows_recovery()
    :dropped(at) =>
      repair < at < findings.size and findings[at].stretch.opened_by?.cause is some(:drop)
    :redone(at) =>
      repair < at < findings.size and findings[at].stretch.opened_by?.cause is some(:repair(_))
    :unsettled => says_nothing(findings, repair, findings.size)
    :too_early => true
  }

  claim if result is :held(at) | :failed(at) | :dropped(at) | :redone(at) {
    says_nothing(findings, repair, at)
  }

  // No repair gets the credit or the blame for what followed a later one, or a sudden drop.
  claim match result {
    :held(at) | :failed(at) => is_undisturbed(findings, repair + 1, at + 1)
    :dropped(at) | :redone(at) => is_undisturbed(findings, repair + 1, at)
    :unsettled => is_undisturbed(findings, repair + 1, findings.size)
    :too_early => true
  }

  if is_long_before(findings, repair) { return :too_early }
  for at in repair..findings.size {
    finding = findings[at]
    if at > repair and finding.stretch.is_repaired() { return :redone(at) }
    if at > repair and finding.stretch.follows_drop() { return :dropped(at) }
    if finding.shows_recovery() { return :held(at) }
    if finding.leak is not none { return :failed(at) }
  }

  :unsettled
}
