// Says where steady days would settle something for a tire.
import ./episodes
import ./findings { Finding }
import ./repairs

pub spec fn is_trouble_free(findings: [Finding]) -> Bool {
  every it in findings {
    it.leak is none and it.stretch.opened_by?.cause is not some(:repair(_))
  }
}

// Says whether steady days from the finding at `start` would close an episode or make a repair
// hold.
pub fn awaits_recovery(findings: [Finding], start: Size) -> Bool {
  require start < findings.size
  claim if is_trouble_free(findings) { not result }

  // Steady days start at a refill. So one still parts the drops on either side of any air checks
  // that they run through.
  claim if result {
    findings[start].stretch.opened_by?.cause is some(:top_up | :repair(_))
  }

  if not findings[start].stretch.is_refilled() { return false }
  if episodes.find_episodes(findings[..start]).any(it => it.closed_by is none) { return true }

  repair = findings[..start + 1].find_last_where(it => it.stretch.is_repaired()) else return false
  match repairs.judge(findings, repair) {
    :held(at) | :failed(at) | :dropped(at) | :redone(at) => start <= at
    :unsettled => true
    :too_early => false
  }
}
