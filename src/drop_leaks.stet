// Finds a tire's drop leaks. Two or more sudden drops of its own, with no top-up or repair between
// them, are one leak.
import ./findings { Finding, first_heard, has_sample }
import ./leaks { Leak }
import ./reading { Reading }

// The samples on each side of a sudden drop, and the position of the finding that it opens.
pub data Drop { before: Reading, after: Reading, at: Size }

// `drops` has the positions of the findings that the leak's drops open.
pub data DropLeak { leak: Leak, drops: List<Size> }

// `is_shared` says whether the tire's companions had the drop between two samples too.
pub fn find_drop_leaks(
  findings: [Finding],
  is_shared: fn(Reading, Reading) -> Bool,
) -> List<DropLeak> {
  claim every it in result {
    has_sample(findings, it.leak.high) and has_sample(findings, it.leak.low)
  }

  start = first_heard(findings)
  var runs: List<List<Drop>> = [[]]
  for at, finding in findings {
    invariant every run in runs {
      every it in run {
        has_sample(findings, it.before) and has_sample(findings, it.after)
      }
    }

    if finding.stretch.is_refilled() { runs.push([]) }
    drop = drop_at(findings, at) else continue

    // The first sample may be a glitch.
    if drop.before.time == start or is_shared(drop.before, drop.after) { continue }
    runs[runs.size - 1].push(drop)
  }

  runs.filter_map(run => {
    [first, .., last] = run else return none
    DropLeak {
      leak: try leaks.leak_of_drops(first.before, last.after),
      drops: run.map(it => it.at),
    }
  })
}

// The stretches on each side of a drop may be empty, if a job is listed beside it.
pub fn drop_at(findings: [Finding], at: Size) -> Drop? {
  claim if result is some(it) {
    has_sample(findings, it.before) and has_sample(findings, it.after)
  }

  if not findings[at].stretch.follows_drop() { return none }
  earlier = try findings[..at].last_where(it => not it.stretch.readings.is_empty())
  later = try findings[at..].first_where(it => not it.stretch.readings.is_empty())
  Drop { before: try earlier.stretch.readings.last(), after: later.stretch.readings[0], at }
}

// Says whether this is the leak of the finding at a position. It takes in whatever was lost between
// its drops, but another leak before the first or after the last is kept.
pub fn DropLeak.is_leak_of(self, at: Int, finding: Finding) -> Bool {
  (first, last) = (@drops[0], @drops[@drops.size - 1])
  first <= at < last or (finding.leak is none and (at == first - 1 or at == last))
}
