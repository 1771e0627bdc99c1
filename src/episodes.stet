// Joins a tire's leaking stretches into episodes, which last until the tire is shown to hold air.
import ./findings { Finding }
import ./leaks { Course }
import ./trend

// These are positions among a tire's findings: the first and the last that leaked, and the one
// that showed the tire's recovery.
pub data Episode { first: Size, last: Size, closed_by: Size? }

spec fn leaks_at(findings: [Finding], at: Int) -> Bool {
  0 <= at < findings.size and findings[at].leak is not none
}

spec fn recovers_at(findings: [Finding], at: Int) -> Bool {
  0 <= at < findings.size and findings[at].shows_recovery()
}

// An episode starts and ends with a leak, and is closed by the first recovery after its start and
// by nothing else. Only the first `seen` findings are looked at.
spec fn is_faithful(episode: Episode, findings: [Finding], seen: Int) -> Bool {
  end = episode.closed_by else seen
  episode.first <= episode.last < end <= seen
    and leaks_at(findings, episode.first)
    and leaks_at(findings, episode.last)
    and (episode.closed_by is none or (end < seen and recovers_at(findings, end)))
    and every at in episode.first + 1..end { not recovers_at(findings, at) }
    and every at in episode.last + 1..end { not leaks_at(findings, at) }
}

pub fn find_episodes(findings: [Finding]) -> List<Episode> {
  claim every episode in result { is_faithful(episode, findings, findings.size) }

  // No leak is left off the list.
  claim every at in 0..findings.size {
    if leaks_at(findings, at) {
      any episode in result { episode.first <= at <= episode.last }
    }
  }

  // A tire whose latest readings show a leak is never given the all-clear.
  claim if leaks_at(findings, findings.size - 1) {
    result.last() is some(episode) and episode.closed_by is none
  }

  var episodes = List<Episode>(), open: Episode? = none
  for at, finding in findings {
    invariant if open is some(it) { it.closed_by is none and is_faithful(it, findings, at) }
    invariant every earlier in 0..at {
      if leaks_at(findings, earlier) {
        (open is some(it) and it.first <= earlier <= it.last)
          or any done in episodes { done.first <= earlier <= done.last }
      }
    }

    // A stretch's steady part comes before its leak.
    if open is some(episode) and finding.shows_recovery() {
      episodes.push(Episode { ..episode, closed_by: at })
      open = none
    }

    if finding.leak is not none {
      open = Episode { first: open?.first else at, last: at, closed_by: none }
    }
  }

  if open is some(episode) { episodes.push(episode) }
  episodes
}

// Says whether the finding at a position shows nothing, and the next to show anything is a leak,
// with only refills between them.
pub fn comes_before_leak(findings: [Finding], at: Size) -> Bool {
  for number, finding in findings[at..] {
    if not finding.stretch.is_refilled() or finding.steady_count > 0 { return false }
    if finding.leak is not none { return number > 0 }
  }

  false
}

// A drop leak has one course, though it runs through several findings.
pub fn Episode.courses(self, findings: [Finding]) -> List<Course> {
  var courses = findings[@first..@last + 1].filter_map(it => it.leak?.course)
  courses.dedup()
  courses
}

// An episode's rate, in pascals a day.
pub fn average_rate(courses: [Course]) -> F64 {
  courses.sum(it => it.rate * days_falling(it)) / courses.sum(days_falling)
}

fn days_falling(course: Course) -> F64 { trend.in_days(course.lowest.time - course.began) }
