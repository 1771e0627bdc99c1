// Surveys made-up tires with no files or report in between, and reads back what was found.
import ../episodes
import ../fleet { Fleet }
import ../leaks { Course }
import ../reading { Reading }
import ../repairs { Verdict }
import ../service { Job, When, Work }
import ../survey
import ../timeline
import ../tires { Tire }
import ../units { Units }
import ./garage { Van, at_room_temperature, on_day, sensors }

pub fn all_day(date: Int) -> When {
  When { from: on_day(F64(date)), to: on_day(F64(date) + 0.99) }
}

pub fn exactly_at(time: Moment) -> When { When { from: time, to: time } }

pub fn job_at(when: When, work: Work, sensor: Str = "A") -> Job {
  Job { when, work, target: :sensor(sensor) }
}

pub fn job_on(date: Int, work: Work, sensor: Str = "A") -> Job {
  job_at(all_day(date), work, sensor)
}

// The first tire's sensor is A, the second's is B, and so on.
pub fn surveyed(histories: [List<Reading>], jobs: [Job] = []) -> List<Tire> {
  var all = Fleet.new()
  for at, history in histories {
    for reading in history { all.add(sensors[at], reading) }
  }

  survey.survey(all, jobs)
}

// The same, for tires whose pressures in kPa are read once a day.
pub fn surveyed_daily(tires: [List<Int>], jobs: [Job] = []) -> List<Tire> {
  surveyed(tires.map(kpas => at_room_temperature(24h, kpas)), jobs)
}

pub fn courses(tire: Tire) -> List<Course> { tire.findings.filter_map(it => it.leak?.course) }

// The sensors of the van's tires that have a leak.
pub fn leaking(van: Van) -> List<Text> {
  surveyed(van.histories()).filter(tire => not courses(tire).is_empty()).map(tire => tire.sensor)
}

pub fn has_episode(tire: Tire) -> Bool { not episodes.find_episodes(tire.findings).is_empty() }

pub fn refills(tire: Tire) -> Int { tire.findings.count(it => it.stretch.is_refilled()) }

// The verdict on a tire's first repair, if it had one.
pub fn first_verdict(tire: Tire) -> Verdict? {
  repairs.judge(tire.findings, try tire.findings.find_where(it => it.stretch.is_repaired()))
}

// A tire's episodes, and then its first repair's verdict, as in "closed, open, held".
pub fn outcome(tire: Tire) -> Text {
  var words = episodes.find_episodes(tire.findings).map(it => {
    Text(if it.closed_by is none { "open" } else { "closed" })
  })

  if first_verdict(tire) is some(verdict) {
    words.push(match verdict {
      :held(_) => "held"
      :failed(_) => "failed"
      else => "can't tell"
    })
  }

  words.join(", ")
}

pub const metric = Units { pressure: :kpa, temperature: :c }

// The lines of a tire's printed history that have these words.
pub fn history_lines(tire: Tire, words: Str) -> List<Text> {
  timeline.timeline(tire, metric).lines().filter(it => it.contains(words)).map(it => Text(it))
}
