// Surveys made-up tires with no files or report in between, and reads back what was found.
import ../service { Job, When, Work }
import ./garage { on_day }

pub fn all_day(date: Int) -> When {
  When { from: on_day(F64(date)), to: on_day(F64(date) + 0.99) }
}

pub fn exactly_at(time: Moment) -> When { When { from: time, to: time } }

pub fn job_at(when: When, work: Work, sensor: Str = "A") -> Job {
  Job { when, work, target: :sensor(sensor) }
}

pub fn job_on(date: Int, work: Work, sensor: Str = "A") -> Job {
  job_at(all_day(date), work, sensor)
}
