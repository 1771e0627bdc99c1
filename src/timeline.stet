// Words one tire's history, in order of time.
import printf
import time
import unicode
import ./reading { day }
import ./report
import ./tires { Tire }
import ./units { Units }

pub fn timeline(tire: Tire, units: Units) -> Text {
  var events = List<(Moment, Text)>()
  for at, stay in tire.stays {
    verb = if at == 0 { "first heard on" } else { "moved to" }
    events.push((stay.from, "{verb} {stay.place.vehicle} {stay.place.wheel}"))
  }

  for at in 0..tire.findings.size { events.append(events_of(tire, at, units)) }
  events.push((tire.last_stay().to, "last heard"))
  events.sort_by(event => event.0)

  rows: List<List<Text>> = events.map(((when, text)) => ["{time.date(when)}", text])
  "Sensor {printf.replace_control_chars(tire.sensor)}\n{unicode.format_table(rows, [])}"
}

fn events_of(tire: Tire, at: Int, units: Units) -> List<(Moment, Text)> {
  finding = tire.findings[at]
  var events = List<(Moment, Text)>()
  if finding.stretch.opened_by is some(cut) and not tire.leak_drops.has(at) {
    change = report.change(tire, at, units)
    events.push(match cut.cause {
      :top_up => (cut.time, "top-up, {change}")
      :repair(date) => (date, "repair, {change}")
      :drop => (cut.time, "sudden drop, {change}")
    })
  }

  if finding.steady_count > 0 {
    events.push((finding.stretch.readings[0].time, "steady for {finding.steady_for() / day} days"))
  }

  // A drop leak runs through several findings, and is told once.
  if finding.leak?.course is some(course) and tire.findings.get(at - 1)?.leak?.course != course {
    verb = if course.is_start_seen { "began to leak" } else { "already leaking" }
    lowest = units.pressure.show(course.lowest.adjusted_pressure())
    fall = "down to {lowest} on {time.date(course.lowest.time)}"
    events.push((course.began, "{verb}, {units.pressure.show_rate(course.rate)}, {fall}"))
  }

  events
}
