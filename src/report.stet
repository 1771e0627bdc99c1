// Words the mechanic's report, and the work list.
import time
import unicode
import ./due { Item }
import ./episodes { Episode }
import ./findings { steady_days }
import ./leaks { Course }
import ./lights { Lowest }
import ./reading { day }
import ./repairs
import ./service { Complaint }
import ./drop_leaks
import ./tires { Tire }
import ./units { Units }

pub fn fleet_report(tires: [Tire], complaints: [Complaint], units: Units) -> Text {
  claim result.starts_with(
    summary(tires) + episode_section(tires, units) + repair_section(tires, units)
  )

  summary(tires)
    + episode_section(tires, units)
    + repair_section(tires, units)
    + drop_section(tires, units)
    + light_section(tires, complaints, units)
}

fn summary(tires: [Tire]) -> Text {
  stays = tires.flat_map(tire => tire.stays)
  vehicles = Set.of(stays.map(stay => stay.place.vehicle)).size
  from = stays.map(stay => stay.from).min() else panic("there are readings")
  to = stays.map(stay => stay.to).max() else panic("there are readings")
  counts = "{tires.size.with_noun("tire", "tires")} on {vehicles.with_noun("vehicle", "vehicles")}"
  "{counts}, {time.date(from)} to {time.date(to)}\n"
}

// It starts with a blank line, or is empty if there are no rows. `headings` are separated by
// commas.
fn section(title: Str, headings: Str, rows: [List<Text>]) -> Text {
  if rows.is_empty() { return "" }
  var lines = [headings.split(',').map(heading => Text(heading))]
  "\n{title}\n{unicode.format_table(lines + rows, [])}"
}

// The cells that tell the mechanic where a tire is now, and where it was at the time.
fn whereabouts(tire: Tire, when: Moment) -> List<Text> {
  now = tire.last_stay().place
  then = (tire.stays.last_where(stay => stay.from <= when) else tire.stays[0]).place
  wheel = if then == now {
    now.wheel
  } else if then.vehicle == now.vehicle {
    "{now.wheel} (was {then.wheel})"
  } else {
    "{now.wheel} (was {then.vehicle} {then.wheel})"
  }

  [now.vehicle, wheel, tire.sensor]
}

pub fn beginning(course: Course) -> Text {
  "{if course.is_start_seen { "about" } else { "by" }} {time.date(course.began)}"
}

data EpisodeRow { is_closed: Bool, rate: F64, cells: List<Text> }

const all_clear = "\nNo leaks were found.\n"
const episode_headings = "VEHICLE,WHEEL,SENSOR,BEGAN,RATE,LOWEST,REFILLS,STATE"

spec fn has_leaks(tires: [Tire]) -> Bool {
  any tire in tires {
    any finding in tire.findings { finding.leak is not none }
  }
}

fn episode_section(tires: [Tire], units: Units) -> Text {
  claim if has_leaks(tires) {
    result == section("Leak episodes", episode_headings, episode_rows(tires, units))
      and result != all_clear
  } else {
    result == all_clear
  }

  rows = episode_rows(tires, units)
  if rows.is_empty() { all_clear } else { section("Leak episodes", episode_headings, rows) }
}

// The row names the tire's sensor, and its state is "closed" only if the episode is.
spec fn tells_of_episode(row: [Text], tire: Tire, episode: Episode) -> Bool {
  row.size == 8
    and row[2] == tire.sensor
    and row[7].starts_with(if episode.closed_by is none { "OPEN" } else { "closed" })
}

// Open episodes come first, and the fastest of them first of all.
fn episode_rows(tires: [Tire], units: Units) -> List<List<Text>> {
  claim every tire in tires {
    every episode in episodes.find_episodes(tire.findings) {
      any row in result { tells_of_episode(row, tire, episode) }
    }
  }

  claim every row in result {
    any tire in tires {
      any episode in episodes.find_episodes(tire.findings) { tells_of_episode(row, tire, episode) }
    }
  }

  claim result.is_empty() == not has_leaks(tires)

  var rows = tires.flat_map(tire => {
    episodes.find_episodes(tire.findings).map(episode => episode_row(tire, episode, units))
  })

  rows.sort_by(row => (row.is_closed, -row.rate))
  rows.map(row => row.cells)
}

fn episode_row(tire: Tire, episode: Episode, units: Units) -> EpisodeRow {
  claim tells_of_episode(result.cells, tire, episode)

  courses = episode.courses(tire.findings)
  rate = episodes.average_rate(courses)
  lowest = courses.map(it => it.lowest.adjusted_pressure()).min() else panic("an episode leaks")
  end = episode.closed_by else (tire.findings.size - 1)
  refills = tire.findings[episode.first + 1..end + 1].count(it => it.stretch.is_refilled())
  cells: List<Text> = [
    beginning(courses[0]),
    units.pressure.show_rate(rate),
    units.pressure.show(lowest),
    "{refills}",
    state(tire, episode, courses[courses.size - 1]),
  ]

  is_closed = episode.closed_by is not none
  EpisodeRow { is_closed, rate, cells: whereabouts(tire, courses[0].began) + cells }
}

fn state(tire: Tire, episode: Episode, latest: Course) -> Text {
  if episode.closed_by is some(at) {
    return "closed, steady from {time.date(tire.findings[at].stretch.readings[0].time)}"
  }

  refilled = tire.findings[episode.last + 1..].last_where(it => it.stretch.is_refilled())
  match refilled?.stretch.opened_by {
    some(cut) => "OPEN, refilled {time.date(cut.time)} but not shown steady"
    none => "OPEN, fell until {time.date(latest.lowest.time)}"
  }
}

const repair_headings = "VEHICLE,WHEEL,SENSOR,DATE,RESULT"

fn repair_section(tires: [Tire], units: Units) -> Text {
  claim result == section("Repairs", repair_headings, repair_rows(tires, units))

  section("Repairs", repair_headings, repair_rows(tires, units))
}

// A repair opens the tire's finding at this position, and the row gives its sensor and its verdict.
spec fn tells_of_repair(row: [Text], tire: Tire, at: Int) -> Bool {
  0 <= at < tire.findings.size
    and tire.findings[at].stretch.opened_by?.cause is some(:repair(_))
    and row.size == 5
    and row[2] == tire.sensor
    and tells_verdict(row[4], repairs.judge(tire.findings, at))
}

spec fn tells_verdict(words: [u8], verdict: repairs.Verdict) -> Bool {
  match verdict {
    :held(_) => words.starts_with("held")
    :failed(_) => words.starts_with("DID NOT HOLD")
    :dropped(_) | :redone(_) | :unsettled | :too_early => words.starts_with("can't tell")
  }
}

fn repair_rows(tires: [Tire], units: Units) -> List<List<Text>> {
  claim every tire in tires {
    every at, finding in tire.findings {
      if finding.stretch.opened_by?.cause is some(:repair(_)) {
        any row in result { tells_of_repair(row, tire, at) }
      }
    }
  }

  claim every row in result {
    any tire in tires {
      any at in 0..tire.findings.size { tells_of_repair(row, tire, at) }
    }
  }

  var rows = List<List<Text>>()
  for tire in tires {
    for at, finding in tire.findings {
      date = finding.stretch.repair_date() else continue
      rows.push(whereabouts(tire, date) + ["{time.date(date)}", repair_result(tire, at, units)])
    }
  }

  rows.sorted_by(row => (row[0][..], row[3][..]))
}

fn repair_result(tire: Tire, repair: Size, units: Units) -> Text {
  claim tells_verdict(result, repairs.judge(tire.findings, repair))

  match repairs.judge(tire.findings, repair) {
    :held(at) => {
      held = "held, steady for {tire.findings[at].steady_for() / day} days"
      next_repair = tire.findings[at + 1..].find_where(it => it.stretch.is_repaired())
      until = if next_repair is some(after) { at + 1 + after } else { tire.findings.size }
      relapse = tire.findings[at..until].first_where(it => it.leak is not none)
      if relapse?.leak is some(leak) {
        "{held}, then a new leak {beginning(leak.course)}"
      } else {
        held
      }
    }
    :failed(at) => {
      course = tire.findings[at].leak?.course else panic("a repair fails by a leak")
      "DID NOT HOLD, losing {units.pressure.show_rate(course.rate)} {beginning(course)}"
    }
    :dropped(_) => "can't tell, since a sudden drop followed"
    :redone(_) => "can't tell, since another repair followed"
    :unsettled => "can't tell yet, needs {steady_days} steady days without more air"
    :too_early => "can't tell, since it was long before the readings"
  }
}

fn drop_section(tires: [Tire], units: Units) -> Text {
  var rows = List<List<Text>>()
  for tire in tires {
    for at, finding in tire.findings {
      if finding.stretch.opened_by is some(cut) and tire.has_sudden_drop(at) {
        rows.push(whereabouts(tire, cut.time) + ["{time.date(cut.time)}", change(tire, at, units)])
      }
    }
  }

  title = "Sudden drops that went no further (was air let out?)"
  section(title, "VEHICLE,WHEEL,SENSOR,DATE,PRESSURE", rows)
}

fn light_section(tires: [Tire], complaints: [Complaint], units: Units) -> Text {
  var rows = List<List<Text>>()
  for complaint in complaints.sorted_by(it => (it.vehicle[..], it.when.from, it.when.to)) {
    var row: List<Text> = [complaint.vehicle, "{time.date(complaint.when.from)}"]
    if lights.find_lowest(tires, complaint) is some(lowest) {
      reading = lowest.reading
      row.push("{reading.place.wheel} {lowest.sensor}")
      row.push(
        "{units.pressure.show(reading.pressure)} at {units.temperature.show(reading.temperature)}"
      )
      row.push(light_cause(lowest, units))
    } else {
      row.append(["-", "-", "can't tell, since there are no readings then"])
    }

    rows.push(row)
  }

  rows.dedup()
  section("Warning lights", "VEHICLE,DATE,LOWEST TIRE,READING,CAUSE", rows)
}

fn light_cause(lowest: Lowest, units: Units) -> Text {
  adjusted = units.pressure.show(lowest.reading.adjusted_pressure())
  comparison = "{adjusted} when adjusted, usually {units.pressure.show(lowest.usual)}"
  match lowest.cause() {
    :leak => "LEAK: {comparison}"
    :cold => "cold: {comparison}"
    :short_of_air => "short of air, with no leak: {comparison}"
    :nothing_low => "no tire was unusually low"
  }
}

// Gives the pressures on each side of the cut that opens a finding.
pub fn change(tire: Tire, at: Int, units: Units) -> Text {
  before = tire.findings[..at].last_where(it => not it.stretch.readings.is_empty())
  after =
    drop_leaks.drop_at(tire.findings, at)?.after else tire.findings[at].stretch.readings.first()
  sides = [before?.stretch.readings.last(), after]
  sides
    .map(side => {
      if side is some(it) { units.pressure.show(it.adjusted_pressure()) } else { "unknown" }
    })
    .join(" to ")
}

const nothing_due = "\nNothing is due.\n"
const work_headings = "VEHICLE,WHEEL,SENSOR,HEARD,PRESSURE,PLACARD,LOW BY,WHY"

pub fn work_list(tires: [Tire], items: [Item], units: Units) -> Text {
  claim result.ends_with(work_section(items, units))

  summary(tires) + work_section(items, units)
}

fn work_section(items: [Item], units: Units) -> Text {
  claim (result == nothing_due) == items.is_empty()
  claim items.is_empty() or result == section("Work list", work_headings, work_rows(items, units))

  if items.is_empty() { return nothing_due }
  section("Work list", work_headings, work_rows(items, units))
}

fn work_rows(items: [Item], units: Units) -> List<List<Text>> {
  claim result.size == items.size
  claim every at, item in items { result[at].get(2) == item.sensor }

  items.map(item => work_row(item, units))
}

fn work_row(item: Item, units: Units) -> List<Text> {
  [
    item.place.vehicle,
    item.place.wheel,
    item.sensor,
    "{item.heard}",
    units.pressure.show(item.pressure),
    units.pressure.show(item.placard),
    low_by(item),
    item.reasons.map(reason => reason.words).join(", "),
  ]
}

fn low_by(item: Item) -> Text {
  match item.urgency {
    :low => "now"
    :low_by(date) => "{date}"
    :undated | :replaced => "-"
  }
}
