// Which tire a listed job was for, and where it goes in that tire's history.
import server/scenarios
import ./episodes
import ./fleet { Fleet }
import ./helpers/commands { by_wheel, run_on, with_tool }
import ./helpers/garage { Hour, Van, at_room_temperature, on_day }
import ./helpers/logs { falling, levels, sound, van_log }
import ./helpers/surveying {
  all_day, exactly_at, first_verdict, history_lines, job_at, job_on, surveyed,
}
import ./reading { day }
import ./repairs
import ./service { When, Work }
import ./survey

fn top_up(since: F64, until: F64) -> Cut {
  Cut { since: on_day(since), time: on_day(until), cause: :top_up }
}

fn with_jobs(take found: List<Cut>, jobs: [Job]) -> List<(Moment, Cause)> {
  for job in jobs { add_job(edit found, job, []) }
  found.map(cut => (cut.time, cut.cause))
}

test "a repair is the day's last top-up, or else one within half a day" {
  repair = job_on(5, :repair)
  cause = Cause.repair(on_day(5.0))
  expect with_jobs([top_up(5.2, 5.3), top_up(5.6, 5.7), top_up(6.2, 6.3)], [repair])
    == [(on_day(5.3), :top_up), (on_day(5.7), cause), (on_day(6.3), :top_up)]
  expect with_jobs([top_up(6.2, 6.3)], [repair]) == [(on_day(6.3), cause)]
  expect with_jobs([top_up(6.45, 6.7)], [repair]) == [(on_day(6.7), cause)]
  expect with_jobs([top_up(6.6, 6.7)], [repair]) == [(on_day(5.99), cause), (on_day(6.7), :top_up)]
}

test "a repair isn't lost to a top-up beside it, nor counted twice" {
  repair = job_at(exactly_at(on_day(5.5)), :repair)
  expect with_jobs([], [repair, repair, job_at(exactly_at(on_day(5.6)), :top_up)])
    == [(on_day(5.5), :repair(on_day(5.5)))]
}

test "two repairs in one gap of the log stay apart, and in order" {
  expect with_jobs(
    [top_up(1.0, 9.0)],
    [job_at(exactly_at(on_day(3.0)), :repair), job_at(exactly_at(on_day(3.2)), :repair)],
  ) == [(on_day(3.0), :repair(on_day(3.0))), (on_day(3.2), :repair(on_day(3.2)))]
}

fn repaired_sensors(van: Van, wheel: Str, date: Int) -> List<Text> {
  job = Job { ..job_on(date, :repair), target: :wheel(reading.Place { vehicle: "van", wheel }) }
  surveyed(van.histories(), [job]).filter(tire => tire.findings.size == 2).map(tire => tire.sensor)
}

test "a job on a wheel goes to the tire that came in on it" {
  van = Van { days: 20, story: [(10.5, 0, :swap_wheels(3))] }
  expect repaired_sensors(van, "FL", each(-5, 0, 10)) == ["A"]
  expect repaired_sensors(van, "FL", each(11, 50)) == ["D"]
  expect repaired_sensors(van, "SPARE", 5) fails UnknownTire { .. }
}

// Each day, the tire that's named is heard on the wheel FL. Returns the tires that a repair on that
// wheel went to, if it was listed for the evening of one of those days.
fn repaired_among(mounted: [Str], date: Int, take all: Fleet = Fleet.new()) -> List<Text> {
  readings = at_room_temperature(day, [240].repeat(mounted.size))
  for at, sensor in mounted { all.add(sensor, readings[at]) }
  when = exactly_at(readings[date].time + 18h)
  job = Job { when, work: :repair, target: :wheel(readings[date].place.value) }
  survey.survey(all, [job]).filter(tire => tire.findings.size == 2).map(tire => tire.sensor)
}

test "a job on a wheel goes to the summer tire that's back on it, and not to the winter one" {
  expect repaired_among(["SUMMER", "WINTER", "SUMMER"].flat_map(it => [it].repeat(30)), 70)
    == ["SUMMER"]
}

type Owned = a | b | c

// Each day has the tire on FL, and perhaps another on RR. The rest are in storage, and silent.
test "a job on a wheel goes to the tire that's on it, however the tires came and went" (
  days: List<(Owned, Owned?)>,
) {
  rear = Frozen.of(reading.Place { vehicle: "van", wheel: "RR" })
  var others = Fleet.new()
  for date, heard in at_room_temperature(day, [240].repeat(days.size)) {
    if days[date].1 is some(tire) and tire != days[date].0 {
      others.add(tire.name, Reading { ..heard, place: rear })
    }
  }

  mounted = days.map(it => it.0.name)
  for date, sensor in mounted {
    expect repaired_among(mounted, date, others) == [Text(sensor)]
  }
}

test "a job explains a step down of exactly a quarter" with scenarios {
  log = van_log(levels([(240, 10), (180, 20)]))
  expected = """
    2 tires on 1 vehicle, 2026-09-01 to 2026-09-30

    No leaks were found.

    Repairs
    VEHICLE  WHEEL  SENSOR  DATE        RESULT
    van      FL     A       2026-09-11  held, steady for 19 days

    """
  with_tool(() => { expect run_on(log, "2026-09-11,repair,A").stdout == expected })
}

test "a listed top-up doesn't hide a big drop" with scenarios {
  record = "2026-09-11,top-up,van,FL,\n"
  expected = """
    2 tires on 1 vehicle, 2026-09-01 to 2026-09-30

    No leaks were found.

    Sudden drops that went no further (was air let out?)
    VEHICLE  WHEEL  SENSOR  DATE        PRESSURE
    van      FL     A       2026-09-11  240 kPa to 140 kPa

    """
  log = van_log(levels([(240, 10), (140, 20)]))
  with_tool(() => {
    expect run_on(log, record, columns: by_wheel).stdout == expected
  })
}

test "a repair that leaves a tire far lower doesn't hold, or close its episode" with scenarios {
  log = van_log(falling(4.0, 10) + levels([(130, 20)]))
  expected = """
    2 tires on 1 vehicle, 2026-09-01 to 2026-09-30

    Leak episodes
    VEHICLE  WHEEL  SENSOR  BEGAN          RATE         LOWEST   REFILLS  STATE
    van      FL     A       by 2026-09-01  4.0 kPa/day  204 kPa  1        OPEN, refilled 2026-09-11 but not shown steady

    Repairs
    VEHICLE  WHEEL  SENSOR  DATE        RESULT
    van      FL     A       2026-09-11  can't tell, since a sudden drop followed

    Sudden drops that went no further (was air let out?)
    VEHICLE  WHEEL  SENSOR  DATE        PRESSURE
    van      FL     A       2026-09-11  204 kPa to 130 kPa

    """
  with_tool(() => { expect run_on(log, "2026-09-11,repair,A").stdout == expected })
}

test "a job in the record doesn't hide a tire's going flat just after it" with scenarios {
  log = van_log(sound(10) + [each(0.0, 5.0, 100.0)] + [0.0].repeat(9))
  jobs = each(
    "2026-09-10,repair,A\n",
    "2026-09-10,top-up,A\n",
    "2026-09-10,repair,A\n2026-09-11,top-up,A\n",
  )

  with_tool(() => {
    printed = run_on(log, jobs).stdout
    expect printed.count("OPEN") == 1 and printed.contains(" 0 kPa ")
    expect printed.count("DID NOT HOLD") == jobs.count("repair")
  })
}

type Left = Int where 40 <= it <= 149
type Lead = Int where -12 <= it <= 12
type Apart = Int where 1 <= it <= 24
type Sequel = stays | goes_on_falling | log_ends
type Entry = timed | dated

// The tire leaks from 240 to 200 kPa. Then it steps down by over a quarter, on about day 10.
test "a job comes before a big step down, which is reported and neither closes nor holds" (
  left: Left,
  sequel: Sequel,
  hours: Apart,
  record: (Work, Entry, Lead),
  second: (Work, Entry, Lead)?,
) {
  (count, a_day) = (240 / hours, 24.ceil_div(hours))
  kpas = List.filled_by(count + 1, at => 240 - 40 * at / count) + match sequel {
    :stays => [left].repeat(20 * a_day)
    :goes_on_falling => List.filled_by(20 * a_day, at => max(left - at * hours / 2, 0))
    :log_ends => [left].repeat(a_day + 1)
  }

  // Each job is listed within 12 hours of the step, on either side of it.
  (before, after) = (on_day(0.0) + count * hours * 1h, on_day(0.0) + (count + 1) * hours * 1h)
  jobs = [record, second].filter_map(it => it).map(((work, entry, lead)) => {
    time = (if lead < 0 { before } else { after }) + lead * 1h
    date = time.round_down(day)
    when = match entry {
      :timed => exactly_at(time)
      :dated => When { from: date, to: date + day - 1us }
    }

    job_at(when, work)
  })

  tire = surveyed([at_room_temperature(hours * 1h, kpas)], jobs)[0]
  expect episodes.find_episodes(tire.findings).map(it => it.closed_by is none) == [true]

  // The jobs are refills, and what's found after the last of them takes in the step.
  refilled = tire.findings.find_last_where(it => it.stretch.is_refilled()) else panic("no refill")
  last_day = tire.stays[0].to.round_down(day)
  if jobs.any(it => it.work is :repair and it.when.from == last_day and it.when.to > last_day) {
    // A repair that's listed only by date, on the last day, comes after all the readings.
    expect tire.findings[refilled].stretch.is_repaired()
    expect tire.findings[refilled].stretch.readings.is_empty()
    expect tire.findings[refilled - 1].leak is not none
  } else if sequel is :stays and left >= 100 {
    expect tire.has_sudden_drop(refilled + 1)
    expect history_lines(tire, "sudden drop").map(it => Text(it[12..]))
      == ["sudden drop, 200 kPa to {left} kPa"]
  } else {
    expect tire.findings[refilled].stretch.readings.any(it => it.time == before)
    expect tire.findings[refilled].leak is not none
  }

  for at, finding in tire.findings {
    if finding.stretch.is_repaired() { expect repairs.judge(tire.findings, at) is not :held(_) }
  }
}

fn verdict_on(kpas: List<Int>, when: When, others: [Job] = []) -> repairs.Verdict? {
  first_verdict(surveyed([at_room_temperature(1h, kpas)], [job_at(when, :repair)] + others)[0])
}

test "a repair isn't blamed for the puncture that it mended, or for an overfill" {
  kpas = [240].repeat(248) + each([120, 120, 120], [330, 330, 330]) + [240].repeat(400)
  when = each(all_day(10), exactly_at(on_day(10.35)))
  expect verdict_on(kpas, when) is some(:held(_))
}

test "a repair isn't blamed for a puncture that's the last to be heard before it" {
  when = exactly_at(on_day(10.6))
  expect verdict_on([240].repeat(248) + [120, 120], when) is some(:unsettled)
}

test "a repair that's dated on the last day comes after that day's puncture" with scenarios {
  expected = """
    2 tires on 1 vehicle, 2026-09-01 to 2026-09-30

    Leak episodes
    VEHICLE  WHEEL  SENSOR  BEGAN             RATE           LOWEST   REFILLS  STATE
    van      FL     A       about 2026-09-29  120.0 kPa/day  120 kPa  1        OPEN, refilled 2026-09-30 but not shown steady

    Repairs
    VEHICLE  WHEEL  SENSOR  DATE        RESULT
    van      FL     A       2026-09-30  can't tell yet, needs 14 steady days without more air

    """
  log = van_log(levels([(240, 29), (120, 1)]))
  with_tool(() => { expect run_on(log, "2026-09-30,repair,A").stdout == expected })
}

type Punctured = Int where 0 <= it <= 220

test "a repair that's listed only by date isn't blamed for a puncture on the last day" (
  left: Punctured,
  one: Hour,
  other: Hour,
) {
  (punctured, last_heard) = (min(one, other), max(one, other))
  kpas = [240].repeat(240 + punctured) + [Int(left)].repeat(last_heard - punctured + 1)
  top_ups = each<List<Job>>([], [job_on(9, :top_up)], [job_on(10, :top_up)])
  expect verdict_on(kpas, all_day(10), top_ups) is some(:unsettled)
}

test "a last day's repair isn't blamed for a puncture after a refill, or on the evening before" {
  kpas = each([200].repeat(244) + [240].repeat(6) + [120], [240].repeat(236) + [120].repeat(9))
  expect verdict_on(kpas, all_day(10)) is some(:unsettled)
}

test "a repair is blamed if it's timed before the puncture, or the tire is heard on a later day" {
  kpas = [240].repeat(250) + [120].repeat(14)
  expect verdict_on(kpas, exactly_at(on_day(10.0))) is some(:failed(_))
  expect verdict_on(kpas + [120], all_day(10)) is some(:failed(_))
}

test "a last day's repair is the refill that's heard after the puncture" {
  kpas = [240].repeat(244) + [120, 120, 120] + [240, 240, 232, 224, 216]
  expect verdict_on(kpas, all_day(10)) is some(:failed(_))
}
