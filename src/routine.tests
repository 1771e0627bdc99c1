// Tires that get air as a matter of routine, however little and often.
import server/scenarios
import ./helpers/commands { run_on, with_tool }
import ./helpers/garage {
  Build, Event, LeakRate, Schedule, SeepageRate, Spacing, Van, on_day, reading_at,
}
import ./helpers/logs { falling, sound, van_log }
import ./helpers/surveying { job_on, outcome, refills, surveyed }
import ./reading { Reading }
import ./service { Job }
import ./tires { Tire }

type Days = Int where 3 <= it <= 14
type Listed = nothing | the_repair | everything

// Tire A leaks for three weeks and is mended, well or badly. From then on it's filled at these
// intervals, over and over. The sensors are exact, to a tenth of a kilopascal.
data Routine { build: Build, spacing: Spacing, intervals: (Days, Days, Days), record: Listed }

// The first is the repair's, and the log ends just before the last.
fn Routine.fills(self) -> List<Int> {
  var dates: List<Int> = [21]
  for days in [@intervals.0, @intervals.1, @intervals.2].repeat(3) {
    dates.push(dates[dates.size - 1] + days)
  }

  dates
}

// The most days that pass with only air checks, which come 5 days or more after the last fill.
fn Routine.longest_wait(self) -> Int {
  fills = @fills()
  var longest = 0, start = fills[0]
  for at in 1..fills.size {
    longest = max(longest, fills[at] - start)
    if fills[at] - fills[at - 1] < 5 { start = fills[at] }
  }

  longest
}

fn Routine.survey(self, rate: Int, companion_rate: Int = 0) -> List<Tire> {
  fills = @fills()
  var histories = List.filled(2, List<Reading>())
  for hour in 0..24 * fills[fills.size - 1] by @spacing.hours {
    filled = fills.last_where(date => 24 * date <= hour)
    for at, pace in [if filled is none { 50 } else { rate }, companion_rate] {
      lost = F64(pace * (hour - 24 * (filled else 0))) / 240_000.0
      kpa = (@build.kpa + 101.325) * (1.0 - lost) - 101.325
      pressure = 100 * ((10.0 * kpa).round().to_int() else panic("a small pressure"))
      histories[at].push(reading_at(on_day(0.3) + hour * 1h, pressure))
    }
  }

  var jobs = List<Job>()
  if @record is not :nothing { jobs.push(job_on(21, :repair)) }
  if @record is :everything {
    jobs.append(fills[1..fills.size - 1].map(date => job_on(date, :top_up)))
  }

  surveyed(histories, jobs)
}

test "no routine closes an episode or makes a repair hold while the tire leaks" (
  routine: Routine,
  rate: LeakRate,
) {
  tires = routine.survey(rate)
  expect outcome(tires[0]) is "open" | "open, failed" | "open, can't tell"
  expect outcome(tires[1]) == ""
}

test "falls of over 2% are a leak, and each rise is a refill" (routine: Routine, more: u8) {
  (a, b, c) = routine.intervals
  hours_seen = 24 * min(a, min(b, c)) - routine.spacing.hours
  tire = routine.survey(max((24 * 205).ceil_div(hours_seen), 16) + Int(more) / 2)[0]
  expect outcome(tire) == (if routine.record is :nothing { "open" } else { "open, failed" })
  expect refills(tire) == 9
  expect tire.findings.all(it => it.leak is not none)
}

test "a tire that only seeps is cleared, unless the record lists top-ups that aren't air checks" (
  routine: Routine,
  rate: SeepageRate,
  companion_rate: SeepageRate,
) {
  tires = routine.survey(rate, companion_rate)
  match routine.record {
    :nothing => expect outcome(tires[0]) == "closed"
    :the_repair => expect outcome(tires[0]) == "closed, held"

    // A record's dates leave a day's doubt at each end, so 14 or 15 days may or may not be enough.
    :everything => {
      if routine.longest_wait() < 14 { expect outcome(tires[0]) == "open, can't tell" }
      if routine.longest_wait() > 15 { expect outcome(tires[0]) == "closed, held" }
    }
  }

  expect tires[0].findings[1..].all(it => it.leak is none)
  expect outcome(tires[1]) == ""
}

// The whole van is checked every week from day 21, by day or at night.
fn checked_van(leaks: [(F64, Int, Event)]) -> Van {
  hour = each(0.1, 0.5)
  checks = List.filled_by(24, at => (21.0 + hour + F64(at / 4 * 7), at % 4, Event.fill))
  Van {
    seed: each(0..4),
    schedule: each(Schedule.all),
    build: each(Build.all),
    days: 63,
    story: leaks + checks,
  }
}

fn listed_checks() -> List<Job> {
  List.filled_by(24, at => job_on(21 + at / 4 * 7, :top_up, garage.sensors[at % 4]))
}

fn outcomes_of(van: Van, jobs: [Job] = []) -> List<Text> {
  surveyed(van.histories(), jobs).map(outcome)
}

// This is 1.2 kPa a day in a car tire, and 3 in a truck's.
const slow_leak = Event.leak(0.35)

test "weekly checks don't hide a leak through noise, frost and driving" {
  (began, jobs, expected) =
    each((0.0, [job_on(21, :repair)][..], "open, failed"), (21.5, [], "open"))
  van = checked_van([(began, 0, slow_leak)])
  expect outcomes_of(van, jobs) == [expected, "", "", ""]
  expect outcomes_of(van, jobs + listed_checks()) == [expected, "", "", ""]
}

test "weekly checks don't spoil a good repair through noise, frost and driving" {
  van = checked_van([(0.0, 0, slow_leak), (21.1, 0, :leak(0.0))])
  expect outcomes_of(van, [job_on(21, :repair)]) == ["closed, held", "", "", ""]
  expect outcomes_of(van, listed_checks() + [job_on(21, :repair)]) == ["closed, held", "", "", ""]
}

test "weekly top-ups don't close a leak, or make its repair hold" with scenarios {
  log = van_log(falling(1.2, 21) + falling(1.2, 7).repeat(6))
  episodes = """
    2 tires on 1 vehicle, 2026-09-01 to 2026-11-02

    Leak episodes
    VEHICLE  WHEEL  SENSOR  BEGAN          RATE         LOWEST   REFILLS  STATE
    van      FL     A       by 2026-09-01  1.2 kPa/day  216 kPa  6        OPEN, fell until 2026-11-02

    """
  repairs = """

    Repairs
    VEHICLE  WHEEL  SENSOR  DATE        RESULT
    van      FL     A       2026-09-22  DID NOT HOLD, losing 1.2 kPa/day by 2026-09-22

    """
  with_tool(() => {
    expect run_on(log).stdout == episodes
    expect run_on(log, "2026-09-22,repair,A").stdout == episodes + repairs
  })
}

test "a top-up every third day doesn't hide a leak" with scenarios {
  expected = """
    2 tires on 1 vehicle, 2026-09-01 to 2026-10-06

    Leak episodes
    VEHICLE  WHEEL  SENSOR  BEGAN          RATE         LOWEST   REFILLS  STATE
    van      FL     A       by 2026-09-01  4.0 kPa/day  232 kPa  11       OPEN, fell until 2026-10-06

    """
  with_tool(() => {
    expect run_on(van_log(falling(4.0, 3).repeat(12))).stdout == expected
  })
}

test "a repair ends weeks of top-ups" with scenarios {
  log = van_log(falling(1.2, 21) + falling(1.2, 7).repeat(6) + sound(21))
  expected = """
    2 tires on 1 vehicle, 2026-09-01 to 2026-11-23

    Leak episodes
    VEHICLE  WHEEL  SENSOR  BEGAN          RATE         LOWEST   REFILLS  STATE
    van      FL     A       by 2026-09-01  1.2 kPa/day  216 kPa  7        closed, steady from 2026-11-03

    Repairs
    VEHICLE  WHEEL  SENSOR  DATE        RESULT
    van      FL     A       2026-11-03  held, steady for 20 days

    """
  with_tool(() => { expect run_on(log, "2026-11-03,repair,A").stdout == expected })
}

test "a good repair holds through weekly top-ups that aren't listed" with scenarios {
  log = van_log(falling(1.2, 21) + falling(0.1, 7).repeat(6))
  expected = """
    2 tires on 1 vehicle, 2026-09-01 to 2026-11-02

    Leak episodes
    VEHICLE  WHEEL  SENSOR  BEGAN          RATE         LOWEST   REFILLS  STATE
    van      FL     A       by 2026-09-01  1.2 kPa/day  216 kPa  1        closed, steady from 2026-09-22

    Repairs
    VEHICLE  WHEEL  SENSOR  DATE        RESULT
    van      FL     A       2026-09-22  held, steady for 41 days

    """
  with_tool(() => { expect run_on(log, "2026-09-22,repair,A").stdout == expected })
}
