// Tires that get air as a matter of routine, however little and often.
import random
import ./helpers/garage { Build, Event, Schedule, Van, daily_losses, on_day, reading_at }
import ./helpers/surveying {
  courses, exactly_at, job_on, outcome, refills, surveyed, surveyed_daily,
}
import ./reading { Reading }
import ./service { Job }
import ./tires { Tire }

// A rate is in hundredths of a percent of the air a day, so 1% a week is a little over 14.
type LeakRate = Int where 16 <= it <= 250
type SeepageRate = Int where 0 <= it <= 12
type Days = Int where 3 <= it <= 14
type Record = nothing | the_repair | everything

table Spacing | hours: Int {
  daily       | 24
  twice_a_day | 12
  often       | 3
}

// Tire A leaks for three weeks and is mended, well or badly. From then on it's filled at these
// intervals, over and over. The sensors are exact, to a tenth of a kilopascal.
data Routine { build: Build, spacing: Spacing, intervals: (Days, Days, Days), record: Record }

// The first is the repair's, and the log ends just before the last.
fn Routine.fills(self) -> List<Int> {
  var dates: List<Int> = [21]
  for days in [@intervals.0, @intervals.1, @intervals.2].repeat(3) {
    dates.push(dates[dates.size - 1] + days)
  }

  dates
}

// The most days that pass with only air checks, which come 5 days or more after the last fill.
fn Routine.longest_wait(self) -> Int {
  fills = @fills()
  var longest = 0, start = fills[0]
  for at in 1..fills.size {
    longest = max(longest, fills[at] - start)
    if fills[at] - fills[at - 1] < 5 { start = fills[at] }
  }

  longest
}

fn Routine.survey(self, rate: Int, companion_rate: Int = 0) -> List<Tire> {
  fills = @fills()
  var histories = List.filled(2, List<Reading>())
  for hour in 0..24 * fills[fills.size - 1] by @spacing.hours {
    filled = fills.last_where(date => 24 * date <= hour)
    for at, pace in [if filled is none { 50 } else { rate }, companion_rate] {
      lost = F64(pace * (hour - 24 * (filled else 0))) / 240_000.0
      kpa = (@build.kpa + 101.325) * (1.0 - lost) - 101.325
      pressure = 100 * ((10.0 * kpa).round().to_int() else panic("a small pressure"))
      histories[at].push(reading_at(on_day(0.3) + hour * 1h, pressure))
    }
  }

  var jobs = List<Job>()
  if @record is not :nothing { jobs.push(job_on(21, :repair)) }
  if @record is :everything {
    jobs.append(fills[1..fills.size - 1].map(date => job_on(date, :top_up)))
  }

  surveyed(histories, jobs)
}

test "no routine closes an episode or makes a repair hold while the tire leaks" (
  routine: Routine,
  rate: LeakRate,
) {
  tires = routine.survey(rate)
  expect outcome(tires[0]) is "open" | "open, failed" | "open, can't tell"
  expect outcome(tires[1]) == ""
}

test "falls of over 2% are a leak, and each rise is a refill" (routine: Routine, more: u8) {
  (a, b, c) = routine.intervals
  hours_seen = 24 * min(a, min(b, c)) - routine.spacing.hours
  tire = routine.survey(max((24 * 205).ceil_div(hours_seen), 16) + Int(more) / 2)[0]
  expect outcome(tire) == (if routine.record is :nothing { "open" } else { "open, failed" })
  expect refills(tire) == 9
  expect tire.findings.all(it => it.leak is not none)
}

test "a tire that only seeps is cleared, unless the record lists top-ups that aren't air checks" (
  routine: Routine,
  rate: SeepageRate,
  companion_rate: SeepageRate,
) {
  tires = routine.survey(rate, companion_rate)
  match routine.record {
    :nothing => expect outcome(tires[0]) == "closed"
    :the_repair => expect outcome(tires[0]) == "closed, held"

    // A record's dates leave a day's doubt at each end, so 14 or 15 days may or may not be enough.
    :everything => {
      if routine.longest_wait() < 14 { expect outcome(tires[0]) == "open, can't tell" }
      if routine.longest_wait() > 15 { expect outcome(tires[0]) == "closed, held" }
    }
  }

  expect tires[0].findings[1..].all(it => it.leak is none)
  expect outcome(tires[1]) == ""
}

// The whole van is checked every week from day 21, by day or at night.
fn checked_van(leaks: [(F64, Int, Event)]) -> Van {
  hour = each(0.1, 0.5)
  checks = List.filled_by(24, at => (21.0 + hour + F64(at / 4 * 7), at % 4, Event.fill))
  Van {
    seed: each(0..4),
    schedule: each(Schedule.all),
    build: each(Build.all),
    days: 63,
    story: leaks + checks,
  }
}

fn listed_checks() -> List<Job> {
  List.filled_by(24, at => job_on(21 + at / 4 * 7, :top_up, garage.sensors[at % 4]))
}

fn outcomes_of(van: Van, jobs: [Job] = []) -> List<Text> {
  surveyed(van.histories(), jobs).map(outcome)
}

// This is 1.2 kPa a day in a car tire, and 3 in a truck's.
const slow_leak = Event.leak(0.35)

test "weekly checks don't hide a leak through noise, frost and driving" {
  (began, jobs, expected) =
    each((0.0, [job_on(21, :repair)][..], "open, failed"), (21.5, [], "open"))
  van = checked_van([(began, 0, slow_leak)])
  expect outcomes_of(van, jobs) == [expected, "", "", ""]
  expect outcomes_of(van, jobs + listed_checks()) == [expected, "", "", ""]
}

test "nor do they spoil a good repair" {
  van = checked_van([(0.0, 0, slow_leak), (21.1, 0, :leak(0.0))])
  expect outcomes_of(van, [job_on(21, :repair)]) == ["closed, held", "", "", ""]
  expect outcomes_of(van, listed_checks() + [job_on(21, :repair)]) == ["closed, held", "", "", ""]
}

type FirstCheck = Int where 26 <= it <= 32
type MishapDay = Int where 22 <= it <= 80
type Mishap = nail(LeakRate) | let_down | nothing

test "a repair that holds with no air checks listed holds with them, whatever comes later" (
  seed: u8,
  schedule: Schedule,
  build: Build,
  first: FirstCheck,
  later: (MishapDay, Mishap),
) {
  set_time_limit(120s)
  event: Event = match later.1 {
    :nail(rate) => :leak(F64(rate) / 100.0)
    :let_down => :let_out(10.0)
    :nothing => :leak(0.0)
  }

  story = [
    (9.0, 0, Event.leak(1.0)),
    (21.4, 0, :leak(0.0)),
    (21.4, 0, :fill),
    (F64(later.0), 0, event),
  ]
  all = Van { seed: Int(seed), schedule, build, days: 80, story }.histories()
  repair = job_on(21, :repair)
  if not outcome(surveyed(all, [repair])[0]).ends_with("held") { return }

  checks = List.filled_by(8, week => job_on(first + 7 * week, :top_up))
  listed = outcome(surveyed(all, checks + [repair])[0])
  expect listed.starts_with("closed") and listed.ends_with("held")
}

type Pascals = Int where 0 <= it <= 2000

// The sensor is exact. Each top-up puts in the same air, which is no more than the tire loses in a
// day.
test "no record of top-ups hides a tire's losing a quarter of its pressure" (
  rate: LeakRate,
  added: Pascals,
  waits: (Days, Days, Days),
  spacing: Spacing,
) {
  pascals_a_day = 68 * rate  // This is twice the rate, so what it loses on balance is a leak too.
  var history = List<Reading>()
  var jobs = List<Job>()
  var pressure = 240_000
  var hour = 0
  var due = Int(waits.0)
  while pressure > 180_000 {
    history.push(reading_at(on_day(0.3) + hour * 1h, pressure))
    hour += spacing.hours
    pressure -= pascals_a_day * spacing.hours / 24
    if hour > 24 * due {
      jobs.push(job_on(due, :top_up))
      pressure += min(added, pascals_a_day)
      due += [waits.0, waits.1, waits.2][jobs.size % 3]
    }
  }

  tire = surveyed([history], jobs)[0]
  expect outcome(tire) == "open"
  found = courses(tire)
  expect found[0].began < on_day(15.0) and found[found.size - 1].lowest.pressure < 200_000
}

test "a listed top-up that's too small to see still closes a leak that stopped there" {
  // The leak stops on day 10, and may be followed by another on day 40.
  (later, expected) = each((0, "closed"), (3, "closed, open"))
  kpas = List.filled_by(60, date => {
    if date <= 10 { 240 - 2 * date } else { 222 - later * max(date - 40, 0) }
  })

  expect outcome(surveyed_daily([kpas], [job_on(10, :top_up)])[0]) == expected
}

type QuickRate = Int where 60 <= it <= 250
type Silence = Int where 5 <= it <= 40

// Tire A leaks for a week and is mended, well or badly. From then on it's heard in spells, and is
// filled before each. The sensor is exact.
fn outcome_of_spells(spells: [(Int, Int)], spacing: Spacing, rate: Int) -> Text {
  var history = List<Reading>(), start = 0
  for (days, silence, pace) in [(7, 0, 250)][..] + spells.map(it => (it.0, it.1, rate)) {
    for hour in 0..24 * days by spacing.hours {
      time = on_day(F64(start) + 0.3) + hour * 1h
      history.push(reading_at(time, 240_000 - 34 * pace * hour / 24))
    }

    start += days + silence
  }

  outcome(surveyed([history], [job_on(7, :repair)])[0])
}

test "a tire that's heard in spells is cleared only if it keeps its air during them" (
  silence: Silence,
  rate: QuickRate,
  seepage: SeepageRate,
) {
  (days, count, spacing) = (each(3, 4, 7), each(2, 3), each(Spacing.all))
  spells = List.filled(count, (days, Int(silence)))
  expect outcome_of_spells(spells, spacing, rate) is "open, failed" | "open, can't tell"
  if count * (days + silence) - silence > 15 {
    expect outcome_of_spells(spells, spacing, seepage) == "closed, held"
  }
}

type Round = Int where 5 <= it <= 10
type Spells = Int where 2 <= it <= 8

// in pascals, from just over 1% of the air to just under 2%
type Fall = Int where 3500 <= it <= 6700
type Entry = timed | dated

// Tire A leaks and is mended on day 21. From then on it's checked at 06:00 in rounds of `days`, and
// read exactly at 07:00 on these days of each round.
data Rounds { days: Int, heard: List<Int>, entry: Entry }

// `falls` has what it loses in each round, from the first of those readings to the last.
fn Rounds.survey(self, falls: [Int], lists_checks: Bool = true) -> Tire {
  var losses = List.filled_by(21, date => (date, 3000 * date)), jobs = List<Job>()
  (first, last) = (@heard[0], @heard[@heard.size - 1])
  for round, fall in falls {
    date = 21 + round * @days
    for it in @heard {
      losses.push((date + it, fall * (it - first) / max(last - first, 1)))
    }

    var listed = job_on(date, if round == 0 { :repair } else { :top_up })
    time = listed.when.from + 6h
    if @entry is :timed { listed.when = exactly_at(time) }
    if round == 0 or lists_checks { jobs.push(listed) }
  }

  history = losses.map(((date, lost)) => reading_at(on_day(F64(date)) + 7h, 240_000 - lost))
  surveyed([history], jobs)[0]
}

// A tire that's heard on two or three days of each round.
fn sparse_rounds(days: Round, entry: Entry) -> Rounds {
  Rounds { days, heard: each<List<Int>>([0, 1], [0, 3], [1, 4], [0, 2, 4]), entry }
}

test "a tire isn't steady in the rounds between which it keeps falling, but is before and after" (
  days: Round,
  entry: Entry,
  spells: Spells,
  fall: Fall,
) {
  rounds = sparse_rounds(days, entry)
  (before, after) = each((0, 0), (7, 0), (0, 7))
  falls = [0].repeat(before) + [Int(fall)].repeat(spells) + [0].repeat(after)
  tire = rounds.survey(falls)
  if before + after == 0 {
    expect outcome(tire) == "open, can't tell"
  } else if after > 0 or outcome(rounds.survey(falls, lists_checks: false)) == "closed, held" {
    expect outcome(tire) == "closed, held"
  }

  // No steady days take in the reading that ends a fall.
  for round in before..before + spells {
    low = on_day(F64(21 + round * days + rounds.heard[rounds.heard.size - 1])) + 7h
    for it in tire.findings {
      expect it.stretch.readings[..it.steady_count].all(reading => reading.time != low)
    }
  }
}

test "checks don't spoil a repair for falls of up to 1%, one larger fall, or one reading a round" (
  days: Round,
  entry: Entry,
  fall: Fall,
) {
  (heard, falls) = each<(List<Int>, List<Int>)>(
    ([0, 4], [fall / 2].repeat(8)),
    ([0, 4], [0, 0, 0, fall, 0, 0, 0, 0]),
    ([4], [Int(fall)].repeat(8)),
  )

  rounds = Rounds { days, heard, entry }
  if outcome(rounds.survey(falls, lists_checks: false)) != "closed, held" { return }
  tire = rounds.survey(falls)
  expect outcome(tire) == "closed, held" and refills(tire) == 1
}

test "nor for a sensor's noise, or its going to and fro between two pressures" {
  // The tire seeps 0.2 kPa a day, and is heard on the day of each check and three days later.
  var rng = random.new(each(0..40)), history = List<Reading>()
  (noise, resolution) = each((1500.0, 1400), (700.0, 2500), (300.0, 6895))
  for date in 0..91 {
    if date >= 21 and date % 7 is not 0 | 3 { continue }
    lost = if date < 21 { 3000 * date } else { 200 * (date % 7) }
    units = ((F64(238_000 - lost) + noise * rng.normal()) / F64(resolution)).round()
    pressure = resolution * (units.to_int() else panic("a small pressure"))
    history.push(reading_at(on_day(F64(date)) + 7h, pressure))
  }

  repair = job_on(21, :repair)
  checks = List.filled_by(9, week => job_on(28 + 7 * week, :top_up))
  (unlisted, listed) = (surveyed([history], [repair])[0], surveyed([history], checks + [repair])[0])
  if outcome(unlisted) == "closed, held" {
    expect outcome(listed) == "closed, held" and refills(listed) == refills(unlisted)
  }
}

type SlowRate = Int where 16 <= it <= 40

// Tire A is mended on day 21, and later gets a nail. The others seep, and are filled in each round.
// Their top-ups are listed that often, or twice as often, which is too often for air checks.
test "what's found for a tire is the same whichever of its companions' checks are listed" (
  nail: (MishapDay, SlowRate),
  seepage: SeepageRate,
  days: Round,
  lists_own: Bool,
) {
  nailed = daily_losses(nail.0 + 30, date => {
    if date < 21 { 2000 * date } else { 34 * nail.1 * max(date - nail.0, 0) }
  })

  seeping = daily_losses(nail.0 + 30, date => 34 * seepage * (date % days))
  all = [nailed, seeping, seeping, seeping]
  dates = List.filled_by((nail.0 + 30) / days, round => days * (round + 1) - 1)
  own = [job_on(20, :repair)][..] + dates.filter(_ => lists_own).map(date => job_on(date, :top_up))
  listed = dates + each(dates[..0], dates).map(date => date - days / 2)
  theirs = garage.sensors[each(1, 3)..].flat_map(sensor => {
    listed.map(date => job_on(date, :top_up, sensor))
  })

  expect surveyed(all, own + theirs)[0].findings == surveyed(all, own)[0].findings
}

type SteadyDays = Int where 16 <= it <= 30
type Refill = Int where 10 <= it <= 35  // in kPa, and large enough to be seen as a top-up

// Tire A is mended on day 21, and gets a slow leak some days later. It's filled after each of
// `waits`, and then leaks for long enough to show. The sensor is exact.
fn relapsed(level_days: Int, rate: Int, waits: [Int], lists_checks: Bool) -> Tire {
  var losses = List.filled_by(21, date => 2000 * date) + [0].repeat(level_days)
  for days in waits + [120] {
    losses.append(List.filled_by(days, date => 34 * rate * date))
  }

  history = daily_losses(losses.size, date => min(losses[date], 240_000))
  checks = List.filled_by(losses.size / 7 - 3, week => job_on(27 + 7 * week, :top_up))
  surveyed([history], checks.filter(_ => lists_checks) + [job_on(20, :repair)])[0]
}

type NailRate = Int where 18 <= it <= 40

test "a slow leak fails a repair if it was there from the start, but not if 14 steady days came first" (
  level_days: SteadyDays,
  rate: NailRate,
  second: Refill?,
  lists_checks: Bool,
) {
  set_time_limit(120s)
  added: List<Int?> = [each(10, 14, 18, 22, 26, 30), second.map(it => Int(it))]
  waits = added.filter_map(it => it).map(kpa => (1000 * kpa).ceil_div(34 * rate))
  expect outcome(relapsed(level_days, rate, waits, lists_checks)) == "closed, open, held"
  expect outcome(relapsed(0, rate, waits, lists_checks)) == "open, failed"
}
