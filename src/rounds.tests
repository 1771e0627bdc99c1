// Tires that keep falling between their air checks.
import random
import server/scenarios
import ./helpers/commands { job_rows, run_on, with_tool }
import ./helpers/garage { RoundDays, on_day, reading_at }
import ./helpers/logs { first_leak, silence, van_log }
import ./helpers/surveying { exactly_at, job_on, outcome, refills, surveyed }
import ./service { Job }
import ./tires { Tire }

test "a repair doesn't hold if the tire falls between its weekly checks" with scenarios {
  week = [240.0] + silence(2) + [234.0] + silence(3)
  log = van_log(first_leak() + week.repeat(6) + [240.0], companions: 3)
  jobs = (job_rows("repair", [20]) + job_rows("top-up", [27, 34, 41, 48, 55, 62]))
    .replace(",repair", " 06:00,repair")
    .replace(",top-up", " 06:00,top-up")
  expected = """
    4 tires on 1 vehicle, 2026-09-01 to 2026-11-02

    Leak episodes
    VEHICLE  WHEEL  SENSOR  BEGAN             RATE         LOWEST   REFILLS  STATE
    van      FL     A       about 2026-09-06  3.0 kPa/day  198 kPa  7        OPEN, refilled 2026-11-02 but not shown steady

    Repairs
    VEHICLE  WHEEL  SENSOR  DATE        RESULT
    van      FL     A       2026-09-21  can't tell yet, needs 14 steady days without more air

    """
  with_tool(() => { expect run_on(log, jobs).stdout == expected })
}

type Spells = Int where 2 <= it <= 8

// in pascals, from just over 1% of the air to just under 2%
type Fall = Int where 3500 <= it <= 6700

type Entry = timed | dated

// Tire A leaks and is mended on day 21. From then on it's checked at 06:00 in rounds of `days`, and
// read exactly at 07:00 on these days of each round.
data Rounds { days: Int, heard: List<Int>, entry: Entry }

// `falls` has what it loses in each round, from the first of those readings to the last.
fn Rounds.survey(self, falls: [Int], lists_checks: Bool = true) -> Tire {
  var losses = List.filled_by(21, date => (date, 3000 * date)), jobs = List<Job>()
  (first, last) = (@heard[0], @heard[@heard.size - 1])
  for round, fall in falls {
    date = 21 + round * @days
    for it in @heard {
      losses.push((date + it, fall * (it - first) / max(last - first, 1)))
    }

    var listed = job_on(date, if round == 0 { :repair } else { :top_up })
    time = listed.when.from + 6h
    if @entry is :timed { listed.when = exactly_at(time) }
    if round == 0 or lists_checks { jobs.push(listed) }
  }

  history = losses.map(((date, lost)) => reading_at(on_day(F64(date)) + 7h, 240_000 - lost))
  surveyed([history], jobs)[0]
}

// A tire that's heard on two or three days of each round.
fn sparse_rounds(days: RoundDays, entry: Entry) -> Rounds {
  Rounds { days, heard: each<List<Int>>([0, 1], [0, 3], [1, 4], [0, 2, 4]), entry }
}

test "a tire isn't steady in the rounds between which it keeps falling, but is before and after" (
  days: RoundDays,
  entry: Entry,
  spells: Spells,
  fall: Fall,
) {
  rounds = sparse_rounds(days, entry)
  (before, after) = each((0, 0), (7, 0), (0, 7))
  falls = [0].repeat(before) + [Int(fall)].repeat(spells) + [0].repeat(after)
  tire = rounds.survey(falls)
  if before + after == 0 {
    expect outcome(tire) == "open, can't tell"
  } else if after > 0 or outcome(rounds.survey(falls, lists_checks: false)) == "closed, held" {
    expect outcome(tire) == "closed, held"
  }

  // No steady days take in the reading that ends a fall.
  for round in before..before + spells {
    low = on_day(F64(21 + round * days + rounds.heard[rounds.heard.size - 1])) + 7h
    for it in tire.findings {
      expect it.stretch.readings[..it.steady_count].all(reading => reading.time != low)
    }
  }
}

test "checks don't spoil a repair for falls of up to 1%, one larger fall, or one reading a round" (
  days: RoundDays,
  entry: Entry,
  fall: Fall,
) {
  (heard, falls) = each<(List<Int>, List<Int>)>(
    ([0, 4], [fall / 2].repeat(8)),
    ([0, 4], [0, 0, 0, fall, 0, 0, 0, 0]),
    ([4], [Int(fall)].repeat(8)),
  )

  rounds = Rounds { days, heard, entry }
  if outcome(rounds.survey(falls, lists_checks: false)) != "closed, held" { return }
  tire = rounds.survey(falls)
  expect outcome(tire) == "closed, held" and refills(tire) == 1
}

test "checks don't spoil a repair for a sensor's noise, or its going to and fro between two pressures" {
  // The tire seeps 0.2 kPa a day, and is heard on the day of each check and three days later.
  var rng = random.new(each(0..40)), history = List<Reading>()
  (noise, resolution) = each((1500.0, 1400), (700.0, 2500), (300.0, 6895))
  for date in 0..91 {
    if date >= 21 and date % 7 is not 0 | 3 { continue }
    lost = if date < 21 { 3000 * date } else { 200 * (date % 7) }
    units = ((F64(238_000 - lost) + noise * rng.normal()) / F64(resolution)).round()
    pressure = resolution * (units.to_int() else panic("a small pressure"))
    history.push(reading_at(on_day(F64(date)) + 7h, pressure))
  }

  repair = job_on(21, :repair)
  checks = List.filled_by(9, week => job_on(28 + 7 * week, :top_up))
  (unlisted, listed) = (surveyed([history], [repair])[0], surveyed([history], checks + [repair])[0])
  if outcome(unlisted) == "closed, held" {
    expect outcome(listed) == "closed, held" and refills(listed) == refills(unlisted)
  }
}
