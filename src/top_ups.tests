// Listed top-ups that are ignored, for their own tire or for its companions.
import server/scenarios
import ./helpers/commands { job_rows, run_on, with_tool }
import ./helpers/garage {
  LeakRate, MishapDay, RoundDays, SeepageRate, Spacing, daily_losses, date_of, on_day, reading_at,
}
import ./helpers/logs { falling, first_leak, header, rows_of, sound, van_log }
import ./helpers/surveying { courses, job_on, outcome, surveyed, surveyed_daily }

test "listed top-ups that put no air in don't hide a leak" with scenarios {
  record = job_rows("top-up", List.filled_by(19, week => 6 + 7 * week))
  log = van_log(falling(1.0, 140))
  with_tool(() => {
    expect run_on(log, record).stdout.lines().last()
      == "van      FL     A       by 2026-09-01  1.0 kPa/day  101 kPa  0        OPEN, fell until 2027-01-18"
  })
}

type Days = Int where 3 <= it <= 14
type Pascals = Int where 0 <= it <= 2000

// The sensor is exact. Each top-up puts in the same air, which is no more than the tire loses in a
// day.
test "no record of top-ups hides a tire's losing a quarter of its pressure" (
  rate: LeakRate,
  added: Pascals,
  waits: (Days, Days, Days),
  spacing: Spacing,
) {
  pascals_a_day = 68 * rate  // This is twice the rate, so what it loses on balance is a leak too.
  var history = List<Reading>()
  var jobs = List<Job>()
  var pressure = 240_000
  var hour = 0
  var due = Int(waits.0)
  while pressure > 180_000 {
    history.push(reading_at(on_day(0.3) + hour * 1h, pressure))
    hour += spacing.hours
    pressure -= pascals_a_day * spacing.hours / 24
    if hour > 24 * due {
      jobs.push(job_on(due, :top_up))
      pressure += min(added, pascals_a_day)
      due += [waits.0, waits.1, waits.2][jobs.size % 3]
    }
  }

  tire = surveyed([history], jobs)[0]
  expect outcome(tire) == "open"
  found = courses(tire)
  expect found[0].began < on_day(15.0) and found[found.size - 1].lowest.pressure < 200_000
}

test "a listed top-up that's too small to see still closes a leak that stopped there" {
  // The leak stops on day 10, and may be followed by another on day 40.
  (later, expected) = each((0, "closed"), (3, "closed, open"))
  kpas = List.filled_by(60, date => {
    if date <= 10 { 240 - 2 * date } else { 222 - later * max(date - 40, 0) }
  })

  expect outcome(surveyed_daily([kpas], [job_on(10, :top_up)])[0]) == expected
}

test "the other tires' checks don't hide a new leak, or undo a good repair" with scenarios {
  (nail, days_held, began) = each((52, 32, "2026-10-23"), (45, 25, "2026-10-16"))
  own = rows_of("van,FL,A", first_leak() + sound(nail - 20) + falling(0.8, 29))

  // They seep 0.2 kPa a day, and are filled at each check.
  seeping = falling(0.2, 7).repeat(12)[1..nail + 30]
  others = ["van,FR,B", "van,RL,C", "van,RR,D"].map(tire => rows_of(tire, seeping))
  dates = List.filled_by((nail + 23) / 7 + 1, week => 5 + 7 * week)
  checked = each(["A", "B", "C", "D"][..], ["B", "C", "D"])
  jobs = job_rows("repair", [19]) + checked.map(it => job_rows("top-up", dates, it)).join("")
  last = date_of(nail + 28)
  expected = """
    4 tires on 1 vehicle, 2026-09-01 to {last}

    Leak episodes
    VEHICLE  WHEEL  SENSOR  BEGAN             RATE         LOWEST   REFILLS  STATE
    van      FL     A       about {began}  0.8 kPa/day  218 kPa  0        OPEN, fell until {last}
    van      FL     A       about 2026-09-06  3.0 kPa/day  198 kPa  1        closed, steady from 2026-09-21

    Repairs
    VEHICLE  WHEEL  SENSOR  DATE        RESULT
    van      FL     A       2026-09-20  held, steady for {days_held} days, then a new leak about {began}

    """
  with_tool(() => {
    expect run_on(header + own + others.join(""), jobs).stdout == expected
  })
}

type SlowRate = Int where 16 <= it <= 40

// Tire A is mended on day 21, and later gets a nail. The others seep, and are filled in each round.
// Their top-ups are listed that often, or twice as often, which is too often for air checks.
test "what's found for a tire is the same whichever of its companions' checks are listed" (
  nail: (MishapDay, SlowRate),
  seepage: SeepageRate,
  days: RoundDays,
  lists_own: Bool,
) {
  nailed = daily_losses(nail.0 + 30, date => {
    if date < 21 { 2000 * date } else { 34 * nail.1 * max(date - nail.0, 0) }
  })

  seeping = daily_losses(nail.0 + 30, date => 34 * seepage * (date % days))
  all = [nailed, seeping, seeping, seeping]
  dates = List.filled_by((nail.0 + 30) / days, round => days * (round + 1) - 1)
  own = [job_on(20, :repair)][..] + dates.filter(_ => lists_own).map(date => job_on(date, :top_up))
  listed = dates + each(dates[..0], dates).map(date => date - days / 2)
  theirs = garage.sensors[each(1, 3)..].flat_map(sensor => {
    listed.map(date => job_on(date, :top_up, sensor))
  })

  expect surveyed(all, own + theirs)[0].findings == surveyed(all, own)[0].findings
}
