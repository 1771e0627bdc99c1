// Whether a repair held.
import server/scenarios
import ./helpers/commands { by_wheel, job_rows, run_on, with_tool }
import ./helpers/garage { Build, Event, Hour, Schedule, Van, daily_losses, date_of }
import ./helpers/logs { falling, first_leak, levels, rows_of, sound, van_log }
import ./helpers/surveying { first_verdict, job_on, outcome, surveyed }
import ./tires { Tire }

// Tire A leaks from day 10, and the shop mends and fills it on day 20. This judges that repair, on
// every kind of van.
fn verdict(days: Int, afterward: [(F64, Event)], repair_days: [Int] = [20]) -> Text {
  story = [(10.0, Event.leak(1.0)), (20.4, :leak(0.0)), (20.4, :fill)] + afterward
  van = Van {
    seed: each(0..3),
    schedule: each(Schedule.all),
    build: each(Build.all),
    days,
    story: story.map(((when, event)) => (when, 0, event)),
  }

  jobs = repair_days.map(date => job_on(date, :repair))
  "{first_verdict(surveyed(van.histories(), jobs)[0]) else panic("no repair")}"
}

expect verdict(45, []) == "held(1)"
expect verdict(45, [(20.5, :leak(0.5))]) == "failed(1)"
expect verdict(45, [(28.0, :leak(1.0))]) == "failed(1)"
expect verdict(70, [(50.0, :leak(1.0))]) == "held(1)"
expect verdict(33, []) == "unsettled"
expect verdict(19, []) == "unsettled"
expect verdict(60, [(26.4, :let_out(10.0))]) == "dropped(2)"
expect verdict(60, [], repair_days: [20, 25]) == "redone(2)"

test "only the second of two repairs gets the credit for the steady days" with scenarios {
  log = van_log(first_leak() + sound(25), companions: 3)
  expected = """
    4 tires on 1 vehicle, 2026-09-01 to 2026-10-15

    Leak episodes
    VEHICLE  WHEEL  SENSOR  BEGAN             RATE         LOWEST   REFILLS  STATE
    van      FL     A       about 2026-09-06  3.0 kPa/day  198 kPa  2        closed, steady from 2026-09-26

    Repairs
    VEHICLE  WHEEL  SENSOR  DATE        RESULT
    van      FL     A       2026-09-21  can't tell, since another repair followed
    van      FL     A       2026-09-26  held, steady for 19 days

    """
  with_tool(() => {
    expect run_on(log, "2026-09-21 06:00,repair,A\n2026-09-26 06:00,repair,A").stdout == expected
  })
}

test "a repair that held is reported with a new leak that came before the next repair"
    with scenarios {
  log = van_log(falling(3.0, 10) + sound(20) + falling(3.0, 10) + sound(20))

  // The top-up on the 30th is an air check, unless another comes just before it.
  (earlier, began) = each(("", "about"), ("2026-09-27,top-up,A\n", "by"))
  record = """
    2026-09-11,repair,A
    {earlier}2026-09-30,top-up,A
    2026-10-11,repair,A
    """
  expected = """
    Repairs
    VEHICLE  WHEEL  SENSOR  DATE        RESULT
    van      FL     A       2026-09-11  held, steady for 19 days, then a new leak {began} 2026-10-01
    van      FL     A       2026-10-11  held, steady for 19 days

    """
  with_tool(() => {
    expect run_on(log, record).stdout.split_text("\n\n").last() == expected
  })
}

test "a good repair isn't blamed for a later leak that only shows after a top-up" with scenarios {
  nail = falling(0.7, 36)[1..].map(kpa => kpa + 0.2)
  log = van_log(first_leak() + sound(22) + nail + falling(0.7, 60), companions: 3)
  expected = """
    4 tires on 1 vehicle, 2026-09-01 to 2027-01-15

    Leak episodes
    VEHICLE  WHEEL  SENSOR  BEGAN             RATE         LOWEST   REFILLS  STATE
    van      FL     A       about 2026-10-12  0.7 kPa/day  199 kPa  1        OPEN, fell until 2027-01-15
    van      FL     A       about 2026-09-06  3.0 kPa/day  198 kPa  1        closed, steady from 2026-09-21

    Repairs
    VEHICLE  WHEEL  SENSOR  DATE        RESULT
    van      FL     A       2026-09-20  held, steady for 21 days, then a new leak about 2026-10-12

    """
  with_tool(() => {
    expect run_on(log, job_rows("repair", [19])).stdout == expected
  })
}

type SteadyDays = Int where 16 <= it <= 30
type Refill = Int where 10 <= it <= 35  // in kPa, and large enough to be seen as a top-up

// Tire A is mended on day 21, and gets a slow leak some days later. It's filled after each of
// `waits`, and then leaks for long enough to show. The sensor is exact.
fn relapsed(level_days: Int, rate: Int, waits: [Int], lists_checks: Bool) -> Tire {
  var losses = List.filled_by(21, date => 2000 * date) + [0].repeat(level_days)
  for days in waits + [120] {
    losses.append(List.filled_by(days, date => 34 * rate * date))
  }

  history = daily_losses(losses.size, date => min(losses[date], 240_000))
  checks = List.filled_by(losses.size / 7 - 3, week => job_on(27 + 7 * week, :top_up))
  surveyed([history], checks.filter(_ => lists_checks) + [job_on(20, :repair)])[0]
}

type NailRate = Int where 18 <= it <= 40

test "a slow leak fails a repair if it was there from the start, but not if 14 steady days came first" (
  level_days: SteadyDays,
  rate: NailRate,
  second: Refill?,
  lists_checks: Bool,
) {
  set_time_limit(120s)
  added: List<Int?> = [each(10, 14, 18, 22, 26, 30), second.map(it => Int(it))]
  waits = added.filter_map(it => it).map(kpa => (1000 * kpa).ceil_div(34 * rate))
  expect outcome(relapsed(level_days, rate, waits, lists_checks)) == "closed, open, held"
  expect outcome(relapsed(0, rate, waits, lists_checks)) == "open, failed"
}

test "a repair from long before the readings isn't judged by them" with scenarios {
  record = """
    2020-03-01,repair,van,FL,
    2026-08-01,repair,van,FR,
    2026-08-02,repair,van,RL,
    """
  expected = """
    3 tires on 1 vehicle, 2026-09-01 to 2026-09-30

    Leak episodes
    VEHICLE  WHEEL  SENSOR  BEGAN          RATE         LOWEST   REFILLS  STATE
    van      FL     A       by 2026-09-01  2.0 kPa/day  182 kPa  0        OPEN, fell until 2026-09-30

    Repairs
    VEHICLE  WHEEL  SENSOR  DATE        RESULT
    van      FL     A       2020-03-01  can't tell, since it was long before the readings
    van      FR     B       2026-08-01  can't tell, since it was long before the readings
    van      RL     C       2026-08-02  held, steady for 29 days

    """
  log = van_log(falling(2.0, 30)) + rows_of("van,RL,C", sound(30))
  with_tool(() => {
    expect run_on(log, record, columns: by_wheel).stdout == expected
  })
}

type Sequel = steady | leak | drop | another_repair | nothing

test "a repair is judged only if it was at most 30 days before its own sensor's first date" (
  sequel: Sequel,
  repair_hour: Hour?,
  first_hour: Hour,
) with scenarios {
  (kpas, verdict) = match sequel {
    :steady => (sound(20), "held, ")
    :leak => (falling(2.0, 20), "DID NOT HOLD, ")
    :drop => (levels([(240, 5), (200, 5)]), "can't tell, since a sudden drop followed")
    :another_repair => (sound(20), "can't tell, since another repair followed")
    :nothing => (sound(2), "can't tell yet")
  }

  // B is heard long before A is.
  days = each(1, 30, 31, 2400)
  date = date_of(-days)
  log = van_log(kpas, hours: [first_hour]) + "2019-01-01 07:00,van,FR,B,240,20\n"
  hour = repair_hour.map(it => " {it.zero_pad(2)}:00") else ""
  more = if sequel is :another_repair { "2026-09-03,repair,A\n" } else { "" }
  expected = if days > 30 { "can't tell, since it was long before the readings" } else { verdict }
  with_tool(() => {
    without = run_on(log).stdout
    printed = run_on(log, "{date}{hour},repair,A\n{more}").stdout
    expect printed.contains("  {date}  {expected}")
    expect printed.split_text("\n\n").get(1)
      == without.split_text("\n\n").get(1).map(it => it.trim_end())
  })
}
