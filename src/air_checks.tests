// Steady days that run on through listed air checks.
import server/scenarios
import ./helpers/commands { any_wheel, job_rows, run_on, with_tool }
import ./helpers/garage { Build, Event, LeakRate, MishapDay, Schedule, Van }
import ./helpers/logs { falling, header, levels, rows_of, sound, van_log }
import ./helpers/surveying { job_on, outcome, surveyed }

// Tire A leaks from September 11, and is refilled on the 21st, which is day 20.
fn leak_then(kpas: [F64]) -> List<F64> { sound(10) + falling(4.0, 10) + kpas }

const weekly: [Int; 4] = [27, 34, 41, 48]

fn repair_and_top_ups(dates: [Int]) -> Text { job_rows("repair", [20]) + job_rows("top-up", dates) }

test "a good repair holds through listed air checks, and leaves the work list" with scenarios {
  log = van_log(leak_then(sound(31)))
  jobs = repair_and_top_ups(weekly) + job_rows("top-up", weekly, "B")
  expected = """
    2 tires on 1 vehicle, 2026-09-01 to 2026-10-21

    Leak episodes
    VEHICLE  WHEEL  SENSOR  BEGAN             RATE         LOWEST   REFILLS  STATE
    van      FL     A       about 2026-09-11  4.0 kPa/day  204 kPa  1        closed, steady from 2026-09-21

    Repairs
    VEHICLE  WHEEL  SENSOR  DATE        RESULT
    van      FL     A       2026-09-21  held, steady for 30 days

    """
  history = """
    Sensor A
    2026-09-01  first heard on van FL
    2026-09-11  began to leak, 4.0 kPa/day, down to 204 kPa on 2026-09-20
    2026-09-21  repair, 204 kPa to 240 kPa
    2026-09-21  steady for 30 days
    2026-10-21  last heard

    Sensor B
    2026-09-01  first heard on van FR
    2026-09-01  steady for 27 days
    2026-09-28  top-up, 240 kPa to 240 kPa
    2026-10-05  top-up, 240 kPa to 240 kPa
    2026-10-12  top-up, 240 kPa to 240 kPa
    2026-10-19  top-up, 240 kPa to 240 kPa
    2026-10-21  last heard

    """
  with_tool(() => {
    expect run_on(log, jobs.repeat(each(1, 2))).stdout == expected
    expect run_on(log, jobs, "--history").stdout == history
    expect run_on(log, jobs, placards: any_wheel).stdout.ends_with("\nNothing is due.\n")
  })
}

test "a refill closes an episode through air checks, whether or not it's listed" with scenarios {
  jobs = each("", "2026-09-21,top-up,A\n") + job_rows("top-up", weekly)
  with_tool(() => {
    expect run_on(van_log(leak_then(sound(31))), jobs).stdout
      .ends_with("204 kPa  1        closed, steady from 2026-09-21\n")
  })
}

test "top-ups 5 days apart are air checks, and those 4 days apart aren't" with scenarios {
  log = van_log(leak_then(sound(31))) + rows_of("van,RR,D", leak_then(sound(31)))
  jobs = repair_and_top_ups([25, 30, 35, 40, 45])
    + job_rows("repair", [20], "D")
    + job_rows("top-up", [24, 28, 32, 36, 40, 44, 48], "D")
  expected = """
    3 tires on 1 vehicle, 2026-09-01 to 2026-10-21

    Leak episodes
    VEHICLE  WHEEL  SENSOR  BEGAN             RATE         LOWEST   REFILLS  STATE
    van      RR     D       about 2026-09-11  4.0 kPa/day  204 kPa  8        OPEN, refilled 2026-10-19 but not shown steady
    van      FL     A       about 2026-09-11  4.0 kPa/day  204 kPa  1        closed, steady from 2026-09-21

    Repairs
    VEHICLE  WHEEL  SENSOR  DATE        RESULT
    van      FL     A       2026-09-21  held, steady for 30 days
    van      RR     D       2026-09-21  can't tell yet, needs 14 steady days without more air

    """
  with_tool(() => { expect run_on(log, jobs).stdout == expected })
}

test "the 5 days go by dates and not by hours" with scenarios {
  (first, second, days) =
    each(("09-28 23:00", "10-03 01:00", 30), ("09-28 00:00", "10-02 23:59", 18))

  jobs = job_rows("repair", [20]) + "2026-{first},top-up,A\n2026-{second},top-up,A\n"
  with_tool(() => {
    expect run_on(van_log(leak_then(sound(31))), jobs).stdout
      .ends_with("held, steady for {days} days\n")
  })
}

test "a weekly top-up that has a step restarts the 14 days" with scenarios {
  log = van_log(leak_then(levels([(each(220, 260), 7), (240, 24)])))
  with_tool(() => {
    printed = run_on(log, repair_and_top_ups(weekly)).stdout
    expect printed.contains("204 kPa  2        closed, steady from 2026-09-28\n")
    expect printed.ends_with("held, steady for 23 days\n")
  })
}

test "an air check is a refill if the tire doesn't get its 14 steady days" with scenarios {
  with_tool(() => {
    printed = run_on(van_log(leak_then(sound(each(11, 14)))), repair_and_top_ups([27])).stdout
    expect printed.contains("204 kPa  2        OPEN, refilled 2026-09-28 but not shown steady\n")
    expect printed.ends_with("can't tell yet, needs 14 steady days without more air\n")
    expect run_on(van_log(leak_then(sound(15))), repair_and_top_ups([27])).stdout
      .ends_with("held, steady for 14 days\n")
  })
}

test "a repair with no episode holds through air checks, unless it has its verdict" with scenarios {
  (repaired, kpas, top_ups) =
    each((20, sound(51), 0), (-31, sound(51), 4), (15, levels([(240, 20), (220, 31)]), 4))

  jobs = job_rows("repair", [repaired]) + job_rows("top-up", weekly)
  with_tool(() => {
    expect run_on(van_log(kpas), jobs, "--sensor A").stdout.count("top-up") == top_ups
    expect run_on(van_log(kpas), jobs).stdout.contains("held") == (top_ups == 0)
  })
}

test "a tire whose fall the companions excuse keeps every top-up" with scenarios {
  kpas = sound(10) + falling(2.0, 10) + sound(31)
  log = header + ["van,FL,A", "van,FR,B", "van,RL,C"].map(it => rows_of(it, kpas)).join("")
  with_tool(() => {
    history = run_on(log, job_rows("top-up", weekly), "--sensor A").stdout
    expect not history.contains("leak") and history.count("top-up, 240 kPa to 240 kPa") == 4
  })
}

test "air checks part two drops, and steady days run through them after a drop leak"
    with scenarios {
  log = van_log(levels([(240, 5), (210, 9), (180, 6), (240, 31)]))
  with_tool(() => {
    expect run_on(log, job_rows("top-up", [2, 9][..] + weekly)).stdout
      .contains("No leaks were found")
    expect run_on(log, job_rows("top-up", weekly)).stdout
      .ends_with("180 kPa  1        closed, steady from 2026-09-21\n")
  })
}

test "a new nail after weeks of air checks isn't blamed on the old repair" with scenarios {
  expected = """
    2 tires on 1 vehicle, 2026-09-01 to 2026-10-19

    Leak episodes
    VEHICLE  WHEEL  SENSOR  BEGAN             RATE         LOWEST   REFILLS  STATE
    van      FL     A       about 2026-10-13  4.0 kPa/day  216 kPa  0        OPEN, fell until 2026-10-19
    van      FL     A       about 2026-09-11  4.0 kPa/day  204 kPa  1        closed, steady from 2026-09-21

    Repairs
    VEHICLE  WHEEL  SENSOR  DATE        RESULT
    van      FL     A       2026-09-21  held, steady for 21 days, then a new leak about 2026-10-13

    """
  log = van_log(leak_then(sound(22) + falling(4.0, 7)))
  with_tool(() => {
    expect run_on(log, repair_and_top_ups(weekly[..3])).stdout == expected
  })
}

fn history_since_repair(kpas: [F64], top_ups: [Int]) -> Text {
  printed = run_on(van_log(leak_then(kpas)), repair_and_top_ups(top_ups), "--sensor A").stdout
  printed.lines()[4..].join("\n")
}

test "an air check after the steady days is a refill, and can start 14 more" with scenarios {
  expected = """
    2026-09-21  steady for 21 days
    2026-10-13  began to leak, 4.0 kPa/day, down to 224 kPa on 2026-10-17
    2026-10-19  top-up, 224 kPa to 224 kPa
    2026-10-20  steady for 17 days
    2026-11-06  last heard
    """
  kpas = sound(22) + falling(4.0, 5) + levels([(224, 20)])
  with_tool(() => {
    expect history_since_repair(kpas, weekly[..] + [55, 62]) == expected
  })
}

test "an air check keeps its line if it's dated after the last reading" with scenarios {
  expected = """
    2026-09-21  steady for 28 days
    2026-10-19  last heard
    2026-10-26  top-up, 240 kPa to unknown
    """
  with_tool(() => {
    expect history_since_repair(sound(29), weekly[..] + [55]) == expected
  })
}

test "a top-up on the day after an air check ends the steady days on its own date" with scenarios {
  expected = """
    2026-09-21  steady for 14 days
    2026-10-05  top-up, 240 kPa to 240 kPa
    2026-10-12  top-up, 240 kPa to 240 kPa
    2026-10-13  steady for 18 days
    2026-10-31  last heard
    """
  with_tool(() => {
    expect history_since_repair(sound(41), [27, 33, 34, 41]) == expected
  })
}

test "a later air check neither hides a new leak's start nor takes away the 14 days"
    with scenarios {
  kpas = each(
    sound(19) + falling(1.0, 10) + levels([(227, 1), (223, 1)]),
    levels([(240, 17), (236, 1), (232, 8)]) + falling(4.0, 8)[2..],
    sound(10) + falling(1.0, 8) + [229.0, 225.0, 221.0, 217.0, 213.0, 214.0, 215.0, 216.0],
  )

  with_tool(() => {
    history = history_since_repair(kpas, weekly[..3])
    expect history.starts_with("2026-09-21  steady") and history.contains("began to leak")
    expect history == history_since_repair(kpas, [])
  })
}

type FirstCheck = Int where 26 <= it <= 32
type Mishap = nail(LeakRate) | let_down | nothing

test "a repair that holds with no air checks listed holds with them, whatever comes later" (
  seed: u8,
  schedule: Schedule,
  build: Build,
  first: FirstCheck,
  later: (MishapDay, Mishap),
) {
  set_time_limit(120s)
  event: Event = match later.1 {
    :nail(rate) => :leak(F64(rate) / 100.0)
    :let_down => :let_out(10.0)
    :nothing => :leak(0.0)
  }

  story = [
    (9.0, 0, Event.leak(1.0)),
    (21.4, 0, :leak(0.0)),
    (21.4, 0, :fill),
    (F64(later.0), 0, event),
  ]
  all = Van { seed: Int(seed), schedule, build, days: 80, story }.histories()
  repair = job_on(21, :repair)
  if not outcome(surveyed(all, [repair])[0]).ends_with("held") { return }

  checks = List.filled_by(8, week => job_on(first + 7 * week, :top_up))
  listed = outcome(surveyed(all, checks + [repair])[0])
  expect listed.starts_with("closed") and listed.ends_with("held")
}
