// Tires that lose their air in sudden drops, and are level in between.
import server/scenarios
import ./episodes
import ./helpers/commands { run_on, with_tool }
import ./helpers/garage { Build, Event, Hour, Schedule, Van, date_of }
import ./helpers/logs { falling, levels, rows_of, van_log }
import ./helpers/surveying { has_episode, history_lines, job_on, metric, surveyed, surveyed_daily }
import ./service { Job }

type Kpa = Int where 60 <= it <= 80
type Days = Int where 5 <= it <= 20

// What happens to tire A. It may share a drop with one companion, or with both.
type Turn = drop(Kpa) | drop_of_two(Kpa) | drop_of_three(Kpa) | top_up | repair

test "a tire's own drops are one leak if no air is added between them, and the rest are listed" (
  turns: (Turn, Turn, Turn, Turn, Turn, Turn),
  waits: (Days, Days, Days),
) {
  var tires = List.filled(3, [760].repeat(5)), jobs = List<Job>()
  var own: List<List<Int>> = [[]], listed = List<Int>()  // These are the days of A's drops.
  for at, turn in [turns.0, turns.1, turns.2, turns.3, turns.4, turns.5] {
    date = tires[0].size
    var kpas = tires.map(it => it[date - 1])
    match turn {
      :drop(kpa) => kpas[0] -= kpa
      :drop_of_two(kpa) => for edit it in kpas[..2] { it -= kpa }
      :drop_of_three(kpa) => for edit it in kpas { it -= kpa }
      :top_up | :repair => kpas[0] = 760
    }

    match turn {
      :drop(_) | :drop_of_two(_) => own[own.size - 1].push(date)
      :drop_of_three(_) => listed.push(date)
      :top_up | :repair => own.push([])
    }

    if turn is :repair { jobs.push(job_on(date, :repair)) }
    for tire, kpa in kpas {
      tires[tire].grow_by([waits.0, waits.1, waits.2][at % 3], kpa)
    }
  }

  var leaks = List<Text>()
  for dates in own {
    if dates.size < 2 {
      listed.extend(dates)
      continue
    }

    (from, to) = (dates[0] - 1, dates[dates.size - 1])
    rate = metric.pressure.show_rate(1000.0 * F64(tires[0][from] - tires[0][to]) / F64(to - from))
    fall = "down to {tires[0][to]} kPa on {date_of(to)}"
    leaks.push("{date_of(from)}  began to leak, {rate}, {fall}")
  }

  tire = surveyed_daily(tires, jobs)[0]
  expect history_lines(tire, "leak") == leaks
  expect history_lines(tire, "sudden drop").map(it => Text(it[..10]))
    == listed.sorted().map(date_of)
  expect episodes.find_episodes(tire.findings).is_empty() == leaks.is_empty()
}

type Percent = Int where 6 <= it <= 25

test "a tire that's let down twice has an episode, through noise, frost and driving" (
  seed: u8,
  schedule: Schedule,
  build: Build,
  first: (Days, Hour, Percent),
  second: (Days, Hour, Percent),
) {
  var story = List<(F64, Int, Event)>(), now = 0.0
  for (days, hours, percent) in [first, second] {
    now += F64(days) + F64(hours) / 24.0
    story.push((now, 0, :let_out(F64(percent))))
  }

  tires = surveyed(Van { seed: Int(seed), schedule, build, days: 50, story }.histories())
  expect tires.map(it => episodes.find_episodes(it.findings).size) == [1, 0, 0, 0]
}

// The tire is heard daily, and loses this much on each of two days.
fn dropping_on(first: Int, second: Int, kpa: Int) -> List<Int> {
  List.filled_by(30, date => 240 - kpa * [first, second].count(it => it <= date))
}

test "drops on different days aren't shared" {
  tires = [dropping_on(7, 17, 30), dropping_on(8, 18, 30), dropping_on(9, 19, 30)]
  expect surveyed_daily(tires).all(has_episode)
}

test "a drop is shared with a companion whose own was just too small to count" {
  tires = [dropping_on(7, 17, 11), dropping_on(7, 17, 11), dropping_on(7, 17, 7)]
  expect not surveyed_daily(tires).any(has_episode)
}

test "a drop is shared with a companion whose own was put down to a job" {
  tires = surveyed_daily(List.filled(3, dropping_on(7, 17, 30)), [
    job_on(7, :top_up),
    job_on(17, :top_up),
  ])
  expect not tires.any(has_episode)
}

test "companions that leak fast don't excuse a tire's drops" {
  leaking = List.filled_by(30, date => 400 - 12 * date)
  expect has_episode(surveyed_daily([dropping_on(7, 17, 20), leaking, leaking])[0])
}

test "a tire that keeps having sudden drops has a leak" with scenarios {
  log = van_log(levels([(240, 7), (200, 7), (160, 7), (120, 7), (80, 7)]))
  expected = """
    2 tires on 1 vehicle, 2026-09-01 to 2026-10-05

    Leak episodes
    VEHICLE  WHEEL  SENSOR  BEGAN             RATE         LOWEST  REFILLS  STATE
    van      FL     A       about 2026-09-07  7.3 kPa/day  80 kPa  0        OPEN, fell until 2026-09-29

    """
  history = """
    Sensor A
    2026-09-01  first heard on van FL
    2026-09-07  began to leak, 7.3 kPa/day, down to 80 kPa on 2026-09-29
    2026-10-05  last heard

    """
  with_tool(() => {
    expect run_on(log).stdout == expected
    expect run_on(log, options: "--sensor A").stdout == history
  })
}

test "a repair closes a drop leak" with scenarios {
  log = van_log(levels([(240, 7), (210, 7), (180, 7), (240, 24)]))
  expected = """
    2 tires on 1 vehicle, 2026-09-01 to 2026-10-15

    Leak episodes
    VEHICLE  WHEEL  SENSOR  BEGAN             RATE         LOWEST   REFILLS  STATE
    van      FL     A       about 2026-09-07  7.5 kPa/day  180 kPa  1        closed, steady from 2026-09-22

    Repairs
    VEHICLE  WHEEL  SENSOR  DATE        RESULT
    van      FL     A       2026-09-22  held, steady for 23 days

    """
  with_tool(() => { expect run_on(log, "2026-09-22,repair,A").stdout == expected })
}

test "drops are no leak if a top-up parts them, or if three tires share them" with scenarios {
  var log = van_log(levels([(240, 7), (200, 7), (240, 7), (200, 7)]))
  for tire in ["ute,FL,C", "ute,FR,D", "ute,RL,E"] {
    log.add(rows_of(tire, levels([(240, 7), (220, 14), (200, 7)])))
  }

  expected = """
    5 tires on 2 vehicles, 2026-09-01 to 2026-09-28

    No leaks were found.

    Sudden drops that went no further (was air let out?)
    VEHICLE  WHEEL  SENSOR  DATE        PRESSURE
    van      FL     A       2026-09-08  240 kPa to 200 kPa
    van      FL     A       2026-09-22  240 kPa to 200 kPa
    ute      FL     C       2026-09-08  240 kPa to 220 kPa
    ute      FL     C       2026-09-22  220 kPa to 200 kPa
    ute      FR     D       2026-09-08  240 kPa to 220 kPa
    ute      FR     D       2026-09-22  220 kPa to 200 kPa
    ute      RL     E       2026-09-08  240 kPa to 220 kPa
    ute      RL     E       2026-09-22  220 kPa to 200 kPa

    """
  with_tool(() => { expect run_on(log).stdout == expected })
}

test "drops fail a repair, unless it had 14 steady days first" with scenarios {
  (days, result) = each(
    (7, "DID NOT HOLD, losing 7.5 kPa/day about 2026-09-17"),
    (20, "held, steady for 18 days, then a new leak about 2026-09-30"),
  )

  log = van_log(falling(3.0, 10) + levels([(240, days), (210, 7), (180, 30)]))
  with_tool(() => {
    printed = run_on(log, "2026-09-11,repair,A").stdout
    expect printed.ends_with("  {result}\n")
    expect printed.count("OPEN") == 1 and printed.count("closed") == result.count("held")
  })
}

test "a slow leak on either side of the drops is in their episode" with scenarios {
  // The three lose 20, 70 and 20 kPa, in ten days each.
  after = falling(2.0, 11).map(kpa => kpa - 90.0)
  log = van_log(falling(2.0, 11) + levels([(220, 5), (185, 9), (150, 5)]) + after)
  with_tool(() => {
    expect run_on(log).stdout
      .ends_with("by 2026-09-01  3.7 kPa/day  130 kPa  0        OPEN, fell until 2026-10-11\n")
  })
}
