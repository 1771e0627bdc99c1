// The top-ups and sudden drops that samples show by themselves.
import server/scenarios
import ./cuts { Cause, cut_up }
import ./helpers/commands { run_on, with_tool }
import ./helpers/garage {
  Build, Schedule, Van, Weather, at_room_temperature, date_of, on_day, reading_at,
}
import ./helpers/logs { header, levels, rows_of, sound, van_log }
import ./helpers/surveying { has_episode, history_lines, job_on, surveyed, surveyed_daily }
import ./reading { Temperature }
import ./service { Job, Work }

fn pieces(apart: Duration, kpas: [Int]) -> List<(Cause?, Int)> {
  samples = Samples { readings: at_room_temperature(apart, kpas), noise_margin: 0 }
  cut_up(samples.readings, find_cuts(samples)).map(it => (it.opened_by?.cause, it.readings.size))
}

fn cuts_of_first_tire(van: Van) -> List<Cut> { find_cuts(samples.take_samples(van.histories()[0])) }

test "a history is cut at each top-up" {
  expect pieces(day, [240, 230, 220, 240, 230, 240]) == [(none, 3), (:top_up, 2), (:top_up, 1)]
  expect pieces(day, [240, 238, 243]) == [(none, 3)]
  expect pieces(day, []) == [(none, 0)]
}

test "a step down is a cut only if the pressure then stays there" {
  expect pieces(day, [260, 260, 240, 240, 239, 240]) == [(none, 2), (:drop, 4)]
  expect pieces(day, [260, 260, 240, 230, 220, 210]) == [(none, 6)]
  expect pieces(day, [260, 254, 248, 242, 225, 225, 225, 225]) == [(none, 8)]
  expect pieces(day, [260, 260, 240, 240]) == [(none, 4)]
}

test "a tire that goes flat wasn't just let down" {
  expect pieces(day, [240, 240, 0, 0, 0, 0, 0]) == [(none, 7)]
}

test "a leak across a gap in the log isn't a drop" {
  readings = at_room_temperature(day, List.filled_by(60, at => 240 - at))
  expect find_cuts(Samples { readings: readings[..5] + readings[25..], noise_margin: 0 }) == []
}

test "overfilling and bleeding back is one top-up" {
  expect pieces(1h, [200, 200, 280] + [240].repeat(80)) == [(none, 3), (:top_up, 80)]
}

test "a drop to far below where a top-up began isn't a bleed" {
  expect pieces(1h, [216, 216, 240, 240] + [130].repeat(80))
    == [(none, 2), (:top_up, 2), (:drop, 80)]
}

type Kpa = Int where 160 <= it <= 280
type Hours = Int where 1 <= it <= 6

test "a tire that ends up plainly lower has a sudden drop, whatever air it got on the way" (
  before: Kpa,
  after: Kpa,
  hours_full: Hours,
) {
  found = pieces(1h, [before, before] + [300].repeat(hours_full) + [after].repeat(80))
  causes = found.filter_map(it => it.0)
  if after <= before - 10 { expect causes == [:top_up, :drop] }
  if after >= before and hours_full <= 3 { expect causes == [:top_up] }
}

test "frost and driving make no cuts" {
  van = Van { seed: each(0..10), schedule: each(Schedule.all), build: each(Build.all) }
  expect cuts_of_first_tire(van) == []
}

test "a top-up and a bleed are placed between the right readings, warm or cold" {
  hour = each(0.1, 0.5, 0.68)
  van = Van {
    seed: each(0..3),
    schedule: each(Schedule.all),
    build: each(Build.all),
    story: [(10.0 + hour, 0, :let_out(8.0)), (30.0 + hour, 0, :fill)],
  }

  [drop, top_up] = cuts_of_first_tire(van) else panic("expected two cuts")
  expect drop.cause is :drop and drop.since < on_day(10.0 + hour) <= drop.time
  expect top_up.cause is :top_up and top_up.since < on_day(30.0 + hour) <= top_up.time
}

test "a flat tire isn't refilled by the cool of each night" with scenarios {
  hours = List.filled_by(24, hour => hour)
  celsius = hours.map(hour => 2 * (hour - 12).abs())
  log = header
    + rows_of("van,FL,A", sound(240), hours)
    + rows_of("van,FL,A", [0.0].repeat(240), hours, first: 10, celsius: celsius)
  with_tool(() => {
    expect run_on(log).stdout.contains("  0        OPEN, fell until 2026-09-1")
  })
}

type FlatKpa = Int where 0 <= it <= 20

test "a tire that stays flat has one leak and no cuts, whatever its temperatures" (
  kpa: FlatKpa,
  weather: Weather,
) {
  var history = at_room_temperature(day, [240]), heard = history[0]
  for (hours, temperature) in [(u8(23), Temperature(293_150))][..] + weather {
    time = heard.time + (1 + Int(hours) % 48) * 1h
    heard = Reading { ..heard, time, pressure: kpa * 1000, temperature }
    history.push(heard)
  }

  expect surveyed([history])[0].findings.map(it => it.leak is not none) == [true]
}

test "a wild first reading is a sudden drop, unless it leaves the tire under 100 kPa"
    with scenarios {
  log = van_log(levels([(637, 1), (240, 39)])) + rows_of("van,RL,C", levels([(240, 1), (90, 39)]))
  expected = """
    3 tires on 1 vehicle, 2026-09-01 to 2026-10-10

    Leak episodes
    VEHICLE  WHEEL  SENSOR  BEGAN          RATE           LOWEST  REFILLS  STATE
    van      RL     C       by 2026-09-01  150.0 kPa/day  90 kPa  0        OPEN, fell until 2026-09-02

    Sudden drops that went no further (was air let out?)
    VEHICLE  WHEEL  SENSOR  DATE        PRESSURE
    van      FL     A       2026-09-02  637 kPa to 240 kPa

    """
  with_tool(() => { expect run_on(log).stdout == expected })
}

type Apart = Int where 1 <= it <= 24
type Settled = Int where 100 <= it <= 800
type Excess = Int where 70 <= it <= 1200
type Silence = Int where 1 <= it <= 240

test "a step down from a first sample to 100 kPa or more is a sudden drop, and counts toward no leak" (
  kpa: Settled,
  excess: Excess,
  silence: Silence,
  hours: Apart,
  job: Work?,
) {
  // The tire is level for three days, and then the log ends, or it drops once or twice more.
  later = each(0, 1, 2)
  kpas = [Int(kpa)].repeat(72.ceil_div(hours) + 1)
    + [kpa * 4 / 5, kpa * 3 / 5][..later].flat_map(it => [it].repeat(120 / hours))
  wild = reading_at(on_day(0.0) - silence * 1h, 1000 * (kpa + excess))
  history = at_room_temperature(hours * 1h, kpas) + [wild]

  // A job would explain a step of up to a quarter.
  jobs: List<Job> = if job is some(work) and 3 * excess > kpa { [job_on(-1, work)] } else { [] }
  tire = surveyed([history], jobs)[0]
  drops = history_lines(tire, "sudden drop")
  expect drops.first() == "{date_of(0)}  sudden drop, {kpa + excess} kPa to {kpa} kPa"
  expect (drops.size, has_episode(tire)) == [(1, false), (2, false), (1, true)][later]
}

test "a loss of half is a leak if it's from a later sample, goes further or ends under 100 kPa" {
  kpas = each<List<Int>>(
    [637, 637] + [240].repeat(9),
    [637, 240, 240, 240],
    [637, 240, 190, 140, 90, 40],
    [637] + [99].repeat(9),
  )

  tire = surveyed_daily([kpas])[0]
  expect has_episode(tire) and history_lines(tire, "sudden drop").is_empty()
}

type Wild = Int where 900 <= it <= 2000

test "no sound tire is accused for a wild first reading, through noise, frost and driving" (
  seed: u8,
  schedule: Schedule,
  build: Build,
  kpa: Wild,
) {
  var all = Van { seed: Int(seed), schedule, build, days: 30 }.histories()
  first = all[0][0]
  all[0].push(Reading { ..first, time: first.time - 1h, pressure: 1000 * kpa })
  expect not surveyed(all).any(has_episode)
}
