// Tires that lose air in steps, and are level in between. The sensors are exact.
import ./episodes
import ./helpers/garage {
  Build, Event, Schedule, Van, at_room_temperature, date_of, on_day, reading_at,
}
import ./helpers/surveying { has_episode, history_lines, job_on, metric, surveyed, surveyed_daily }
import ./service { Job, Work }

type Kpa = Int where 60 <= it <= 80
type Days = Int where 5 <= it <= 20

// What happens to tire A. It may share a drop with one companion, or with both.
type Turn = drop(Kpa) | drop_of_two(Kpa) | drop_of_three(Kpa) | top_up | repair

test "a tire's own drops are one leak if no air is added between them, and the rest are listed" (
  turns: (Turn, Turn, Turn, Turn, Turn, Turn),
  waits: (Days, Days, Days),
) {
  var tires = List.filled(3, [760].repeat(5)), jobs = List<Job>()
  var own: List<List<Int>> = [[]], listed = List<Int>()  // These are the days of A's drops.
  for at, turn in [turns.0, turns.1, turns.2, turns.3, turns.4, turns.5] {
    date = tires[0].size
    var kpas = tires.map(it => it[date - 1])
    match turn {
      :drop(kpa) => kpas[0] -= kpa
      :drop_of_two(kpa) => for edit it in kpas[..2] { it -= kpa }
      :drop_of_three(kpa) => for edit it in kpas { it -= kpa }
      :top_up | :repair => kpas[0] = 760
    }

    match turn {
      :drop(_) | :drop_of_two(_) => own[own.size - 1].push(date)
      :drop_of_three(_) => listed.push(date)
      :top_up | :repair => own.push([])
    }

    if turn is :repair { jobs.push(job_on(date, :repair)) }
    for tire, kpa in kpas {
      tires[tire].grow_by([waits.0, waits.1, waits.2][at % 3], kpa)
    }
  }

  var leaks = List<Text>()
  for dates in own {
    if dates.size < 2 {
      listed.extend(dates)
      continue
    }

    (from, to) = (dates[0] - 1, dates[dates.size - 1])
    rate = metric.pressure.show_rate(1000.0 * F64(tires[0][from] - tires[0][to]) / F64(to - from))
    fall = "down to {tires[0][to]} kPa on {date_of(to)}"
    leaks.push("{date_of(from)}  began to leak, {rate}, {fall}")
  }

  tire = surveyed_daily(tires, jobs)[0]
  expect history_lines(tire, "leak") == leaks
  expect history_lines(tire, "sudden drop").map(it => Text(it[..10]))
    == listed.sorted().map(date_of)
  expect episodes.find_episodes(tire.findings).is_empty() == leaks.is_empty()
}

type Percent = Int where 6 <= it <= 25
type Hour = Int where 0 <= it < 24

test "a tire that's let down twice has an episode, through noise, frost and driving" (
  seed: u8,
  schedule: Schedule,
  build: Build,
  first: (Days, Hour, Percent),
  second: (Days, Hour, Percent),
) {
  var story = List<(F64, Int, Event)>(), now = 0.0
  for (days, hours, percent) in [first, second] {
    now += F64(days) + F64(hours) / 24.0
    story.push((now, 0, :let_out(F64(percent))))
  }

  tires = surveyed(Van { seed: Int(seed), schedule, build, days: 50, story }.histories())
  expect tires.map(it => episodes.find_episodes(it.findings).size) == [1, 0, 0, 0]
}

// The tire is heard daily, and loses this much on each of two days.
fn dropping_on(first: Int, second: Int, kpa: Int) -> List<Int> {
  List.filled_by(30, date => 240 - kpa * [first, second].count(it => it <= date))
}

test "drops on different days aren't shared" {
  tires = [dropping_on(7, 17, 30), dropping_on(8, 18, 30), dropping_on(9, 19, 30)]
  expect surveyed_daily(tires).all(has_episode)
}

test "a drop is shared with a companion whose own was just too small to count" {
  tires = [dropping_on(7, 17, 11), dropping_on(7, 17, 11), dropping_on(7, 17, 7)]
  expect not surveyed_daily(tires).any(has_episode)
}

test "a drop is shared with a companion whose own was put down to a job" {
  tires = surveyed_daily(List.filled(3, dropping_on(7, 17, 30)), [
    job_on(7, :top_up),
    job_on(17, :top_up),
  ])
  expect not tires.any(has_episode)
}

test "companions that leak fast don't excuse a tire's drops" {
  leaking = List.filled_by(30, date => 400 - 12 * date)
  expect has_episode(surveyed_daily([dropping_on(7, 17, 20), leaking, leaking])[0])
}

type Apart = Int where 1 <= it <= 24

type Settled = Int where 100 <= it <= 800
type Excess = Int where 70 <= it <= 1200
type Silence = Int where 1 <= it <= 240

test "a step down from a first sample to 100 kPa or more is a sudden drop, and counts toward no leak" (
  kpa: Settled,
  excess: Excess,
  silence: Silence,
  hours: Apart,
  job: Work?,
) {
  // The tire is level for three days, and then the log ends, or it drops once or twice more.
  later = each(0, 1, 2)
  kpas = [Int(kpa)].repeat(72.ceil_div(hours) + 1)
    + [kpa * 4 / 5, kpa * 3 / 5][..later].flat_map(it => [it].repeat(120 / hours))
  wild = reading_at(on_day(0.0) - silence * 1h, 1000 * (kpa + excess))
  history = at_room_temperature(hours * 1h, kpas) + [wild]

  // A job would explain a step of up to a quarter.
  jobs: List<Job> = if job is some(work) and 3 * excess > kpa { [job_on(-1, work)] } else { [] }
  tire = surveyed([history], jobs)[0]
  drops = history_lines(tire, "sudden drop")
  expect drops.first() == "{date_of(0)}  sudden drop, {kpa + excess} kPa to {kpa} kPa"
  expect (drops.size, has_episode(tire)) == [(1, false), (2, false), (1, true)][later]
}

test "a loss of half is a leak if it's from a later sample, goes further or ends under 100 kPa" {
  kpas = each<List<Int>>(
    [637, 637] + [240].repeat(9),
    [637, 240, 240, 240],
    [637, 240, 190, 140, 90, 40],
    [637] + [99].repeat(9),
  )

  tire = surveyed_daily([kpas])[0]
  expect has_episode(tire) and history_lines(tire, "sudden drop").is_empty()
}

type Wild = Int where 900 <= it <= 2000

test "no sound tire is accused for a wild first reading, through noise, frost and driving" (
  seed: u8,
  schedule: Schedule,
  build: Build,
  kpa: Wild,
) {
  var all = Van { seed: Int(seed), schedule, build, days: 30 }.histories()
  first = all[0][0]
  all[0].push(Reading { ..first, time: first.time - 1h, pressure: 1000 * kpa })
  expect not surveyed(all).any(has_episode)
}

type Share = Int where 2 <= it <= 16  // a step down, in percent of the pressure before the first
type Start = level | overfilled | first_sample

// The steps are an hour apart, and `none` may be an hour with no step. The tire then stays put for
// 20 days.
test "steps down that end within three hours of the first are judged as one step of their size" (
  shares: (Share, Share?, Share?, Share),
  start: Start,
  work: Work?,
) {
  var kpas = match start {
    :level => [300].repeat(250)
    :overfilled => [200].repeat(248) + [300, 300]  // One alone might be taken for a glitch.
    :first_sample => [300]
  }

  top = kpas.size
  pauses = each(true, false)
  for share in [shares.0, shares.1, shares.2, shares.3] {
    if share is none and not pauses { continue }
    kpas.push(kpas[kpas.size - 1] - 3 * (share else 0))
  }

  (end, left) = (kpas.size - 1, kpas[kpas.size - 1])
  kpas.grow_by(480, left)
  jobs = [work].filter_map(it => it).map(it => job_on(top / 24, it))

  // The other tire isn't heard on the way down.
  stepped = at_room_temperature(1h, kpas)
  at_once = stepped[..top] + stepped[end..]
  (tire, other) = (surveyed([stepped], jobs)[0], surveyed([at_once], jobs)[0])
  if tire.noise_margin == other.noise_margin {
    expect history_lines(tire, "") == history_lines(other, "")
  }

  if start is :level and work is none and left <= 275 {
    expect has_episode(tire) == (left < 150)
    expect history_lines(tire, "sudden drop").map(it => Text(it[12..]))
      == ["sudden drop, 300 kPa to {left} kPa"].filter(_ => left >= 150)
  }
}

test "steps that go on for longer are a leak" (share: Share) {
  falling = List.filled_by(each(5, 6, 9), at => 300 - (10 + share) * (at + 1))
  expect has_episode(
    surveyed([
      at_room_temperature(
        1h,
        [300].repeat(250) + falling + [falling[falling.size - 1]].repeat(480),
      ),
    ])[0]
  )
}
