// What a vehicle's other tires excuse, and what they don't.
import server/scenarios
import ./helpers/commands { run_on, with_tool }
import ./helpers/garage { Build, Event, Schedule, Van, at_room_temperature, daily_losses, on_day }
import ./helpers/logs { header, rows_of, sound }
import ./helpers/surveying { courses, exactly_at, job_at, leaking, surveyed }
import ./tires { Tire }

// All four tires lose 4% of their air in the ten days from day 20, as on a long way down a
// mountain.
fn shared_sag() -> List<(F64, Int, Event)> {
  [0, 1, 2, 3].flat_map(tire => [(20.0, tire, Event.leak(0.4)), (30.0, tire, Event.leak(0.0))])
}

test "a small fall that all the tires share is no leak" {
  van = Van { seed: each(0..5), schedule: each(Schedule.all), days: 40, story: shared_sag() }
  expect leaking(van) == []
}

test "a small fall is a leak in a tire that has it alone, with one other, or with no companion" {
  van = Van { seed: each(0..5), schedule: :hourly, days: 40 }
  expect leaking(Van { ..van, story: shared_sag()[..2] }) == ["A"]
  expect leaking(Van { ..van, story: shared_sag()[..4] }) == ["A", "B"]
  expect leaking(Van { ..van, tires: 1, story: shared_sag()[..2] }) == ["A"]
}

test "a shared fall is excused up to 25 kPa, and only among three tires or more" {
  // The fall takes ten days, so about 2 kPa of it is put down to seepage.
  (tires, kpa, expected) = each((3, 25, 0), (3, 28, 3), (2, 25, 2))
  history = daily_losses(30, date => 100 * kpa * (date - 10).clamp(0, 10))
  expect surveyed(List.filled(tires, history)).count(tire => not courses(tire).is_empty())
    == expected
}

test "the companions show that a leak began after the fall that they shared" {
  van = Van {
    seed: each(0..5),
    schedule: each(Schedule.all),
    story: shared_sag() + [(33.0, 0, :leak(0.6))],
  }

  expect leaking(van) == ["A"]
  [course] = courses(surveyed(van.histories())[0]) else panic("expected one leak")
  expect (course.began - on_day(33.0)).abs() < 60h
}

test "leaking tires don't excuse each other" {
  count = each(1..=4)
  story = List.filled_by(count, tire => (20.0, tire, Event.leak(0.8)))
  van = Van { schedule: each(Schedule.all), build: each(Build.all), story }
  expect leaking(van).join("") == "ABCD"[..count]
}

test "a companion's top-up isn't held against a tire" {
  van = Van {
    seed: each(0..5),
    days: 120,
    story: [(100.4, 1, :fill), (100.4, 2, :fill), (100.4, 3, :fill)],
  }

  expect leaking(van) == []
}

test "companions that keep being topped up don't excuse a tire that's going flat" {
  // A loses 146 kPa in 30 weeks. The others lose almost as fast, but are filled every fortnight.
  filled = daily_losses(210, date => 600 * (date % 14))
  all = [daily_losses(210, date => 700 * date), filled, filled, filled]
  noons = List.filled_by(15, round => exactly_at(on_day(F64(14 * round) + 13.5)))
  jobs = ["B", "C", "D"].flat_map(sensor => noons.map(noon => job_at(noon, :top_up, sensor)))
  expect surveyed(all, jobs).map(tire => courses(tire).size) == [1, 0, 0, 0]
}

type Hours = Int where 1 <= it < 200
type OutsideKpa = Int where 12 <= it <= 25

// Three tires are heard every hour. The first `fallen` of them read lower for a while, perhaps to
// the end.
fn with_a_dip(fallen: Int, kpa: Int, from: Int, hours: Int) -> List<Tire> {
  dipping = List.filled_by(200, hour => if from <= hour < from + hours { 240 - kpa } else { 240 })
  tires = List.filled(fallen, dipping) + List.filled(3 - fallen, [240].repeat(200))
  surveyed(tires.map(kpas => at_room_temperature(1h, kpas)))
}

test "a fall that all the tires share is no leak, whenever it comes and however long it lasts" (
  kpa: OutsideKpa,
  from: Hours,
  hours: Hours,
) {
  expect with_a_dip(3, kpa, from, hours).all(tire => courses(tire).is_empty())

  // It's still reported if one tire is spared. A single low hour would be a glitch.
  for tire in with_a_dip(2, kpa, from, hours + 1)[..2] {
    expect tire.findings.any(
      it => it.leak is not none or it.stretch.opened_by?.cause is some(:drop)
    )
  }
}

test "a van that comes down a mountain on its log's last day has no leaks" with scenarios {
  hours = List.filled_by(24, hour => hour)
  kpas = [255.0].repeat(20 * 24 + 14) + sound(10)
  log = header
    + ["FL,A", "FR,B", "RL,C", "RR,D"].map(it => rows_of("van,{it}", kpas, hours)).join("")
  with_tool(() => {
    expect run_on(log).stdout.ends_with("No leaks were found.\n")
  })
}
