import math { tau }
import random
import ./helpers/garage {
  Build, Event, Schedule, Van, at_room_temperature, daily_losses, on_day, reading_at,
}
import ./helpers/surveying { courses, exactly_at, job_at, surveyed }
import ./reading { Reading, day }

fn leaking(van: Van) -> List<Text> {
  surveyed(van.histories()).filter(tire => not courses(tire).is_empty()).map(tire => tire.sensor)
}

// All four tires lose 4% of their air in the ten days from day 20, as on a long way down a
// mountain.
fn shared_sag() -> List<(F64, Int, Event)> {
  [0, 1, 2, 3].flat_map(tire => [(20.0, tire, Event.leak(0.4)), (30.0, tire, Event.leak(0.0))])
}

test "a small fall that all the tires share is no leak" {
  van = Van { seed: each(0..5), schedule: each(Schedule.all), days: 40, story: shared_sag() }
  expect leaking(van) == []
}

test "the same fall is a leak in a tire that has it alone, or with one other, or with no companion" {
  van = Van { seed: each(0..5), schedule: :hourly, days: 40 }
  expect leaking(Van { ..van, story: shared_sag()[..2] }) == ["A"]
  expect leaking(Van { ..van, story: shared_sag()[..4] }) == ["A", "B"]
  expect leaking(Van { ..van, tires: 1, story: shared_sag()[..2] }) == ["A"]
}

test "a shared fall is excused up to 25 kPa, and only among three tires or more" {
  // The fall takes ten days, so about 2 kPa of it is put down to seepage.
  (tires, kpa, expected) = each((3, 25, 0), (3, 28, 3), (2, 25, 2))
  history = daily_losses(30, date => 100 * kpa * (date - 10).clamp(0, 10))
  expect surveyed(List.filled(tires, history)).count(tire => not courses(tire).is_empty())
    == expected
}

test "the companions show that a leak began after the fall that they shared" {
  van = Van {
    seed: each(0..5),
    schedule: each(Schedule.all),
    story: shared_sag() + [(33.0, 0, :leak(0.6))],
  }

  expect leaking(van) == ["A"]
  [course] = courses(surveyed(van.histories())[0]) else panic("expected one leak")
  expect (course.began - on_day(33.0)).abs() < 60h
}

test "leaking tires don't excuse each other" {
  count = each(1..=4)
  story = List.filled_by(count, tire => (20.0, tire, Event.leak(0.8)))
  van = Van { schedule: each(Schedule.all), build: each(Build.all), story }
  expect leaking(van).join("") == "ABCD"[..count]
}

// In hundredths of a percent of the air a day, so that 1% a week is a little over 14.
type PlainRate = Int where 30 <= it <= 2000

// The claims leave out smaller losses than 25 kPa, and where the cuts fall.
test "a leak of over 2% a week is found by the time that it takes 8% of the air" (
  seed: u8,
  schedule: Schedule,
  build: Build,
  rate: PlainRate,
  has_companions: Bool,
) {
  story = [(10.5, 0, Event.leak(F64(rate) / 100.0))]
  days = 12 + 800 / rate
  tires = if has_companions { 4 } else { 1 }
  expect leaking(Van { seed: Int(seed), schedule, build, days, tires, story }) == ["A"]
}

test "a lagging sensor's warm readings don't make a leak out of noise that looks like teeth" {
  (seed, schedule) = each((185, Schedule.twice_a_day), (798, :twice_a_day), (1280, :while_driving))
  expect leaking(Van { seed, schedule, build: :truck, days: 13 }) == []
}

test "a companion's top-up isn't held against a tire" {
  van = Van {
    seed: each(0..5),
    days: 120,
    story: [(100.4, 1, :fill), (100.4, 2, :fill), (100.4, 3, :fill)],
  }

  expect leaking(van) == []
}

test "companions that keep being topped up don't excuse a tire that's going flat" {
  // A loses 146 kPa in 30 weeks. The others lose almost as fast, but are filled every fortnight.
  filled = daily_losses(210, date => 600 * (date % 14))
  all = [daily_losses(210, date => 700 * date), filled, filled, filled]
  noons = List.filled_by(15, round => exactly_at(on_day(F64(14 * round) + 13.5)))
  jobs = ["B", "C", "D"].flat_map(sensor => noons.map(noon => job_at(noon, :top_up, sensor)))
  expect surveyed(all, jobs).map(tire => courses(tire).size) == [1, 0, 0, 0]
}

test "a leak goes with its sensor, and a rotation changes nothing about it" {
  story: List<(F64, Int, Event)> = [(20.0, 0, :leak(0.5))]
  van = Van { seed: each(0..3), schedule: each(Schedule.all), story }
  rotated = Van { ..van, story: story + [(25.5, 0, :swap_wheels(3)), (25.5, 1, :swap_wheels(2))] }
  expect leaking(rotated) == ["A"]

  moved = surveyed(rotated.histories())[0]
  stayed = courses(surveyed(van.histories())[0])
  expect moved.stays.map(stay => stay.place.wheel) == ["FL", "RR"]
  expect courses(moved).map(it => (it.began, it.rate.round()))
    == stayed.map(it => (it.began, it.rate.round()))
}

// The hours since the last reading, and the temperature.
type Weather = List<(u8, reading.Temperature)>

test "tires that keep their air never leak, whatever their temperatures" (
  kpa: u8,
  weathers: (Weather, Weather, Weather),
) {
  var all = List.filled(3, List<Reading>())
  for tire, weather in [weathers.0, weathers.1, weathers.2] {
    var time = on_day(0.0)
    for (hours, temperature) in weather {
      time += Int(hours) * 1h
      pressure = (Int(kpa) * 4000 + 150_000) * temperature / 293_150 - 101_325
      all[tire].push(Reading { ..reading_at(time, pressure), temperature })
    }
  }

  for tire in surveyed(all) {
    expect tire.findings.size == 1 and tire.findings[0].leak is none
  }
}

type FlatKpa = Int where 0 <= it <= 20

test "a tire that stays flat has one leak and no cuts, whatever its temperatures" (
  kpa: FlatKpa,
  weather: Weather,
) {
  var history = at_room_temperature(day, [240]), heard = history[0]
  for (hours, temperature) in [(u8(23), reading.Temperature(293_150))][..] + weather {
    time = heard.time + (1 + Int(hours) % 48) * 1h
    heard = Reading { ..heard, time, pressure: kpa * 1000, temperature }
    history.push(heard)
  }

  expect surveyed([history])[0].findings.map(it => it.leak is not none) == [true]
}

type Minutes = Int where 1 <= it <= 90

test "a tire that's flat when it's last heard has a leak, however soon its sensor fell silent" (
  seed: u8,
  schedule: Schedule,
  build: Build,
  waits: (Minutes, List<Minutes>),
) {
  van = Van { seed: Int(seed), schedule, build, days: 5 }
  var all = van.histories(), heard = all[0].last() else panic("it was heard")
  for minutes in [waits.0][..] + waits.1 {
    heard = Reading { ..heard, time: heard.time + minutes * 1m, pressure: 0 }
    all[0].push(heard)
  }

  expect not courses(surveyed(all)[0]).is_empty()
}

// A parked van's sound tires, in weather that wanders by a few degrees. The sensors round to this
// many pascals.
fn parked_van(seed: Int, hours: [Int], days: Int, resolution: Int) -> List<List<Reading>> {
  place = Frozen.of(reading.Place { vehicle: "van", wheel: "FL" })
  var rng = random.new(seed), all = List.filled(4, List<Reading>()), front = 0.0
  airs = List.filled_by(4, _ => 336_000.0 + 10_000.0 * rng.float())
  for date in 0..days {
    front = 0.7 * front + 2.0 * rng.normal()
    for hour in hours {
      celsius = 15.0 + front - 4.0 * (tau * (F64(hour) / 24.0 - 0.2)).cos()
      for tire, air in airs {
        pascals = (air - 100.0 * F64(date)) * (celsius + 273.15) / 293.15 - 101_325.0
        units = ((pascals + 700.0 * rng.normal()) / F64(resolution)).round()
        all[tire].push(Reading {
          time: on_day(F64(date)) + hour * 1h,
          place,
          pressure: resolution * (units.to_int() else panic("a small pressure")),
          temperature: 273_150 + 1000 * (celsius.round().to_int() else panic("a mild day")),
        })
      }
    }
  }

  all
}

test "a sensor's rounding makes no leak or sudden drop, however coarse it is" {
  hours = each([7][..], [7, 16], List.filled_by(24, hour => hour))
  van = parked_van(each(0..8), hours, each(5, 10, 30), each(2500, 5000, 6895, 10_000))
  for tire in surveyed(van) {
    expect courses(tire).is_empty()
    expect tire.findings.all(it => it.stretch.opened_by?.cause is not some(:drop))
  }
}

test "an exact sensor's loss of 20 kPa is a leak, whatever share of the log it takes" {
  (before, days, after) = (each(0..12), each(4..12), each(0..12))
  history = daily_losses(before + days + 1 + after, date => {
    if before <= date <= before + days { 20_000 * (date - before) / days } else { 0 }
  })

  expect courses(surveyed([history])[0]).size == 1
}

type Hour = Int where 1 <= it < 200
type OutsideKpa = Int where 12 <= it <= 25

// Three tires are heard every hour. The first `fallen` of them read lower for a while, perhaps to
// the end.
fn with_a_dip(fallen: Int, kpa: Int, from: Int, hours: Int) -> List<Tire> {
  dipping = List.filled_by(200, hour => if from <= hour < from + hours { 240 - kpa } else { 240 })
  tires = List.filled(fallen, dipping) + List.filled(3 - fallen, [240].repeat(200))
  surveyed(tires.map(kpas => at_room_temperature(1h, kpas)))
}

test "a fall that all the tires share is no leak, whenever it comes and however long it lasts" (
  kpa: OutsideKpa,
  from: Hour,
  hours: Hour,
) {
  expect with_a_dip(3, kpa, from, hours).all(tire => courses(tire).is_empty())

  // It's still reported if one tire is spared. A single low hour would be a glitch.
  for tire in with_a_dip(2, kpa, from, hours + 1)[..2] {
    expect tire.findings.any(
      it => it.leak is not none or it.stretch.opened_by?.cause is some(:drop)
    )
  }
}

data Tied { kpa: u8, half_degrees: u8, is_spare: Bool }

test "of the readings at a sensor's last time, the one with the least air is its last" (
  earlier: List<u8>,
  tied: (Tied, List<Tied>),
) {
  history = at_room_temperature(1m, earlier.first_items(50).map(kpa => Int(kpa)))
  time = on_day(0.0) + each(59m, 2h)
  last = ([tied.0][..] + tied.1).map(it => Reading {
    time,
    place: Frozen.of(reading.Place {
      vehicle: "van",
      wheel: if it.is_spare { "SPARE" } else { "FL" },
    }),
    pressure: 1000 * Int(it.kpa),
    temperature: 253_150 + 500 * Int(it.half_degrees),
  })

  least = last.map(it => it.air()).min() else panic("there's a last reading")
  tire = surveyed([history + last])[0]
  sample = tire.last_sample()
  expect sample.time < time or sample.air() == least
  expect last.any(it => it.air() == least and it.place == tire.last_stay().place)
}
