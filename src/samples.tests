// Which readings are samples, and how far a sensor's noise and rounding are allowed for.
import math { tau }
import random
import server/scenarios
import ./helpers/commands { any_wheel, job_rows, run_on, with_tool }
import ./helpers/garage { Build, Schedule, Van, at_room_temperature, on_day }
import ./helpers/logs { falling, header, rows_of, sound, van_log }
import ./helpers/surveying { courses, surveyed }

fn sampled(apart: Duration, kpas: [Int]) -> List<Int> {
  take_samples(at_room_temperature(apart, kpas)).readings.map(reading => reading.pressure / 1000)
}

test "an hour is stood for by its middle reading" {
  expect sampled(20m, [240, 0, 241, 238, 900, 239]) == [240, 239]
  expect sampled(1h, []) == []
}

test "a cold reading is preferred to many warm ones" {
  var hour = at_room_temperature(10m, [240, 260, 270, 275])
  for edit reading in hour[1..] { reading.temperature += 20_000 }
  expect take_samples(hour).readings == [hour[0]]
}

test "a glitch is dropped, but not a step or a steep fall" {
  expect sampled(12h, [240, 241, each(0, 200, 637), 240, 239]) == [240, 241, 240, 239]
  expect sampled(12h, [200, 200, 240, 240]) == [200, 200, 240, 240]
  expect sampled(12h, [240, 220, 200, 240, 220]) == [240, 220, 200, 240, 220]
}

test "a tire that's low every morning isn't taken for a glitch" {
  mornings = each([210, 240, 239], [240, 0, 240]).repeat(6)
  expect sampled(8h, mornings) == mornings
}

test "a noisy sensor gets a wider margin, up to a limit" {
  expect take_samples(at_room_temperature(1h, [240].repeat(20))).noise_margin == 0

  // Readings two apart usually differ by -1 kPa, give or take 1, and the margin is 7 times that.
  noisy = at_room_temperature(1h, [240, 242, 238, 241, 237, 239, 243].repeat(5))
  expect take_samples(noisy).noise_margin == 7000
  wild = at_room_temperature(1h, [240, 260, 220, 250, 210, 230, 270].repeat(5))
  expect take_samples(wild).noise_margin == 341_325 * 6 / 100
}

test "frost and driving cost a sound tire none of its hours" {
  van = Van { seed: each(0..5), schedule: each(Schedule.all), build: each(Build.all) }
  history = van.histories()[0]
  hours = Set.of(history.map(reading => reading.time.round_down(1h)))
  expect take_samples(history).readings.size == hours.size
}

test "warmth is measured from the coolest reading within about a day" {
  var readings = at_room_temperature(24h, [240, 240, 240])
  readings[0].temperature -= 2000
  expect take_samples(readings).readings.map(it => Int(it.warmth)) == [0, 2000, 0]
}

test "a leaking tire's top-up before a weekend isn't taken for a glitch, but a wild reading still is" {
  var readings = at_room_temperature(12h, [220, 210, 200, 240, 200, 190, 180])
  for edit reading in readings[4..] { reading.time += 36h }
  expect take_samples(readings).readings.size == 7
  readings[3].pressure = 1_275_000
  expect take_samples(readings).readings.size == 6
}

test "a coarse sensor isn't trusted to within twice its resolution" {
  coarse = [240, 233, 226, 233, 240, 247, 254, 247].flat_map(kpa => [kpa].repeat(6))
  expect take_samples(at_room_temperature(1h, coarse)).noise_margin == 14_000
}

type Dip = Int where -20 <= it <= 200
type Apart = Int where 3 <= it <= 5
type Times = Int where 3 <= it <= 30

test "a dip that keeps coming back is kept however deep it is, and a lone one isn't" (
  kpa: Dip,
  apart: Apart,
  times: Times,
) {
  once = [240, kpa] + [240].repeat(apart - 2)
  habit = once.repeat(times)
  expect sampled(8h, habit) == habit
  expect sampled(8h, once + [240].repeat(times)).all(it => it == 240)
}

// Tire A is repaired on September 10, and then reads this much at 07:00 on some days.
fn flat_mornings(kpa: F64, is_flat: fn(Int) -> Bool) -> Text {
  days = List.filled_by(40, date => {
    if date < 10 {
      [240.0 - 3.0 * F64(date); 2]
    } else {
      [if is_flat(date) { kpa } else { 240.0 }, 240.0]
    }
  })

  van_log(days.flat_map(it => it[..]), companions: 3, hours: [7, 17])
}

test "a tire that's flat every morning is leaking" with scenarios {
  log = flat_mornings(each(1.0, 0.0, -5.0), date => date > 10)
  expected = """
    4 tires on 1 vehicle, 2026-09-01 to 2026-10-10

    Work list
    VEHICLE  WHEEL  SENSOR  HEARD       PRESSURE  PLACARD  LOW BY      WHY
    van      FL     A       2026-10-10  240 kPa   240 kPa  2026-10-10  leaking

    """
  with_tool(() => {
    expect run_on(log, job_rows("repair", [9]), placards: any_wheel).stdout == expected
    expect run_on(log, job_rows("repair", [9])).stdout.contains("DID NOT HOLD")
  })
}

test "a lone zero is a glitch" with scenarios {
  expected = """
    4 tires on 1 vehicle, 2026-09-01 to 2026-10-10

    Leak episodes
    VEHICLE  WHEEL  SENSOR  BEGAN          RATE         LOWEST   REFILLS  STATE
    van      FL     A       by 2026-09-01  3.0 kPa/day  213 kPa  1        closed, steady from 2026-09-11

    Repairs
    VEHICLE  WHEEL  SENSOR  DATE        RESULT
    van      FL     A       2026-09-10  held, steady for 29 days

    """
  log = flat_mornings(0.0, date => date is 15 | 31)
  with_tool(() => {
    expect run_on(log, job_rows("repair", [9])).stdout == expected
  })
}

test "a blowout in a log's last hour is a leak" with scenarios {
  var log = van_log(sound(10))
  for minute in 5..60 by 5 {
    log.add("2026-09-10 07:{minute.zero_pad(2)},van,FL,A,{if minute < 35 { 250 } else { 0 }},30\n")
  }

  with_tool(() => {
    expect run_on(log).stdout.ends_with("OPEN, fell until 2026-09-10\n")
  })
}

type Minutes = Int where 1 <= it <= 90

test "a tire that's flat when it's last heard has a leak, however soon its sensor fell silent" (
  seed: u8,
  schedule: Schedule,
  build: Build,
  waits: (Minutes, List<Minutes>),
) {
  van = Van { seed: Int(seed), schedule, build, days: 5 }
  var all = van.histories(), heard = all[0].last() else panic("it was heard")
  for minutes in [waits.0][..] + waits.1 {
    heard = Reading { ..heard, time: heard.time + minutes * 1m, pressure: 0 }
    all[0].push(heard)
  }

  expect not courses(surveyed(all)[0]).is_empty()
}

test "a short log's leak isn't taken for its sensor's noise" with scenarios {
  with_tool(() => {
    expect run_on(van_log(falling(3.4, 7) + sound(6))).stdout
      .ends_with("3.4 kPa/day  220 kPa  1        OPEN, refilled 2026-09-08 but not shown steady\n")
  })
}

test "a sensor that rounds to 0.1 bar doesn't make leaks out of mild weather" with scenarios {
  // The tire keeps 235 kPa at 20 °C, so it reads 2.3 bar below that, 2.4 above, and either at it.
  celsius = [22, 21, 19, 18, 19, 21, 20, 20]
  bars = [2.4, 2.4, 2.3, 2.3, 2.3, 2.4, 2.4, 2.3]
  log = header.replace("kpa", "bar") + rows_of("van,FL,A", bars, [0], celsius: celsius)
  with_tool(() => {
    expect run_on(log).stdout.ends_with("No leaks were found.\n")
  })
}

// A parked van's sound tires, in weather that wanders by a few degrees. The sensors round to this
// many pascals.
fn parked_van(seed: Int, hours: [Int], days: Int, resolution: Int) -> List<List<Reading>> {
  place = Frozen.of(reading.Place { vehicle: "van", wheel: "FL" })
  var rng = random.new(seed), all = List.filled(4, List<Reading>()), front = 0.0
  airs = List.filled_by(4, _ => 336_000.0 + 10_000.0 * rng.float())
  for date in 0..days {
    front = 0.7 * front + 2.0 * rng.normal()
    for hour in hours {
      celsius = 15.0 + front - 4.0 * (tau * (F64(hour) / 24.0 - 0.2)).cos()
      for tire, air in airs {
        pascals = (air - 100.0 * F64(date)) * (celsius + 273.15) / 293.15 - 101_325.0
        units = ((pascals + 700.0 * rng.normal()) / F64(resolution)).round()
        all[tire].push(Reading {
          time: on_day(F64(date)) + hour * 1h,
          place,
          pressure: resolution * (units.to_int() else panic("a small pressure")),
          temperature: 273_150 + 1000 * (celsius.round().to_int() else panic("a mild day")),
        })
      }
    }
  }

  all
}

test "a sensor's rounding makes no leak or sudden drop, however coarse it is" {
  hours = each([7][..], [7, 16], List.filled_by(24, hour => hour))
  van = parked_van(each(0..8), hours, each(5, 10, 30), each(2500, 5000, 6895, 10_000))
  for tire in surveyed(van) {
    expect courses(tire).is_empty()
    expect tire.findings.all(it => it.stretch.opened_by?.cause is not some(:drop))
  }
}
