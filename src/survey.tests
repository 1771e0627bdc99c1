// Which tires are found to leak, from their readings through every pass.
import server/scenarios
import ./helpers/commands { run_on, with_tool }
import ./helpers/garage {
  Build, Event, Schedule, Van, Weather, daily_losses, date_of, on_day, reading_at,
}
import ./helpers/logs { header, rows_of }
import ./helpers/surveying { courses, leaking, surveyed }
import ./reading { Reading }

// In hundredths of a percent of the air a day, so that 1% a week is a little over 14.
type PlainRate = Int where 30 <= it <= 2000

// The claims leave out smaller losses than 25 kPa, and where the cuts fall.
test "a leak of over 2% a week is found by the time that it takes 8% of the air" (
  seed: u8,
  schedule: Schedule,
  build: Build,
  rate: PlainRate,
  has_companions: Bool,
) {
  story = [(10.5, 0, Event.leak(F64(rate) / 100.0))]
  days = 12 + 800 / rate
  tires = if has_companions { 4 } else { 1 }
  expect leaking(Van { seed: Int(seed), schedule, build, days, tires, story }) == ["A"]
}

test "a lagging sensor's warm readings don't make a leak out of noise that looks like teeth" {
  (seed, schedule) = each((185, Schedule.twice_a_day), (798, :twice_a_day), (1280, :while_driving))
  expect leaking(Van { seed, schedule, build: :truck, days: 13 }) == []
}

test "tires that keep their air never leak, whatever their temperatures" (
  kpa: u8,
  weathers: (Weather, Weather, Weather),
) {
  var all = List.filled(3, List<Reading>())
  for tire, weather in [weathers.0, weathers.1, weathers.2] {
    var time = on_day(0.0)
    for (hours, temperature) in weather {
      time += Int(hours) * 1h
      pressure = (Int(kpa) * 4000 + 150_000) * temperature / 293_150 - 101_325
      all[tire].push(Reading { ..reading_at(time, pressure), temperature })
    }
  }

  for tire in surveyed(all) {
    expect tire.findings.size == 1 and tire.findings[0].leak is none
  }
}

test "an exact sensor's loss of 20 kPa is a leak, whatever share of the log it takes" {
  (before, days, after) = (each(0..12), each(4..12), each(0..12))
  history = daily_losses(before + days + 1 + after, date => {
    if before <= date <= before + days { 20_000 * (date - before) / days } else { 0 }
  })

  expect courses(surveyed([history])[0]).size == 1
}

test "weather that cools all week and then warms is no leak" with scenarios {
  celsius = [20, 18, 16, 14, 12, 10, 8]
  kpas = celsius.map(it => (3413.25 * (F64(it) + 273.15) / 293.15 - 1013.25).round() / 10.0)
  log = header
    + rows_of("van,FL,A", kpas.repeat(9), celsius: celsius)
    + rows_of("van,FR,B", kpas.repeat(9), celsius: celsius)
  with_tool(() => {
    expect run_on(log).stdout
      == "2 tires on 1 vehicle, 2026-09-01 to 2026-11-02\n\nNo leaks were found.\n"
  })
}

test "three weeks of cooling, with a warm drive each evening, are no leak" with scenarios {
  // The times are five hours behind UTC, so each drive falls on the next date.
  var log = header.replace("kpa", "bar")
  for date in 0..21 {
    morning = 20 - 3 * date / 2
    for (hour, celsius) in [("07", morning), ("20", morning + 30)] {
      bar = (3.41325 * (F64(celsius) + 273.15) / 293.15 - 1.01325).to_fixed(2)
      for tire in ["FL,A", "FR,B"] {
        log.add("{date_of(date)}T{hour}:00:00-05:00,van,{tire},{bar},{celsius}\n")
      }
    }
  }

  with_tool(() => {
    expect run_on(log).stdout
      == "2 tires on 1 vehicle, 2026-09-01 to 2026-09-22\n\nNo leaks were found.\n"
  })
}
