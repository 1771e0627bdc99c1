// Which readings are steady.
import server/scenarios
import ./helpers/commands { run_on, with_tool }
import ./helpers/garage { SeepageRate, Spacing, at_room_temperature, on_day, reading_at }
import ./helpers/logs { falling, header, rows_of, silence, sound }
import ./helpers/surveying { job_on, outcome, surveyed }

fn steady(apart: Duration, kpas: [Int]) -> Bool { is_steady(at_room_temperature(apart, kpas)) }

test "steadiness takes 14 days" {
  expect steady(day, [240].repeat(15))
  expect not steady(day, [240].repeat(14))
  expect not steady(day, [240].repeat(each(0, 1)))
}

test "steadiness takes readings on five days" {
  expect steady(7 * day, [240].repeat(5))
  expect not steady(7 * day, [240].repeat(4))
}

test "seepage is steady, but a leak that's too slow to have shown yet isn't" {
  expect steady(day, List.filled_by(20, at => 240 - at / 5))
  expect not steady(day, List.filled_by(20, at => 240 - at * 2 / 3))
}

test "a flat tire isn't steady, nor is one that dips, nor one too scattered to tell" {
  expect not steady(day, [0].repeat(30))
  expect not steady(day, [240].repeat(15) + [210, 210] + [240].repeat(15))
  expect not steady(day, [235, 245].repeat(8))
}

test "five busy days don't outvote a last reading that's plainly lower" {
  (kpa, expected) = each((228, false), (233, false), (234, true))
  var readings = at_room_temperature(1h, [240].repeat(120) + [kpa])
  readings[120].time = readings[0].time + 14 * day
  expect is_steady(readings) == expected

  // A warm reading can be too high, so it can't vouch for a cold one.
  readings.push(Reading { ..readings[120], pressure: 240_000, warmth: 20_000 })
  expect is_steady(readings) == expected
}

test "the limit is 1% a week, however long the tire is watched" {
  (pascals_a_day, expected) = each((440, true), (490, false))  // 1% a week is 487.
  var readings = at_room_temperature(1h, [240].repeat(24 * each(15, 30, 90)))
  for at, edit reading in readings { reading.pressure -= pascals_a_day * at / 24 }
  expect is_steady(readings) == expected
}

test "a slow leak isn't steady because its last reading is high" {
  var readings = at_room_temperature(day, List.filled_by(20, at => 240 - at * 3 / 4))
  readings[19].pressure = 236_000
  expect not is_steady(readings)
}

test "air that's added in a long silence doesn't make a repair hold" with scenarios {
  // After its repair, the tire is heard for three days, and for three more when it's next used.
  log = header
    + rows_of("van,FL,A", falling(4.0, 6) + falling(4.0, 3) + silence(19) + falling(4.0, 3))
    + rows_of("van,FR,B", sound(9) + silence(19) + sound(3))
  with_tool(() => {
    printed = run_on(log, "2026-09-07,repair,A").stdout
    expect printed.contains("OPEN, refilled 2026-09-07 but not shown steady")
    expect printed.contains("can't tell yet")
  })
}

type QuickRate = Int where 60 <= it <= 250
type Silence = Int where 5 <= it <= 40

// Tire A leaks for a week and is mended, well or badly. From then on it's heard in spells, and is
// filled before each. The sensor is exact.
fn outcome_of_spells(spells: [(Int, Int)], spacing: Spacing, rate: Int) -> Text {
  var history = List<Reading>(), start = 0
  for (days, silence, pace) in [(7, 0, 250)][..] + spells.map(it => (it.0, it.1, rate)) {
    for hour in 0..24 * days by spacing.hours {
      time = on_day(F64(start) + 0.3) + hour * 1h
      history.push(reading_at(time, 240_000 - 34 * pace * hour / 24))
    }

    start += days + silence
  }

  outcome(surveyed([history], [job_on(7, :repair)])[0])
}

test "a tire that's heard in spells is cleared only if it keeps its air during them" (
  silence: Silence,
  rate: QuickRate,
  seepage: SeepageRate,
) {
  (days, count, spacing) = (each(3, 4, 7), each(2, 3), each(Spacing.all))
  spells = List.filled(count, (days, Int(silence)))
  expect outcome_of_spells(spells, spacing, rate) is "open, failed" | "open, can't tell"
  if count * (days + silence) - silence > 15 {
    expect outcome_of_spells(spells, spacing, seepage) == "closed, held"
  }
}
