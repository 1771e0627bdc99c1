import ./helpers/garage { at_room_temperature }

fn steady(apart: Duration, kpas: [Int]) -> Bool { is_steady(at_room_temperature(apart, kpas)) }

test "steadiness takes 14 days" {
  expect steady(day, [240].repeat(15))
  expect not steady(day, [240].repeat(14))
  expect not steady(day, [240].repeat(each(0, 1)))
}

test "and readings on five of them" {
  expect steady(7 * day, [240].repeat(5))
  expect not steady(7 * day, [240].repeat(4))
}

test "seepage is steady, but a leak that's too slow to have shown yet isn't" {
  expect steady(day, List.filled_by(20, at => 240 - at / 5))
  expect not steady(day, List.filled_by(20, at => 240 - at * 2 / 3))
}

test "a flat tire isn't steady, nor is one that dips, nor one too scattered to tell" {
  expect not steady(day, [0].repeat(30))
  expect not steady(day, [240].repeat(15) + [210, 210] + [240].repeat(15))
  expect not steady(day, [235, 245].repeat(8))
}

test "five busy days don't outvote a last reading that's plainly lower" {
  (kpa, expected) = each((228, false), (233, false), (234, true))
  var readings = at_room_temperature(1h, [240].repeat(120) + [kpa])
  readings[120].time = readings[0].time + 14 * day
  expect is_steady(readings) == expected

  // A warm reading can be too high, so it can't vouch for a cold one.
  readings.push(Reading { ..readings[120], pressure: 240_000, warmth: 20_000 })
  expect is_steady(readings) == expected
}

test "the limit is 1% a week, however long the tire is watched" {
  (pascals_a_day, expected) = each((440, true), (490, false))  // 1% a week is 487.
  var readings = at_room_temperature(1h, [240].repeat(24 * each(15, 30, 90)))
  for at, edit reading in readings { reading.pressure -= pascals_a_day * at / 24 }
  expect is_steady(readings) == expected
}

test "a slow leak isn't steady because its last reading is high" {
  var readings = at_room_temperature(day, List.filled_by(20, at => 240 - at * 3 / 4))
  readings[19].pressure = 236_000
  expect not is_steady(readings)
}
