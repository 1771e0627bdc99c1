import ./garage { at_room_temperature }

fn steady(apart: Duration, kpas: [Int]) -> Bool { is_steady(at_room_temperature(apart, kpas)) }

test "steadiness takes 14 days" {
  expect steady(day, [240].repeat(15))
  expect not steady(day, [240].repeat(14))
  expect not steady(day, [240].repeat(each(0, 1)))
}

test "and readings on five of them" {
  expect steady(7 * day, [240].repeat(5))
  expect not steady(7 * day, [240].repeat(4))
}

test "seepage is steady, but a leak that's too slow to have shown yet isn't" {
  expect steady(day, List.filled_by(20, at => 240 - at / 5))
  expect not steady(day, List.filled_by(20, at => 240 - at * 2 / 3))
}

test "a flat tire isn't steady, nor is one that dips, nor one too scattered to tell" {
  expect not steady(day, [0].repeat(30))
  expect not steady(day, [240].repeat(15) + [210, 210] + [240].repeat(15))
  expect not steady(day, [235, 245].repeat(8))
}
