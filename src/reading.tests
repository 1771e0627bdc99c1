fn at(hours: Int, kpa: Int, celsius: Int) -> Reading {
  Reading {
    time: Moment.epoch() + hours * 1h,
    place: Frozen.of(Place { vehicle: "van", wheel: "FL" }),
    pressure: kpa * 1000,
    temperature: freezing + celsius * 1000,
  }
}

test "pressure is adjusted to 20 °C" {
  expect at(0, 240, 20).adjusted_pressure() == 240_000
  expect at(0, 205, -10).adjusted_pressure() / 1000 == 239
  expect at(0, 287, 60).adjusted_pressure() / 1000 == 240
}

test "a cold morning is no loss, and a warm drive is no gain" {
  expect not has_lost_air(at(0, 240, 20), at(12, 205, -10), 0)
  expect not has_gained_air(at(0, 240, 20), at(1, 287, 60), 0)
}

test "a sensor that lags behind the air makes no gain or loss out of a drive" {
  // The air is at 60 °C, and the sensor has only reached 50 °C.
  expect not has_gained_air(at(0, 240, 20), at(1, 287, 50), 0)
  expect not has_lost_air(at(1, 287, 50), at(9, 240, 20), 0)
}

test "a warm tire can't hide a loss, nor a cold one a gain" {
  expect has_lost_air(at(0, 240, 20), at(24, 240, 50), 0)
  expect has_gained_air(at(0, 240, 20), at(24, 240, -10), 0)
}

test "a loss has to be more than seepage and noise" {
  expect has_lost_air(at(0, 240, 20), at(24, 230, 20), 0)
  expect not has_lost_air(at(0, 240, 20), at(24, 232, 20), 0)
  expect not has_lost_air(at(0, 240, 20), at(24 * 7, 230, 20), 0)
  expect not has_lost_air(at(0, 240, 20), at(24, 230, 20), 12_000)
}

test "no two readings make the arithmetic fail" (before: Reading, after: Reading) {
  expect not (has_lost_air(before, after, 0) and has_gained_air(before, after, 0))
}

test "a driven tire in a frost isn't compared as an equal with a parked one" {
  // The air is at 30 °C, and the sensor, which began at 0 °C, has reached 20 °C.
  driven = Reading { ..at(24, 252, 20), warmth: 20_000 }
  expect not has_gained_air(at(0, 240, 20), driven, 0)
  expect not has_lost_air(driven, at(30, 240, 20), 0)
}
