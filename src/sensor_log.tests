const header = "time,vehicle,wheel,sensor,pressure_kpa,temperature_c"

fn read_one(names: Str, line: [u8]) -> Row {
  var log = SensorLog.new(names)
  log.read_row(line)
}

fn refusal(names: Str, line: Str) -> Text {
  _ = read_one(names, line) catch e { return e.reason }
  "accepted"
}

test "columns come in any order, case and unit, among others" {
  names = "Sensor, Temperature_F,battery,pressure_bar,WHEEL,vehicle,time"
  row = read_one(names, `a1b2, 68,ok,2.4,fl,"Van, blue",1970-01-01 01:00`)
  place = Frozen.of(Place { vehicle: "Van, blue", wheel: "FL" })
  expect row.sensor == "A1B2"
  expect row.reading
    == Reading { time: Moment.epoch() + 1h, place, pressure: 240_000, temperature: 293_150 }
}

test "a header has to name each column once" {
  expect refusal(header.replace("wheel", "axle"), "") == "there's no column called wheel"
  expect refusal("{header},time", "") == "two columns are called time"
  expect refusal(each("{header},pressure_psi", header.replace("_kpa", "")), "")
    == "expected one column out of pressure_kpa, pressure_psi, pressure_bar"
}

test "a bad row is refused with its reason" {
  expect refusal(header, "2026-03-01 08:30,van,FL,A,240") == "expected 6 cells, but found 5"
  expect refusal(header, "2026-03-01 08:30,van,FL,,240,20") == "sensor is empty"
  expect refusal(header, "2026-03-01 08:30,van,FL,A,6553,20")
    == `pressure_kpa is "6553", which isn't a tire's pressure`
  expect refusal(header, "2026-03-01 08:30,van,FL,A,240,255")
    == `temperature_c is "255", which isn't a tire's temperature`
  expect refusal(header, "Monday,van,FL,A,240,20")
    == `time is "Monday", which isn't a time such as 2026-03-01 08:30`
}

test "a damaged row doesn't spoil the next" (position: u8, byte: u8) {
  good = "2026-03-01 08:30,van,FL,A,240,20"
  var log = SensorLog.new(header), damaged = copy good.bytes
  if byte != '\n' { damaged[position % good.size] = byte }  // A line never holds a line break.
  _ = log.read_row(damaged) catch _ {}
  expect log.read_row(good) == read_one(header, good)
}
