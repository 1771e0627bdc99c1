import ./helpers/garage { Build, Schedule, Van, at_room_temperature }

fn sampled(apart: Duration, kpas: [Int]) -> List<Int> {
  take_samples(at_room_temperature(apart, kpas)).readings.map(reading => reading.pressure / 1000)
}

test "an hour is stood for by its middle reading" {
  expect sampled(20m, [240, 0, 241, 238, 900, 239]) == [240, 239]
  expect sampled(1h, []) == []
}

test "a cold reading is preferred to many warm ones" {
  var hour = at_room_temperature(10m, [240, 260, 270, 275])
  for edit reading in hour[1..] { reading.temperature += 20_000 }
  expect take_samples(hour).readings == [hour[0]]
}

test "a glitch is dropped, but not a step or a steep fall" {
  expect sampled(12h, [240, 241, each(0, 200, 637), 240, 239]) == [240, 241, 240, 239]
  expect sampled(12h, [200, 200, 240, 240]) == [200, 200, 240, 240]
  expect sampled(12h, [240, 220, 200, 240, 220]) == [240, 220, 200, 240, 220]
}

test "a tire that's low every morning isn't taken for a glitch" {
  mornings = each([210, 240, 239], [240, 0, 240]).repeat(6)
  expect sampled(8h, mornings) == mornings
}

test "a noisy sensor gets a wider margin, up to a limit" {
  expect take_samples(at_room_temperature(1h, [240].repeat(20))).noise_margin == 0

  // Readings two apart usually differ by -1 kPa, give or take 1, and the margin is 7 times that.
  noisy = at_room_temperature(1h, [240, 242, 238, 241, 237, 239, 243].repeat(5))
  expect take_samples(noisy).noise_margin == 7000
  wild = at_room_temperature(1h, [240, 260, 220, 250, 210, 230, 270].repeat(5))
  expect take_samples(wild).noise_margin == 341_325 * 6 / 100
}

test "frost and driving cost a sound tire none of its hours" {
  van = Van { seed: each(0..5), schedule: each(Schedule.all), build: each(Build.all) }
  history = van.histories()[0]
  hours = Set.of(history.map(reading => reading.time.round_down(1h)))
  expect take_samples(history).readings.size == hours.size
}

test "warmth is measured from the coolest reading within about a day" {
  var readings = at_room_temperature(24h, [240, 240, 240])
  readings[0].temperature -= 2000
  expect take_samples(readings).readings.map(it => Int(it.warmth)) == [0, 2000, 0]
}

test "a leaking tire's top-up before a weekend isn't taken for a glitch, but a wild reading still is" {
  var readings = at_room_temperature(12h, [220, 210, 200, 240, 200, 190, 180])
  for edit reading in readings[4..] { reading.time += 36h }
  expect take_samples(readings).readings.size == 7
  readings[3].pressure = 1_275_000
  expect take_samples(readings).readings.size == 6
}

test "a coarse sensor isn't trusted to within twice its resolution" {
  coarse = [240, 233, 226, 233, 240, 247, 254, 247].flat_map(kpa => [kpa].repeat(6))
  expect take_samples(at_room_temperature(1h, coarse)).noise_margin == 14_000
}

type Dip = Int where -20 <= it <= 200
type Apart = Int where 3 <= it <= 5
type Times = Int where 3 <= it <= 30

test "a dip that keeps coming back is kept however deep it is, and a lone one isn't" (
  kpa: Dip,
  apart: Apart,
  times: Times,
) {
  once = [240, kpa] + [240].repeat(apart - 2)
  habit = once.repeat(times)
  expect sampled(8h, habit) == habit
  expect sampled(8h, once + [240].repeat(times)).all(it => it == 240)
}
