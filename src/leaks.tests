import ./helpers/garage { Build, Schedule, Van, at_room_temperature, on_day }
import ./samples

fn course(apart: Duration, kpas: [Int]) -> Course {
  no_seepage = List.filled(kpas.size, 0.0)
  (find_leak(at_room_temperature(apart, kpas), no_seepage, 0) else panic("no leak")).course
}

fn leak_in(history: [Reading]) -> Leak? {
  taken = samples.take_samples(history)
  find_leak(taken.readings, usual_background(taken.readings), taken.noise_margin)
}

fn first_tire(van: Van) -> Leak? { leak_in(van.histories()[0]) }

test "a fall has a start, a rate and an end" {
  found = course(day, [240].repeat(11) + [236, 232, 228, 224, 220] + [220].repeat(10))
  expect (found.began - on_day(10.0)).abs() < 1h and found.is_start_seen
  expect (found.rate - 4000.0).abs() < 50.0
  expect found.lowest.time == on_day(15.0)
}

test "a leak may be under way when the readings begin" {
  found = course(day, [240, 230])
  expect found.began == on_day(0.0) and not found.is_start_seen and found.rate.round() == 10_000.0
}

test "a puncture is a leak" {
  found = course(1h, [240].repeat(100) + [0].repeat(100))
  expect found.began == on_day(0.0) + 99h and found.lowest.pressure == 0
}

test "half a year of seepage is no leak, nor is a winter in storage" {
  expect leak_in(at_room_temperature(day, List.filled_by(180, at => 240 - at / 4))) is none
  expect leak_in(at_room_temperature(150 * day, [240, 205])) is none
  expect leak_in([]) is none
}

test "frost and driving make no leak" {
  van = Van { seed: each(0..10), schedule: each(Schedule.all), build: each(Build.all), days: 120 }
  expect first_tire(van) is none
}

test "a leak is found through frost and driving" {
  percent = each(0.4, 1.0, 5.0)
  build = each(Build.all)
  van = Van {
    seed: each(0..3),
    schedule: each(Schedule.all),
    build,
    story: [(30.0, 0, :leak(percent))],
  }

  found = (first_tire(van) else panic("no leak")).course

  // The start is placed to within the time that the leak needs to take 1.5% of the air, or else in
  // the right night, for a van whose sensors are silent then.
  is_in_the_silence = van.schedule is not :hourly and on_day(29.66) < found.began < on_day(30.3)
  expect is_in_the_silence or trend.in_days((found.began - on_day(30.0)).abs()) < 1.5 / percent
  expect 0.75 < found.rate / ((build.kpa + 101.325) * 10.0 * percent) < 1.25
}

test "any readings can be searched" (drawn: List<Reading>) {
  if leak_in(drawn.sorted_by(reading => reading.time)) is some(leak) {
    expect leak.course.rate > 0.0 and leak.course.began < leak.low.time <= leak.course.lowest.time
  }
}

test "a leak that has barely begun before a silence is measured across it" {
  var readings = at_room_temperature(12h, [240].repeat(30) + [230, 190])
  readings[31].time += 36h
  found = (leak_in(readings) else panic("no leak")).course
  expect (found.began - on_day(14.5)).abs() < 3h and 19_000.0 < found.rate < 21_000.0
}

test "a blowout doesn't hide how slowly the leak before it began" {
  found = course(day, [240].repeat(11) + [236, 232, 228, 224, 0])
  expect (found.began - on_day(10.0)).abs() < 1h and (found.rate - 4000.0).abs() < 50.0
}

test "a plain fall is found before it outgrows a noisy sensor's margin, but scatter isn't" {
  jitter = [0, 3, -2, 1, -3, 2, -1]
  falling =
    at_room_temperature(12h, List.filled_by(42, at => 240 + jitter[at % 7] - max(at - 26, 0)))
  level = at_room_temperature(12h, List.filled_by(42, at => 240 + 2 * jitter[at % 7]))
  expect find_leak(falling, usual_background(falling), 20_000) is not none
  expect find_leak(level, usual_background(level), 20_000) is none
}
