import ./garage { Van, at_room_temperature, on_day }
import ./samples

fn line(kpas: [Int]) -> Trend {
  fit_line(at_room_temperature(day, kpas)) else panic("no fit")
}

test "a straight fall gives its rate" {
  expect line([240, 238, 236, 234]).rate.round() == 2000.0
  expect line([240, 240]).rate == 0.0
}

test "a rate needs two times" {
  expect fit_line(at_room_temperature(day, [240].repeat(each(0, 1)))) is none
  expect fit(points_of(at_room_temperature(day, [240, 230])), on_day(5.0)) is none
}

test "a rate is less sure from few or scattered readings" {
  expect line([240, 240]).error > 10.0 * line([240].repeat(14)).error
  expect line([235, 245].repeat(7)).error > 4.0 * line([240].repeat(14)).error
}

test "the start of a fall is found, even between readings" {
  points = points_of(at_room_temperature(day, [240, 240, 240, 240, 238, 234, 230, 226]))
  expect (find_start(points, on_day(6.0)) - on_day(3.5)).abs() < 1h
  expect find_start(points[4..], on_day(6.0)) == on_day(4.0)
}

test "a lagging sensor doesn't tilt the fit" {
  history = samples.take_samples(Van { seed: each(0..10), days: 30 }.histories()[0]).readings

  // Cold mornings and then warm afternoons would look like a gain, if nothing allowed for it.
  mixed = history[..6] + history[6..].filter(it => {
    is_morning = it.time - it.time.round_down(day) < 12h
    is_morning == (it.time < on_day(15.0))
  })

  trend = fit_line(mixed) else panic("no fit")
  expect 0.0 < trend.rate < 350.0  // The tire seeps 110 to 230 Pa a day.
}
