import ./helpers/garage { Van, at_room_temperature, on_day }
import ./samples

fn line(kpas: [Int]) -> Trend {
  fit_line(at_room_temperature(day, kpas)) else panic("no fit")
}

test "a straight fall gives its rate" {
  expect line([240, 238, 236, 234]).rate.round() == 2000.0
  expect line([240, 240]).rate == 0.0
}

test "a rate needs two times" {
  expect fit_line(at_room_temperature(day, [240].repeat(each(0, 1)))) is none
  expect fit(points_of(at_room_temperature(day, [240, 230])), on_day(5.0)) is none
}

test "a rate is less sure from few or scattered readings" {
  expect line([240, 240]).error > 10.0 * line([240].repeat(14)).error
  expect line([235, 245].repeat(7)).error > 4.0 * line([240].repeat(14)).error
}

test "the start of a fall is found, even between readings" {
  points = points_of(at_room_temperature(day, [240, 240, 240, 240, 238, 234, 230, 226]))
  expect (find_start(points, on_day(6.0)) - on_day(3.5)).abs() < 1h
  expect find_start(points[4..], on_day(6.0)) == on_day(4.0)
}

test "a lagging sensor doesn't tilt the fit" {
  history = samples.take_samples(Van { seed: each(0..10), days: 30 }.histories()[0]).readings

  // Cold mornings and then warm afternoons would look like a gain, if nothing allowed for it.
  mixed = history[..6] + history[6..].filter(it => {
    is_morning = it.time - it.time.round_down(day) < 12h
    is_morning == (it.time < on_day(15.0))
  })

  trend = fit_line(mixed) else panic("no fit")
  expect 0.0 < trend.rate < 350.0  // The tire seeps 110 to 230 Pa a day.
}

// Sums what's left of each pair's difference, in squares. Over the count, that's the sum of squares
// about the mean.
fn scatter(values: [F64]) -> F64 {
  values.sum(a => values.sum(b => (a - b).powi(2))) / F64(2 * values.size)
}

// Where a parabola is lowest, found from three of its points.
fn lowest_at(cost: fn(F64) -> F64) -> F64 {
  (left, middle, right) = (cost(-1000.0), cost(0.0), cost(1000.0))
  500.0 * (left - right) / (left + right - 2.0 * middle)
}

// The least sum of squares that a term for warmth can leave of the values, with its ridge.
fn left_by_warmth(points: [Point], value: fn(Point) -> F64) -> F64 {
  best = lowest_at(it => cost_of(points, value, it))
  cost_of(points, value, best)
}

fn cost_of(points: [Point], value: fn(Point) -> F64, per_kelvin: F64) -> F64 {
  scatter(points.map(it => value(it) - per_kelvin * it.warmth)) + 35.0 * per_kelvin.powi(2)
}

fn day_number(point: Point) -> F64 { (point.time - on_day(0.0)).float_seconds() / 86_400.0 }

// The hours since the last reading, less one, then kilopascals above 200 and kelvins of warmth.
type Later = (u8, u8, u8)

// The claims about steady readings take this fit on trust.
test "a line is the one that a plain search finds" (first: [Later; 3], more: List<Later>) {
  var readings = List<Reading>(), time = on_day(0.0)
  for (hours, kpa, kelvins) in more + first[..] {
    time += (Int(hours) + 1) * 1h
    [reading] = at_room_temperature(day, [200 + Int(kpa) / 4]) else panic("one was asked for")
    readings.push(Reading { ..reading, time, warmth: Int(kelvins) * 200 })
  }

  points = readings.map(it => {
    Point { time: it.time, air: F64(it.pressure + 101_325), warmth: F64(it.warmth) / 1000.0 }
  })

  rate = lowest_at(pace => left_by_warmth(points, it => it.air + pace * day_number(it)))
  misfit = left_by_warmth(points, it => it.air + rate * day_number(it))
  count = F64(points.size)
  variance = max(misfit / (count - 2.0), (0.003 * points.sum(it => it.air) / count).powi(2))
  error = (variance / left_by_warmth(points, day_number)).sqrt()

  found = fit_line(readings) else panic("no fit")
  expect (found.rate - rate).abs() < error / 1000.0
  expect (found.error - error).abs() < error / 1000.0
}
