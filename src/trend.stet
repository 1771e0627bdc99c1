// Fits a straight fall to a tire's air, by least squares.
import ./reading { Reading, day, room_temperature }

pub data Point { time: Moment, air: F64, warmth: F64 }  // in pascals and kelvins

pub fn points_of(readings: [Reading]) -> List<Point> {
  readings.map(it => Point { time: it.time, air: F64(it.air()), warmth: F64(it.warmth) / 1000.0 })
}

pub data Trend {
  rate: F64,      // pascals lost in a day
  error: F64,     // the standard error of the rate
  misfit: F64,    // the sum of squares that the fit leaves
  variance: F64,  // of one point about the fit
}

pub fn in_days(span: Duration) -> F64 { span.float_seconds() / day.float_seconds() }

// A sensor's lag leaves some of the warmth of driving in the adjusted air, so the fit has a term
// for that. This ridge, in square kelvins, keeps the term small unless the points show otherwise.
const warmth_ridge = 35.0

// No sensor is trusted to better than this share of the air, however well a few points line up.
pub const least_noise = 0.003

// Fits air that's level until `start` and falls evenly from then on. Returns none if the points
// can't give a rate, as when there's only one.
pub fn fit(points: [Point], start: Moment) -> Trend? {
  first = try points.first()
  count = F64(points.size)
  mean_x = points.sum(point => in_days(max(point.time - start, 0s))) / count
  mean_t = points.sum(point => point.warmth) / count
  mean_y = points.sum(point => point.air) / count
  if points.all(point => max(point.time, start) == max(first.time, start)) { return none }

  var xx = 0.0, xt = 0.0, xy = 0.0, tt = warmth_ridge, ty = 0.0, yy = 0.0
  for point in points {
    x = in_days(max(point.time - start, 0s)) - mean_x
    t = point.warmth - mean_t
    y = point.air - mean_y
    xx += x * x
    xt += x * t
    xy += x * y
    tt += t * t
    ty += t * y
    yy += y * y
  }

  determinant = xx * tt - xt * xt
  slope = (xy * tt - ty * xt) / determinant
  per_kelvin = (ty * xx - xy * xt) / determinant
  misfit = max(yy - slope * xy - per_kelvin * ty, 0.0)  // Rounding can take a perfect fit below 0.
  variance = max(misfit / max(count - 2.0, 1.0), (mean_y * least_noise).powi(2))
  Trend { rate: -slope, error: (variance * tt / determinant).sqrt(), misfit, variance }
}

// Fits one straight line to all of the readings.
pub fn fit_line(readings: [Reading]) -> Trend? {
  first = try readings.first()
  fit(points_of(readings), first.time)
}

// Returns the start that fits best, out of 200 that are evenly spread up to `latest`. That's the
// first point's time, unless a later start fits clearly better.
pub fn find_start(points: [Point], latest: Moment) -> Moment {
  require not points.is_empty()

  first = points[0].time
  if latest <= first { return first }
  straight = fit(points, first) else return first
  var best = first, best_fit = straight
  for share in 1..=200 {
    start = first + (latest - first) * share / 200
    if fit(points, start) is some(trend) and trend.rate > 0.0 and trend.misfit < best_fit.misfit {
      best = start
      best_fit = trend
    }
  }

  if straight.misfit - best_fit.misfit > 6.0 * best_fit.variance { best } else { first }
}

// In pascals a day.
pub data Rate {
  value: F64,
  error: F64,        // the standard error
  noise_error: F64,  // what that would be if the gas law could be trusted fully
}

// Fits one rate to groups of readings that each have their own level. The gas law is trusted to a
// third, which is taken as three standard errors, so a fall that goes with the temperature is less
// sure.
pub fn fit_together(groups: [List<Reading>], known_noise: F64) -> Rate? {
  var xx = 0.0, xt = 0.0, xy = 0.0, tt = 0.0, ty = 0.0, yy = 0.0, freedom = -1.0
  for readings in groups {
    first = readings.first() else continue
    count = F64(readings.size)
    mean_x = readings.sum(it => in_days(it.time - first.time)) / count
    mean_t = readings.sum(it => F64(it.temperature)) / count
    mean_y = readings.sum(it => F64(it.air())) / count
    freedom += count - 1.0
    for it in readings {
      x = in_days(it.time - first.time) - mean_x
      t = (F64(it.temperature) - mean_t) * mean_y / F64(room_temperature)
      y = F64(it.air()) - mean_y
      xx += x * x
      xt += x * t
      xy += x * y
      tt += t * t
      ty += t * y
      yy += y * y
    }
  }

  if xx == 0.0 { return none }
  variance = max((yy - xy * xy / xx) / max(freedom, 1.0), known_noise.powi(2))
  tt += variance * 81.0  // This is the ridge for a standard error of a ninth.
  determinant = xx * tt - xt * xt
  Rate {
    value: (ty * xt - xy * tt) / determinant,
    error: (variance * tt / determinant).sqrt(),
    noise_error: (variance / xx).sqrt(),
  }
}
