// Fits a row of straight pieces to a tire's air, which shows steps that are too small to be sure of
// from any two readings.
import ./reading { Reading, day, seepage }
import ./samples
import ./trend

pub data Piece {
  from: Size,        // These are positions among the readings,
  to: Size,          // and this is one past the last.
  is_falling: Bool,  // faster than a sound tire may
  start: F64,        // the line's air at the first reading, in pascals
  end: F64,          // and at the last
  misfit: F64,       // the sum of squares that the line leaves
}

// `noise` is the standard deviation of a reading, in pascals.
pub data Fit { pieces: List<Piece>, noise: F64 }

// Returns none if there are too few readings to show their noise.
pub fn fit(readings: [Reading]) -> Fit? {
  if readings.size < 5 { return none }

  // The first guess at the noise errs low. If that shows a fall, the fit gives a better one.
  least = least_noise(readings)
  guess = max(0.7 * scatter(readings), least)
  rough = cheapest_pieces(readings, guess)
  if not rough.any(it => it.is_falling) { return Fit { pieces: rough, noise: guess } }

  // A piece uses up a level, a place and part of a rate.
  count = F64(readings.size)
  freedom = max(count - 2.5 * F64(rough.size), count / 3.0)
  noise = max((rough.sum(it => it.misfit) / freedom).sqrt(), least)
  Fit { pieces: cheapest_pieces(readings, noise), noise }
}

// Neither a leak nor its top-ups may count as noise, so this takes the lower of every two changes,
// and sees how much that varies.
fn scatter(readings: [Reading]) -> F64 {
  require readings.size >= 5

  gaps = List.filled_by(readings.size - 1, at => (readings[at + 1].time - readings[at].time).ms())
  usual_gap = max(samples.median(gaps), 1)
  changes = List.filled_by(gaps.size, at => {
    F64(readings[at + 1].air() - readings[at].air()) * F64(usual_gap)
      / F64(max(gaps[at], usual_gap))
  })

  lows = List.filled_by(changes.size - 1, at => min(changes[at], changes[at + 1]))
  wobbles = List.filled_by(lows.size - 2, at => (lows[at + 2] - lows[at]).abs()).sorted_by(it => it)

  // For normal noise, the smaller three quarters average 0.8 of a standard deviation.
  kept = wobbles[..(3 * wobbles.size).ceil_div(4)]
  kept.sum() / F64(kept.size) / 0.8
}

// That of a sensor that rounds to a tenth of a kilopascal.
pub const finest_noise = 29.0

// A coarse sensor repeats itself, and so seems quieter than its rounding makes it.
fn least_noise(readings: [Reading]) -> F64 {
  repeats = readings.size - readings.chunks_by(it => it.pressure).size
  resolution = if 4 * repeats >= readings.size {
    samples.resolution(readings, least_seen: 2)
  } else {
    samples.coarse_resolution(readings)
  }

  max(F64(resolution) / (12.0).sqrt(), finest_noise)
}

// Each piece has a pace. Pace 0 is a sound tire's, and each of the others is a band of rates that's
// twice as high as the one before. The bands overlap, so that a rate at the edge of one can stay
// put.
const paces = 9

// A fit costs its misfit, in squares of the noise, and these for each piece and each change of
// pace. The second lets many like falls show a leak when no one of them would.
const piece_cost = 8.0
const pace_cost = 10.0

// A line through more readings than this is fitted as several pieces.
const longest = 48

// The last piece of the cheapest fit up to some position. Its rate is in pascals a day.
data Choice { cost: F64 = F64.infinity(), from: Size = 0, rate: F64 = 0.0 }

// For each pace, what the readings up to some position cost if the next piece is to have it.
type Costs = [F64; paces]

fn cheapest_pieces(readings: [Reading], noise: F64) -> List<Piece> {
  points = readings.map(it => (trend.in_days(it.time - readings[0].time), F64(it.air())))
  var choices: List<[Choice; paces]> = [[Choice {}; paces]]
  var costs: List<Costs> = [[pace_cost; paces]]
  costs[0][0] = 0.0
  for at, reading in readings {
    best = last_pieces(points[..at + 1], costs, F64(seepage(reading.air(), day)), noise)
    changed = best[cheapest(best)].cost + pace_cost
    costs.push([changed; paces])
    for pace, choice in best { costs[at + 1][pace] = min(choice.cost, changed) }
    choices.push(best)
  }

  var pieces = List<Piece>(), to = readings.size, pace = cheapest(choices[readings.size])
  while to > 0 {
    Choice { from, rate, .. } = choices[to][pace]
    level = points[from..to].sum(((days, air)) => air + rate * days) / F64(to - from)
    pieces.push(Piece {
      from,
      to,
      is_falling: pace > 0,
      start: level - rate * points[from].0,
      end: level - rate * points[to - 1].0,
      misfit: points[from..to].sum(((days, air)) => (air + rate * days - level).powi(2)),
    })

    to = from
    if costs[to][pace] < choices[to][pace].cost { pace = cheapest(choices[to]) }
  }

  pieces.reversed()
}

// Returns each pace's best piece that ends with the last point. A point is its days and its air,
// and `limit` is the most that a sound tire loses in a day.
fn last_pieces(points: [(F64, F64)], costs: [Costs], limit: F64, noise: F64) -> [Choice; paces] {
  last = points[points.size - 1]
  weight = 1.0 / (noise * noise)
  var best = [Choice {}; paces], sum_x = 0.0, sum_y = 0.0, sum_xx = 0.0, sum_xy = 0.0, sum_yy = 0.0
  for from in reverse max(points.size - longest, 0)..points.size {
    (x, y) = (last.0 - points[from].0, points[from].1 - last.1)
    sum_x += x
    sum_y += y
    sum_xx += x * x
    sum_xy += x * y
    sum_yy += y * y

    share = 1.0 / F64(points.size - from)
    xx = sum_xx - sum_x * sum_x * share
    xy = sum_xy - sum_x * sum_y * share
    yy = sum_yy - sum_y * sum_y * share
    free_rate = if xx > 0.0 { xy / xx } else { 0.0 }
    var low = -limit, high = limit
    for pace in 0..paces {
      rate = if free_rate < low { low } else if free_rate > high { high } else { free_rate }
      strain = (rate - free_rate).powi(2) * xx * weight

      // Leaving this pace and coming back would be cheaper, and more so for the faster ones.
      if rate > free_rate and strain > 2.0 * pace_cost { break }
      cost = costs[from][pace] + piece_cost + (yy - free_rate * xy) * weight + strain
      if cost < best[pace].cost { best[pace] = Choice { cost, from, rate } }
      low = if pace == 0 { limit } else { 2.0 * low }
      high = 2.3 * low
    }
  }

  best
}

fn cheapest(choices: [Choice]) -> Int {
  choices.find_min_by(it => it.cost) else panic("there are paces")
}
