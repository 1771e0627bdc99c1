// Picks out a tire's small falls, each with the rise that ended it. Any one of them may be noise.
import ./cuts { Cut }
import ./pieces { Fit }
import ./reading { Reading, day, has_lost_air, room_temperature }
import ./samples { Samples }

// One reading a day is the quieter view, and one an hour shows the quicker falls.
pub type Scale = hourly | daily

pub data Rise {
  cut: Cut,
  by: Moment,  // the time of the first cool reading after it
  step: F64,   // the pascals gained from one cool reading to the next
}

pub data Fall {
  readings: List<Reading>,  // the cool ones that showed it
  began: Moment,            // at the rise before it, or else about when those do
  size: F64,                // in pascals
  rise: Rise?,              // none if the log ends first
}

pub fn Fall.from(self) -> Moment { @readings[0].time }
pub fn Fall.to(self) -> Moment { @readings[@readings.size - 1].time }
pub fn Fall.span(self) -> Duration { @to() - @from() }
pub fn Fall.middle(self) -> Moment { @from() + @span() / 2 }

// A reading with more warmth than this was taken on the road.
const warmest = 15_000

// A day that's this much warmer than those on both sides has probably missed its cold reading.
const warm_day = 8000

pub fn cool_readings(readings: [Reading], scale: Scale) -> List<Reading> {
  if scale is :hourly { return readings.filter(it => it.warmth <= warmest) }

  days = readings.chunks_by(it => it.time.round_down(day)).map(it => samples.typical(it))
  var cool = List<Reading>()
  for at, it in days {
    is_warm = match (days.get(at - 1), days.get(at + 1)) {
      (some(before), some(after)) =>
        it.temperature > max(before.temperature, after.temperature) + warm_day
      else => it.warmth > warmest
    }

    if not is_warm { cool.push(it) }
  }

  cool
}

// Returns the falls in order, with none for whatever comes between them. A fall of over 5% that's
// plain by itself is passed over, since it would vouch for any wobble beside it.
pub fn find_falls(taken: Samples, scale: Scale, cool: [Reading], fit: Fit) -> List<Fall?> {
  lines = fit.pieces.filter(it => it.to - it.from > 1 or it.to == cool.size)
  var falls = List<Fall?>(), first = 0, last_rise: Moment? = none
  for at, line in lines {
    next = lines.get(at + 1)
    top = lines[first]
    size = top.start - line.end
    var rise: Rise? = none
    if line.is_falling and next is some(after) {
      gap = cool[line.to - 1..after.from + 1]
      if is_rise(after.start - line.end, size, gap, scale, fit.noise) {
        rise = place_rise(taken.readings, gap)
      } else if after.is_falling {
        continue
      }
    }

    is_big = size > top.start / 20.0
      and has_lost_air(cool[top.from], cool[line.to - 1], taken.noise_margin)
    if not line.is_falling or (rise is none and next is not none) {
      falls.push(none)
    } else if not is_big {
      // A level line before the fall may have taken its first reading.
      is_taken = top.from > 0 and cool[top.from - 1].air() > cool[top.from].air()
      began = last_rise else cool[if is_taken { top.from - 1 } else { top.from }].time
      falls.push(Fall { readings: cool[top.from..line.to], began, size, rise })
    }

    first = at + 1
    last_rise = rise?.cut.time
  }

  falls
}

// A top-up gives back a third of the fall, or else 1.25% of the air. It's sudden, as weather isn't,
// and it's more than the end of a drive could leave behind. `gap` runs from the fall's last reading
// to the first one after it.
fn is_rise(rise: F64, fall: F64, gap: [Reading], scale: Scale, noise: F64) -> Bool {
  rise > min(fall / 3.0, F64(gap[0].air()) / 80.0)
    and rise > 2.0 * noise
    and 2.0 * steepest_step(gap) > rise
    and (scale is :daily or rise > warming_doubt(gap[0], gap[gap.size - 1]) + 2.0 * noise)
}

fn steepest_step(readings: [Reading]) -> F64 {
  steps = List.filled_by(readings.size - 1, at => readings[at + 1].air() - readings[at].air())
  F64(steps.max() else panic("there are two readings"))
}

// A third of the gas law's correction, which is negative if the tire cooled.
fn warming_doubt(before: Reading, after: Reading) -> F64 {
  F64(before.air() * (after.temperature - before.temperature) / (3 * room_temperature))
}

// Places a rise among all of the readings in a gap, where they change from low to high.
fn place_rise(readings: [Reading], gap: [Reading]) -> Rise {
  (low, high) = (gap[0], gap[gap.size - 1])
  from = readings.partition_point(it => it.time < low.time)
  to = readings.partition_point(it => it.time < high.time)
  var best = to, lead = 0
  for at in reverse from + 1..to {
    above = readings[at].air() - (low.air() + high.air()) / 2
    lead += above.sign() * max(above.abs() - readings[at].warm_doubt(), 0)
    if lead > 0 {
      best = at
      lead = 0
    }
  }

  Rise { cut: cuts.cut_before(readings, best, :top_up), by: high.time, step: steepest_step(gap) }
}

// Says whether a fall is more than the sensor could have made up. Each day's warming and cooling
// leaves a little in the air, and a coarse sensor goes to and fro between two pressures.
pub fn Fall.is_clear(self, scale: Scale, noise_margin: Int) -> Bool {
  if scale is :hourly and @span() < 36h {
    by_warmth = @readings.sorted_by(it => it.temperature)
    doubt = warming_doubt(by_warmth[0], by_warmth[by_warmth.size - 1])
    if @size < max(doubt, 0.75 * F64(noise_margin)) { return false }
  }

  [high, low] = @readings else return Set.of(@readings.map(it => it.pressure)).size >= 3
  loss = high.air() - low.air()
  loss > max(high.air() / 100, noise_margin) or loss > max(high.air() / 50, noise_margin / 2)
}
