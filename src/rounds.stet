// Finds where a tire keeps falling between its air checks. A round is the readings from one check
// to the next. The record says where air went in, so this needs far fewer than a sawtooth does.
import ./falls
import ./jobs { record_slack }
import ./pieces
import ./reading { Reading, day, seepage }
import ./service { When }
import ./trend { Rate }

// A round's number is how many checks came before it.
pub data Round { number: Int, readings: List<Reading> }

// How many standard errors faster than seepage each fall has to be, and all of them together.
const errors_alone = 2.5
const errors_together = 6.0

// Returns the rounds that are among repeated falls, in order. `resolution` is the pascals to which
// the sensor rounds, or 0 if that isn't known.
pub fn find_falling(readings: [Reading], checks: [When], resolution: Int) -> List<Round> {
  rounds = split(falls.cool_readings(readings, :hourly), checks)
  tops = rounds.filter_map(it => it.first())
  noise = max(noise_in(rounds), noise_in([tops]))

  // One level round doesn't part two falls, and a round with only one reading shows nothing.
  var runs: List<List<Round>> = [[]], level = 0
  for number, round in rounds {
    rate = trend.fit_together([round], noise) else continue
    level = if is_fall(round, rate, resolution) { 0 } else { level + 1 }
    if level == 0 { runs[runs.size - 1].push(Round { number, readings: round }) }
    if level == 2 { runs.push([]) }
  }

  runs.filter(run => run.size >= 2 and is_plain(run, noise)).flat_map(run => run)
}

// The record doesn't say which side of a check the readings near it are on, so it's placed at the
// biggest rise among them, unless that's the next check's.
fn split(readings: [Reading], checks: [When]) -> List<List<Reading>> {
  firsts = checks.map(check => readings.partition_point(it => it.time < check.from - record_slack))
  var rounds = List<List<Reading>>(), start = 0
  for number, check in checks {
    first = firsts[number]
    var last = readings.partition_point(it => it.time <= check.to + record_slack)
    if last > first and firsts.get(number + 1) == last { last -= 1 }
    rises = List.filled_by(last + 1 - first, at => rise_to(readings, first + at))
    end = first + (rises.find_max_by(it => it) else panic("a check has a place"))
    rounds.push(readings[start..end])
    start = end
  }

  rounds.push(readings[start..])
  rounds
}

// There's none to the first reading, or past the last.
fn rise_to(readings: [Reading], at: Int) -> Int {
  if 0 < at < readings.size { readings[at].air() - readings[at - 1].air() } else { 0 }
}

// Returns the standard deviation of a reading. A leak can't raise one over the last in its group,
// and noise does so half of the time, so this goes by the rises alone.
fn noise_in(groups: [List<Reading>]) -> F64 {
  var squares = 0.0, count = 0
  for group in groups {
    for at in 1..group.size {
      squares += F64(max(rise_to(group, at), 0)).powi(2)
      count += 1
    }
  }

  max((squares / F64(max(count, 1))).sqrt(), pieces.finest_noise)
}

// The round loses over 1% of the air, and is plainly wider than the sensor's resolution.
fn is_fall(round: [Reading], rate: Rate, resolution: Int) -> Bool {
  airs = round.map(it => it.air()).sorted()
  days = trend.in_days(round[round.size - 1].time - round[0].time)
  rate.value * days > F64(round[0].air()) / 100.0
    and 4 * (airs[airs.size - 1] - airs[0]) > 5 * resolution
    and outruns_seepage(rate, round[0], errors_alone)
}

// Three of a rate's standard errors take in all that temperature could explain.
fn is_plain(run: [Round], noise: F64) -> Bool {
  rate = trend.fit_together(run.map(it => it.readings), noise) else panic("each round has a rate")
  outruns_seepage(rate, run[0].readings[0], errors_together) and rate.value > 3.0 * rate.error
}

fn outruns_seepage(rate: Rate, first: Reading, errors: F64) -> Bool {
  rate.value - errors * rate.noise_error > F64(seepage(first.air(), day))
}
