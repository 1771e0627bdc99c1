// A let-out is several steps down that end within three hours of the first, as when air is let out
// a little at a time. The samples on the way down are set aside, so that every rule sees one step
// of the whole size.
import ./reading { Reading, has_lost_air, in_order, room_temperature, seepage }

const longest_let_out = 3h

// The samples that were set aside, by the time of the one that ends their let-out.
pub type Midway = Map<Moment, List<Reading>>

pub data Joined { kept: List<Reading>, midway: Midway }

// The sample lies between two others, in time and in air, and the later is within three hours of
// it.
pub spec fn is_midway(sample: Reading, others: [Reading]) -> Bool {
  any before in others { before.time <= sample.time and before.air() > sample.air() }
    and any after in others {
      0s <= after.time - sample.time <= 3h and after.air() < sample.air()
    }
}

pub fn join(readings: [Reading], noise_margin: Int) -> Joined {
  claim every it in result.kept { readings.has(it) }
  claim every it in readings { result.kept.has(it) or is_midway(it, result.kept) }
  claim if in_order(readings) { in_order(result.kept) }
  claim result.kept.last() == readings.last()

  ends = find_runs(readings, noise_margin)
  var kept = List<Reading>(), midway: Midway = Map(), at = 0
  while at < readings.size {
    invariant every it in readings[..at] {
      kept.has(it) or is_midway(it, kept + readings[at..].first_items(1))
    }

    kept.push(readings[at])
    if ends.get(at) is some(end) and is_let_out(readings[at..end + 1], noise_margin) {
      midway[readings[end].time] = readings[at + 1..end]
      at = end
    } else {
      at += 1
    }
  }

  Joined { kept, midway }
}

// Puts back the samples that were set aside, for what goes by the hour and not by the step.
pub fn restore(kept: [Reading], midway: Midway) -> List<Reading> {
  var all = List<Reading>()
  for reading in kept {
    if midway.get(reading.time) is some(earlier) { all.extend(earlier) }
    all.push(reading)
  }

  all
}

fn is_let_out(run: [Reading], noise_margin: Int) -> Bool {
  [before, _, .., after] = run else return false
  has_lost_air(before, after, noise_margin) and run[1..run.size - 1].all(it => {
    before.time <= it.time
      and 0s <= after.time - it.time <= longest_let_out
      and after.air() < it.air() < before.air()
  })
}

// Returns where each run of steps down ends, by where it begins. A run goes on until the tire gains
// air, or has three hours with no step. So a fall that lasts is one long run, and isn't joined.
fn find_runs(readings: [Reading], noise_margin: Int) -> Map<Int, Int> {
  var ends = Map<Int, Int>(), open: (Int, Int)? = none
  for at in 1..readings.size {
    (before, after) = (readings[at - 1], readings[at])
    if not is_noticeable_step(before, after, noise_margin) { continue }
    if after.air() > before.air() {
      open = none
      continue
    }

    start = match open {
      some((start, end)) if after.time - readings[end].time <= longest_let_out => start
      else => at - 1
    }

    ends[start] = at
    open = (start, at)
  }

  ends
}

// A let-out's steps needn't count by themselves. It's enough that each is 1% of the air and half of
// the noise margin, once a sensor's lag and seepage are allowed for.
fn is_noticeable_step(before: Reading, after: Reading, noise_margin: Int) -> Bool {
  air = before.air()
  lag = air * (after.temperature - before.temperature).abs() / (2 * room_temperature)
  (after.air() - air).abs() - lag
    >= max(air / 100 + seepage(air, after.time - before.time), noise_margin / 2)
}
