// Cuts a history wherever somebody put air in or let it out.
import ./reading { Reading, flat, has_lost_air, in_order }

pub type Cause =
  | top_up
  | repair(date: Moment)  // To a sensor it's a top-up, so only the service record can tell.
  | drop  // The pressure fell in one step and then stayed there, as when air is let out.

// It happened after `since`, and readings from `time` on show its effect.
pub data Cut {
  since: Moment,
  time: Moment,
  cause: Cause,
  is_bled: Bool = false,  // It's the step down that ended an overfill.
  is_heard: Bool = true,  // false for a job that has no step in the readings
}

pub fn Cut.steps_down_from(self, before: Reading) -> Bool {
  @since == before.time and (@cause is :drop or @is_bled)
}

pub fn cut_before(readings: [Reading], at: Int, cause: Cause) -> Cut {
  Cut { since: readings[at - 1].time, time: readings[at].time, cause }
}

// The readings between two cuts. Only a history's first stretch is opened by none.
pub data Stretch { opened_by: Cut?, readings: List<Reading> }

pub fn Stretch.is_refilled(self) -> Bool { @opened_by is some(cut) and cut.cause is not :drop }

pub fn Stretch.is_repaired(self) -> Bool { @repair_date() is not none }

pub fn Stretch.repair_date(self) -> Moment? {
  if @opened_by?.cause is some(:repair(date)) { date } else { none }
}

pub fn Stretch.follows_drop(self) -> Bool { @opened_by?.cause is some(:drop) }

pub fn took_half(before: Reading, after: Reading) -> Bool {
  claim result
    == (after.air() < before.air() and 2 * (after.air() - 101_325) < before.air() - 101_325)

  after.air() < before.air() and 2 * after.adjusted_pressure() < before.adjusted_pressure()
}

// A step down of over a quarter of the pressure is more than any job explains.
pub fn is_big_step(before: Reading, after: Reading) -> Bool {
  claim result
    == (4 * (after.air() - 101_325) < 3 * (before.air() - 101_325)
      and before.pressure >= 30_000
      and has_lost_air(before, after, 0))

  4 * after.adjusted_pressure() < 3 * before.adjusted_pressure()
    and before.pressure >= flat
    and has_lost_air(before, after, 0)
}

// A sensor's first sample has none before it to show whether it's a glitch. So it's doubted if the
// next leaves the tire with 100 kPa or more. `at` is the position of the sample after a step.
pub fn may_be_wild_start(at: Int, after: Reading) -> Bool {
  claim result == is_second_with_air(at, after)

  at == 1 and after.adjusted_pressure() >= 100_000
}

pub spec fn is_second_with_air(at: Int, sample: Reading) -> Bool {
  at == 1 and sample.air() - 101_325 >= 100_000
}

// The readings start no earlier than the cut, unless they start with a big step or a flat.
spec fn comes_after(readings: [Reading], cut: Cut) -> Bool {
  readings.size == 0
    or cut.time <= readings[0].time
    or (readings.size > 1
      and (took_half(readings[0], readings[1]) or is_big_step(readings[0], readings[1])))
}

// A cut comes between the two stretches, in time as well as in their order.
pub spec fn is_cut_between(before: Stretch, after: Stretch) -> Bool {
  after.opened_by is some(cut)
    and comes_after(after.readings, cut)
    and every it in before.readings { it.time < cut.time }
}

// Says whether a cut before the sample at this position would hide a loss. A big step isn't hidden
// if it's a sudden drop, or an overfill's bleeding off.
fn would_hide(samples: [Reading], at: Int, cuts: [Cut]) -> Bool {
  if at <= 0 or at >= samples.size { return false }

  (before, after) = (samples[at - 1], samples[at])
  if took_half(before, after) and not may_be_wild_start(at, after) { return true }
  (took_half(before, after) or is_big_step(before, after))
    and not cuts.any(it => it.steps_down_from(before))
}

// From `start` on, the readings are no earlier than the cut, or else begin with a loss that it
// would have hidden.
spec fn opens(cut: Cut, readings: [Reading], start: Int, cuts: [Cut]) -> Bool {
  start == readings.size
    or (0 <= start < readings.size
      and (cut.time <= readings[start].time or would_hide(readings, start + 1, cuts)))
}

// Returns where the stretch that begins at `start` is ended by one of the cuts. A listed job may
// fall just where the tire lost much of its air, so the whole of such a fall goes after it.
fn find_end(readings: [Reading], start: Size, cut: Cut, cuts: [Cut]) -> Size {
  require start <= readings.size
  claim start <= result <= readings.size
  claim if in_order(readings) {
    every it in readings[start..result] { it.time < cut.time }
  }

  claim result == start or not would_hide(readings, result, cuts)
  claim opens(cut, readings, result, cuts)

  var end = start + readings[start..].partition_point(reading => reading.time < cut.time)
  while end > start and would_hide(readings, end, cuts) { end -= 1 }
  end
}

pub spec fn has_pair(readings: [Reading], before: Reading, after: Reading) -> Bool {
  any at in 1..readings.size { readings[at - 1] == before and readings[at] == after }
}

// The readings and the cuts are both in order of time.
pub fn cut_up(readings: [Reading], cuts: [Cut]) -> List<Stretch> {
  // No reading is lost, repeated or moved.
  claim identical(result.flat_map(it => it.readings), readings)
  claim if in_order(readings) {
    every stretch in result { in_order(stretch.readings) }
  }

  // Each cut opens a stretch, and ends the one before it.
  claim result.size == cuts.size + 1 and result[0].opened_by is none
  claim every at, cut in cuts { result[at + 1].opened_by == cut }
  claim if in_order(readings) {
    every at in 1..result.size { is_cut_between(result[at - 1], result[at]) }
  }

  // Wherever the cuts are, none comes between two readings as the tire goes flat, apart from a
  // sudden drop from a wild start.
  claim every at in 1..readings.size {
    if took_half(readings[at - 1], readings[at]) {
      (is_second_with_air(at, readings[at])
          and any cut in cuts { cut.steps_down_from(readings[0]) })
        or any stretch in result { has_pair(stretch.readings, readings[at - 1], readings[at]) }
    }
  }

  // Nor does one come at a big step, unless that's a sudden drop or ends an overfill.
  claim every at in 1..readings.size {
    if is_big_step(readings[at - 1], readings[at]) {
      any cut in cuts { cut.steps_down_from(readings[at - 1]) }
        or any stretch in result { has_pair(stretch.readings, readings[at - 1], readings[at]) }
    }
  }

  var stretches = List<Stretch>(), opened_by: Cut? = none, start = 0
  for cut in cuts {
    invariant if opened_by is some(last) { opens(last, readings, start, cuts) }

    end = find_end(readings, start, cut, cuts)
    stretches.push(Stretch { opened_by, readings: readings[start..end] })
    opened_by = cut
    start = end
  }

  stretches.push(Stretch { opened_by, readings: readings[start..] })
  stretches
}
