import ./cuts { Cause, cut_up }
import ./helpers/garage { Build, Schedule, Van, at_room_temperature, on_day }

fn pieces(apart: Duration, kpas: [Int]) -> List<(Cause?, Int)> {
  samples = Samples { readings: at_room_temperature(apart, kpas), noise_margin: 0 }
  cut_up(samples.readings, find_cuts(samples)).map(it => (it.opened_by?.cause, it.readings.size))
}

fn cuts_of_first_tire(van: Van) -> List<Cut> { find_cuts(samples.take_samples(van.histories()[0])) }

test "a history is cut at each top-up" {
  expect pieces(day, [240, 230, 220, 240, 230, 240]) == [(none, 3), (:top_up, 2), (:top_up, 1)]
  expect pieces(day, [240, 238, 243]) == [(none, 3)]
  expect pieces(day, []) == [(none, 0)]
}

test "a step down is a cut only if the pressure then stays there" {
  expect pieces(day, [260, 260, 240, 240, 239, 240]) == [(none, 2), (:drop, 4)]
  expect pieces(day, [260, 260, 240, 230, 220, 210]) == [(none, 6)]
  expect pieces(day, [260, 254, 248, 242, 225, 225, 225, 225]) == [(none, 8)]
  expect pieces(day, [260, 260, 240, 240]) == [(none, 4)]
}

test "a tire that goes flat wasn't just let down" {
  expect pieces(day, [240, 240, 0, 0, 0, 0, 0]) == [(none, 7)]
}

test "a leak across a gap in the log isn't a drop" {
  readings = at_room_temperature(day, List.filled_by(60, at => 240 - at))
  expect find_cuts(Samples { readings: readings[..5] + readings[25..], noise_margin: 0 }) == []
}

test "overfilling and bleeding back is one top-up" {
  expect pieces(1h, [200, 200, 280] + [240].repeat(80)) == [(none, 3), (:top_up, 80)]
}

test "but a drop to far below where the top-up began isn't a bleed" {
  expect pieces(1h, [216, 216, 240, 240] + [130].repeat(80))
    == [(none, 2), (:top_up, 2), (:drop, 80)]
}

type Kpa = Int where 160 <= it <= 280
type Hours = Int where 1 <= it <= 6

test "a tire that ends up plainly lower has a sudden drop, whatever air it got on the way" (
  before: Kpa,
  after: Kpa,
  hours_full: Hours,
) {
  found = pieces(1h, [before, before] + [300].repeat(hours_full) + [after].repeat(80))
  causes = found.filter_map(it => it.0)
  if after <= before - 10 { expect causes == [:top_up, :drop] }
  if after >= before and hours_full <= 3 { expect causes == [:top_up] }
}

test "frost and driving make no cuts" {
  van = Van { seed: each(0..10), schedule: each(Schedule.all), build: each(Build.all) }
  expect cuts_of_first_tire(van) == []
}

test "a top-up and a bleed are placed between the right readings, warm or cold" {
  hour = each(0.1, 0.5, 0.68)
  van = Van {
    seed: each(0..3),
    schedule: each(Schedule.all),
    build: each(Build.all),
    story: [(10.0 + hour, 0, :let_out(8.0)), (30.0 + hour, 0, :fill)],
  }

  [drop, top_up] = cuts_of_first_tire(van) else panic("expected two cuts")
  expect drop.cause is :drop and drop.since < on_day(10.0 + hour) <= drop.time
  expect top_up.cause is :top_up and top_up.since < on_day(30.0 + hour) <= top_up.time
}
