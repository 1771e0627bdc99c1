import ./helpers/garage { Event, Schedule, Van, on_day, reading_at }
import ./helpers/surveying { all_day, exactly_at, surveyed }

// Day 39 has a hard frost, and day 5 is mild.
fn lowest_on(date: Int, story: [(F64, Int, Event)], vehicle: Str = "van") -> Lowest? {
  van = Van { seed: each(0..3), schedule: each(Schedule.all), story }
  find_lowest(surveyed(van.histories()), Complaint { when: all_day(date), vehicle })
}

fn blame(date: Int, story: [(F64, Int, Event)]) -> (Text, Cause) {
  lowest = lowest_on(date, story) else panic("no readings")
  (lowest.sensor, lowest.cause())
}

expect blame(39, []).1 == :cold
expect blame(5, []).1 == :nothing_low
expect blame(39, [(30.0, 2, :leak(0.6))]) == ("C", :leak)
expect blame(39, [(45.0, 2, :leak(0.6))]).1 == :cold
expect blame(51, [(45.4, 1, :let_out(15.0))]) == ("B", :short_of_air)
expect lowest_on(70, []) is none
expect lowest_on(39, [], vehicle: "bus") is none

test "a leaking tire is blamed, though it spends most of the log lower still" {
  // By day 15 it has lost a third of its pressure.
  expect blame(15, [(1.0, 2, :leak(2.0))]) == ("C", :leak)
}

type Day = Int where 0 <= it <= 30
type Percent = Int where 1 <= it <= 5

test "a tire that has leaked a fifth of its pressure is blamed, whatever came before or after" (
  seed: u8,
  schedule: Schedule,
  began: Day,
  percent: Percent,
  days_after: u8,
) {
  // A percent of the air is 1.4% of a car tire's pressure.
  date = began + 18.ceil_div(percent)
  story = [(F64(began) + 0.5, 2, Event.leak(F64(percent)))]
  van = Van { seed: Int(seed), schedule, days: date + 2 + Int(days_after) / 2, story }
  when = all_day(date)
  lowest = find_lowest(surveyed(van.histories()), Complaint { when, vehicle: "van" })
  expect lowest.map(it => (it.sensor, it.cause())) == (Text("C"), Cause.leak)
}

// A sensor's reading, so many hours after the light.
data Heard { hours: Offset, lost_kpa: Loss }

type Offset = Int where -14 <= it <= 14
type Loss = Int where 0 <= it <= 8  // This is too little to be a step or a glitch.

test "each tire is judged by its readings within an hour of a light, or else within 12" (
  tires: (List<Heard>, List<Heard>, List<Heard>),
) {
  var all = List<List<Reading>>(), losses = List<Int>()
  usual = garage.at_room_temperature(24h, [240].repeat(100))
  time = on_day(101.0)
  for drawn in [tires.0, tires.1, tires.2] {
    heard = Map.of(drawn, it => (it.hours, it)).values()
    all.push(
      usual + heard.map(it => reading_at(time + it.hours * 1h, 240_000 - 1000 * it.lost_kpa))
    )

    most_hours = if heard.any(it => it.hours.abs() <= 1) { 1 } else { 12 }
    for it in heard {
      if it.hours.abs() <= most_hours { losses.push(it.lost_kpa) }
    }
  }

  complaint = Complaint { when: exactly_at(time), vehicle: "van" }
  expect find_lowest(surveyed(all), complaint).map(it => it.shortfall() / 1000) == losses.max()
}
