// What a warning light is put down to.
import server/scenarios
import ./helpers/commands { by_vehicle, by_wheel, run_on, with_tool }
import ./helpers/garage { Event, Schedule, Van, date_of, on_day, reading_at }
import ./helpers/logs { falling, header, levels, rows_of, silence, sound, van_log }
import ./helpers/surveying { all_day, exactly_at, surveyed }

// Day 39 has a hard frost, and day 5 is mild.
fn lowest_on(date: Int, story: [(F64, Int, Event)], vehicle: Str = "van") -> Lowest? {
  van = Van { seed: each(0..3), schedule: each(Schedule.all), story }
  find_lowest(surveyed(van.histories()), Complaint { when: all_day(date), vehicle })
}

fn blame(date: Int, story: [(F64, Int, Event)]) -> (Text, Cause) {
  lowest = lowest_on(date, story) else panic("no readings")
  (lowest.sensor, lowest.cause())
}

expect blame(39, []).1 == :cold
expect blame(5, []).1 == :nothing_low
expect blame(39, [(30.0, 2, :leak(0.6))]) == ("C", :leak)
expect blame(39, [(45.0, 2, :leak(0.6))]).1 == :cold
expect blame(51, [(45.4, 1, :let_out(15.0))]) == ("B", :short_of_air)
expect lowest_on(70, []) is none
expect lowest_on(39, [], vehicle: "bus") is none

test "a leaking tire is blamed, though it spends most of the log lower still" {
  // By day 15 it has lost a third of its pressure.
  expect blame(15, [(1.0, 2, :leak(2.0))]) == ("C", :leak)
}

type Day = Int where 0 <= it <= 30
type Percent = Int where 1 <= it <= 5

test "a tire that has leaked a fifth of its pressure is blamed, whatever came before or after" (
  seed: u8,
  schedule: Schedule,
  began: Day,
  percent: Percent,
  days_after: u8,
) {
  // A percent of the air is 1.4% of a car tire's pressure.
  date = began + 18.ceil_div(percent)
  story = [(F64(began) + 0.5, 2, Event.leak(F64(percent)))]
  van = Van { seed: Int(seed), schedule, days: date + 2 + Int(days_after) / 2, story }
  when = all_day(date)
  lowest = find_lowest(surveyed(van.histories()), Complaint { when, vehicle: "van" })
  expect lowest.map(it => (it.sensor, it.cause())) == (Text("C"), Cause.leak)
}

// A sensor's reading, so many hours after the light.
data Heard { hours: Offset, lost_kpa: Loss }

type Offset = Int where -14 <= it <= 14
type Loss = Int where 0 <= it <= 8  // This is too little to be a step or a glitch.

test "each tire is judged by its readings within an hour of a light, or else within 12" (
  tires: (List<Heard>, List<Heard>, List<Heard>),
) {
  var all = List<List<Reading>>(), losses = List<Int>()
  usual = garage.at_room_temperature(24h, [240].repeat(100))
  time = on_day(101.0)
  for drawn in [tires.0, tires.1, tires.2] {
    heard = Map.of(drawn, it => (it.hours, it)).values()
    all.push(
      usual + heard.map(it => reading_at(time + it.hours * 1h, 240_000 - 1000 * it.lost_kpa))
    )

    most_hours = if heard.any(it => it.hours.abs() <= 1) { 1 } else { 12 }
    for it in heard {
      if it.hours.abs() <= most_hours { losses.push(it.lost_kpa) }
    }
  }

  complaint = Complaint { when: exactly_at(time), vehicle: "van" }
  expect find_lowest(surveyed(all), complaint).map(it => it.shortfall() / 1000) == losses.max()
}

test "a warning light isn't put down to a tire that had moved to another vehicle" with scenarios {
  moved = "2026-08-01 07:00,van,RR,C,240,20\n2026-09-02 07:00,bus,RR,C,100,20\n"
  log = van_log(sound(3)) + moved
  with_tool(() => {
    record = "2026-09-02,warning-light,van\n"
    expect run_on(log, record, columns: by_vehicle).stdout.ends_with("no tire was unusually low\n")
  })
}

test "a warning light is put down to the low tire, though it missed a transmission" with scenarios {
  kpas = falling(3.0, 31).flat_map(kpa => [kpa, kpa])[..61] + silence(1)
  log = van_log(kpas, companions: 3, hours: [7, 9])
  expected = """
    4 tires on 1 vehicle, 2026-09-01 to 2026-10-01

    Leak episodes
    VEHICLE  WHEEL  SENSOR  BEGAN          RATE         LOWEST   REFILLS  STATE
    van      FL     A       by 2026-09-01  3.0 kPa/day  150 kPa  0        OPEN, fell until 2026-10-01

    Warning lights
    VEHICLE  DATE        LOWEST TIRE  READING           CAUSE
    van      2026-10-01  FL A         150 kPa at 20 °C  LEAK: 150 kPa when adjusted, usually 240 kPa

    """
  record = "2026-10-01 09:00,warning-light,van\n"
  with_tool(() => {
    expect run_on(log, record, columns: by_vehicle).stdout == expected
  })
}

test "a warning light after the drops is put down to their leak" with scenarios {
  log = van_log(levels([(240, 20), (210, 7), (180, 7)]) + [177.0, 174.0, 171.0][..each(0, 3)])
  record = "{each("2026-09-23", "2026-09-30")},warning-light,van\n"
  with_tool(() => {
    expect run_on(log, record, columns: by_vehicle).stdout.contains("  LEAK: ")
  })
}

test "a light with no leak is put down to the cold, to a tire that's short of air, or to nothing"
    with scenarios {
  // Day 10 has a frost.
  celsius = [20].repeat(10) + [-10] + [20].repeat(19)
  log = header
    + rows_of("van,FL,A", sound(10) + [204.0] + sound(19), celsius: celsius)
    + rows_of("van,FR,B", sound(5) + [239.0] + sound(4) + [205.1] + sound(19), celsius: celsius)
    + rows_of("van,RL,C", sound(10) + [205.1] + levels([(240, 13), (205, 6)]), celsius: celsius)
    + rows_of("van,RR,D", sound(10) + [205.1] + sound(19), celsius: celsius)
  record = [40, 26, 10, 5].map(date => "{date_of(date)},warning-light,van,,\n").join("")
  expected = """
    4 tires on 1 vehicle, 2026-09-01 to 2026-09-30

    No leaks were found.

    Sudden drops that went no further (was air let out?)
    VEHICLE  WHEEL  SENSOR  DATE        PRESSURE
    van      RL     C       2026-09-25  240 kPa to 205 kPa

    Warning lights
    VEHICLE  DATE        LOWEST TIRE  READING            CAUSE
    van      2026-09-06  FR B         239 kPa at 20 °C   no tire was unusually low
    van      2026-09-11  FL A         204 kPa at -10 °C  cold: 239 kPa when adjusted, usually 240 kPa
    van      2026-09-27  RL C         205 kPa at 20 °C   short of air, with no leak: 205 kPa when adjusted, usually 240 kPa
    van      2026-10-11  -            -                  can't tell, since there are no readings then

    """
  with_tool(() => {
    expect run_on(log, record, columns: by_wheel).stdout == expected
  })
}
