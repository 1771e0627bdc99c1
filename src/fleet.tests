// A sensor's history, as it moves between wheels and vehicles.
import server/scenarios
import ./helpers/commands { any_wheel, run_on, with_tool }
import ./helpers/garage { Event, Schedule, Van, at_room_temperature, on_day }
import ./helpers/logs { header }
import ./helpers/surveying { courses, leaking, surveyed }

fn heard(hour: Int, vehicle: Str, wheel: Str) -> Reading {
  Reading {
    time: Moment.epoch() + hour * 1h,
    place: Frozen.of(Place { vehicle, wheel }),
    pressure: 240_000,
    temperature: 293_150,
  }
}

test "a history follows its sensor through a rotation and onto another vehicle" {
  var fleet = Fleet.new()
  fleet.add("B", heard(1, "van", "RL"))
  fleet.add("A", heard(9, "bus", "RR"))
  fleet.add("A", heard(1, "van", "FL"))
  fleet.add("A", heard(6, "van", "RL"))
  fleet.add("B", heard(5, "van", "FL"))
  fleet.add("A", heard(5, "van", "RL"))
  fleet.add("A", heard(5, "van", "RL"))

  expect fleet.sensors() == ["A", "B"]
  expect fleet.history("A").size == 4
  route = stays(fleet.history("A")).map(stay => {
    "{stay.place.vehicle} {stay.place.wheel} for {(stay.to - stay.from) / 1h}"
  })

  expect route == ["van FL for 0", "van RL for 1", "bus RR for 0"]
}

test "a tire that's lent for an afternoon isn't taken for a shared id" {
  expect rival_vehicles([heard(0, "van", "FL"), heard(2, "bus", "FL"), heard(6, "van", "FL")])
    is none
}

test "an id that two vehicles use is noticed" {
  history = List.filled_by(10, at => heard(at * 12, if at % 2 == 0 { "van" } else { "bus" }, "FL"))
  expect rival_vehicles(history) is some(("van", "bus"))
}

test "a spare that two vehicles pass to and fro every few days isn't taken for a shared id" {
  history = List.filled_by(10, at => heard(at * 48, if at % 2 == 0 { "van" } else { "bus" }, "FL"))
  expect rival_vehicles(history) is none
}

test "a tire that passes through the shop between vehicles isn't taken for a shared id" {
  var history = List<Reading>()
  for move in 0..5 {
    history.push(heard(2400 * move, "van {move}", "FL"))
    history.push(heard(2400 * move + 2, "shop", "FL"))
    history.push(heard(2400 * move + 4, "van {move + 1}", "FL"))
  }

  expect rival_vehicles(history) is none
}

type Vehicles = Int where 2 <= it <= 12
type Hours = Int where 1 <= it <= 30

test "vehicles that take turns with an id are rivals only if each has it back within a day" (
  vehicles: Vehicles,
  apart: Hours,
) {
  history = List.filled_by(5 * vehicles, at => heard(at * apart, "van {at % vehicles}", "FL"))
  expect (rival_vehicles(history) is not none) == (vehicles * apart <= 24)
}

test "a leak goes with its sensor, and a rotation changes nothing about it" {
  story: List<(F64, Int, Event)> = [(20.0, 0, :leak(0.5))]
  van = Van { seed: each(0..3), schedule: each(Schedule.all), story }
  rotated = Van { ..van, story: story + [(25.5, 0, :swap_wheels(3)), (25.5, 1, :swap_wheels(2))] }
  expect leaking(rotated) == ["A"]

  moved = surveyed(rotated.histories())[0]
  stayed = courses(surveyed(van.histories())[0])
  expect moved.stays.map(stay => stay.place.wheel) == ["FL", "RR"]
  expect courses(moved).map(it => (it.began, it.rate.round()))
    == stayed.map(it => (it.began, it.rate.round()))
}

test "a blowout isn't lost to a fuller reading with the same time" with scenarios {
  rows: List<Text> = [
    "2026-09-19 07:00,van,FL,A,240,20\n",
    each("2026-09-20 07:01,van,FL,A,240,20\n", "2026-09-20 07:01,van,FL,A,241,20\n", ""),
    "2026-09-20 07:02,van,{each("FL", "RR")},A,240,20\n",
    "2026-09-20 07:02,van,FL,A,0,20\n",
  ]

  expected = """
    1 tire on 1 vehicle, 2026-09-19 to 2026-09-20

    Work list
    VEHICLE  WHEEL  SENSOR  HEARD       PRESSURE  PLACARD  LOW BY  WHY
    van      FL     A       2026-09-20  0 kPa     240 kPa  now     LOW, leaking

    """
  log = header + rows.join("")
  with_tool(() => {
    expect run_on(log, placards: any_wheel).stdout == expected
    expect run_on(log).stdout.contains("OPEN")
  })
}

data Tied { kpa: u8, half_degrees: u8, is_spare: Bool }

test "of the readings at a sensor's last time, the one with the least air is its last" (
  earlier: List<u8>,
  tied: (Tied, List<Tied>),
) {
  history = at_room_temperature(1m, earlier.first_items(50).map(kpa => Int(kpa)))
  time = on_day(0.0) + each(59m, 2h)
  last = ([tied.0][..] + tied.1).map(it => Reading {
    time,
    place: Frozen.of(reading.Place {
      vehicle: "van",
      wheel: if it.is_spare { "SPARE" } else { "FL" },
    }),
    pressure: 1000 * Int(it.kpa),
    temperature: 253_150 + 500 * Int(it.half_degrees),
  })

  least = last.map(it => it.air()).min() else panic("there's a last reading")
  tire = surveyed([history + last])[0]
  sample = tire.last_sample()
  expect sample.time < time or sample.air() == least
  expect last.any(it => it.air() == least and it.place == tire.last_stay().place)
}
