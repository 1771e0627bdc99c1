fn heard(hour: Int, vehicle: Str, wheel: Str) -> Reading {
  Reading {
    time: Moment.epoch() + hour * 1h,
    place: Frozen.of(Place { vehicle, wheel }),
    pressure: 240_000,
    temperature: 293_150,
  }
}

test "a history follows its sensor through a rotation and onto another vehicle" {
  var fleet = Fleet.new()
  fleet.add("B", heard(1, "van", "RL"))
  fleet.add("A", heard(9, "bus", "RR"))
  fleet.add("A", heard(1, "van", "FL"))
  fleet.add("A", heard(6, "van", "RL"))
  fleet.add("B", heard(5, "van", "FL"))
  fleet.add("A", heard(5, "van", "RL"))
  fleet.add("A", heard(5, "van", "RL"))

  expect fleet.sensors() == ["A", "B"]
  expect fleet.history("A").size == 4
  route = stays(fleet.history("A")).map(stay => {
    "{stay.place.vehicle} {stay.place.wheel} for {(stay.to - stay.from) / 1h}"
  })

  expect route == ["van FL for 0", "van RL for 1", "bus RR for 0"]
}

test "a tire that's lent for an afternoon isn't taken for a shared id" {
  expect rival_vehicles([heard(0, "van", "FL"), heard(2, "bus", "FL"), heard(6, "van", "FL")])
    is none
}

test "an id that two vehicles use is noticed" {
  history = List.filled_by(10, at => heard(at * 12, if at % 2 == 0 { "van" } else { "bus" }, "FL"))
  expect rival_vehicles(history) is some(("van", "bus"))
}

test "but not a spare that they pass to and fro every few days" {
  history = List.filled_by(10, at => heard(at * 48, if at % 2 == 0 { "van" } else { "bus" }, "FL"))
  expect rival_vehicles(history) is none
}

test "nor a tire that passes through the shop each time that it changes vehicles" {
  var history = List<Reading>()
  for move in 0..5 {
    history.push(heard(2400 * move, "van {move}", "FL"))
    history.push(heard(2400 * move + 2, "shop", "FL"))
    history.push(heard(2400 * move + 4, "van {move + 1}", "FL"))
  }

  expect rival_vehicles(history) is none
}

type Vehicles = Int where 2 <= it <= 12
type Hours = Int where 1 <= it <= 30

test "vehicles that take turns with an id are rivals only if each has it back within a day" (
  vehicles: Vehicles,
  apart: Hours,
) {
  history = List.filled_by(5 * vehicles, at => heard(at * apart, "van {at % vehicles}", "FL"))
  expect (rival_vehicles(history) is not none) == (vehicles * apart <= 24)
}
