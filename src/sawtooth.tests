import ./helpers/garage { at_room_temperature }
import ./helpers/surveying { surveyed, surveyed_daily }

// Each list is a tire's daily readings. This says what each of the first tire's stretches showed.
fn stretches(tires: [List<Int>]) -> Text {
  words = surveyed_daily(tires)[0].findings.map(it => {
    if it.leak is not none { "leak" } else if it.steady_count > 0 { "steady" } else { "-" }
  })

  words.join(" ")
}

fn teeth() -> List<Int> { [240, 238, 236, 234, 232].repeat(4) }
fn small_teeth() -> List<Int> { [240, 239, 238, 237, 236].repeat(4) }
fn level() -> List<Int> { [240].repeat(20) }

test "a sawtooth may start and stop" {
  expect stretches([teeth() + level()]) == "leak leak leak leak steady"
  expect stretches([level() + teeth()]) == "leak leak leak leak"
}

test "small teeth are no leak, and are steady only once they stop" {
  expect stretches([small_teeth()]) == "-"
  expect stretches([small_teeth() + level()]) == "- steady"
}

test "small teeth don't hide the leak that they add up to" {
  expect stretches([List.filled_by(40, at => 240 - 2 * at + 3 * (at / 3))]) == "leak"
}

test "top-ups that give back only some of the air are refills too" {
  expect stretches([List.filled_by(20, at => 240 - 2 * at + 7 * (at / 5))]) == "leak leak leak leak"
}

test "teeth that all the tires share are no leak, but aren't steady" {
  expect stretches(List.filled(each(2..=4), teeth())) == "-"
  expect stretches([teeth(), teeth(), teeth(), level()]) == "leak leak leak leak"
}

test "a companion that's going flat is no excuse" {
  expect stretches([teeth(), List.filled_by(20, at => 240 - 3 * at)]) == "leak leak leak leak"
}

test "a companion that was seldom heard, or had moved to another vehicle, is no excuse for teeth" {
  expect stretches([teeth(), teeth()[..5]]) == "leak leak leak leak"

  bus = Frozen.of(reading.Place { vehicle: "bus", wheel: "FL" })
  history = at_room_temperature(day, teeth())
  moved = history[..1] + history[1..].map(it => Reading { ..it, place: bus })
  expect surveyed([history, moved])[0].findings.map(it => it.leak is not none) == [true].repeat(4)
}

test "a top-up every second day shows if the falls take over 1% of the air" {
  expect stretches([[240, 232].repeat(8)]) == List.filled(8, "leak").join(" ")
  expect stretches([[240, 236].repeat(20)]) == "-"
  expect stretches([[240, 238].repeat(20)]) == "steady"
}

test "a coarse sensor that goes to and fro, or one that wanders, is steady" {
  expect stretches([[241, 241, 241, 234, 234, 234, 234].repeat(8)]) == "steady"
  expect stretches([[240, 242, 243, 241, 239, 237, 238].repeat(8)]) == "steady"
}

test "teeth that go with the temperature are no leak, even if the sensor misses a quarter of it" {
  var history = at_room_temperature(day, [240].repeat(42))
  for at, edit it in history {
    it.pressure = 341_325 * (293_150 - 6000 * (at % 7)) / 293_150 - 101_325
    it.temperature = 293_150 - 4500 * (at % 7)
  }

  expect surveyed([history])[0].findings.all(it => it.leak is none)
}

test "a leak isn't steady because the weather has the same teeth" {
  millikelvins_a_day = each(-2000, 2000)
  var history = at_room_temperature(day, [240].repeat(42))
  for at, edit it in history {
    it.temperature = 293_150 + millikelvins_a_day * (at % 7)
    it.pressure = (341_325 - 1200 * (at % 7)) * it.temperature / 293_150 - 101_325
  }

  expect surveyed([history])[0].findings.all(it => it.steady_count == 0)
}
