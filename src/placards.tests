fn read_all(rows: [Str], header: Str = "vehicle,wheel,pressure_kpa") -> Placards {
  var placards = Placards {}, reader = PlacardSheet.new(header)
  for row in rows {
    (place, placard) = reader.read_row(row)
    placards.add(place, placard)
  }

  placards
}

fn front_left() -> Place { Place { vehicle: "van", wheel: "FL" } }

test "a wheel takes the row that names both, else its vehicle, else its wheel, else neither" {
  first = each(0..=4)
  rows = ["van,fl,210", "van,,220", ",FL,230", ",,240", "van,FR,250", "Van,FL,260", ",RR,270"]
  placards = read_all(if each(false, true) { rows[first..].reversed() } else { rows[first..] })
  expect placards.find(front_left()) == [210_000, 220_000, 230_000, 240_000].get(first)
}

test "the columns may be in any order, and the pressure in any unit" {
  expect read_all(["FL,2.4,van"], "wheel,pressure_bar,vehicle").find(front_left()) == 240_000
  expect read_all(["35,,,rear"], "Pressure_PSI,wheel,vehicle,notes").find(front_left()) == 241_316
  header = each("vehicle,wheel", "wheel,pressure_kpa", "vehicle,wheel,pressure_kpa,pressure_psi")
  expect read_all([], header) fails BadLine { .. }
}

test "a row may be repeated, but not with another pressure" {
  expect read_all(["van,FL,240", "van,fl,240.0"]).find(front_left()) == 240_000
  expect read_all(["van,FL,240", ",,250", "van,fl,241"]) fails BadLine { .. }
  expect read_all([",,240", ",,250"]) fails BadLine { .. }
}

test "a pressure has to be one that a tire could hold" {
  expect read_all([each(",,0", ",,-5", ",,-50", ",,", ",,NaN", ",,2001", ",240")]) fails BadLine {
    ..,
  }
}
