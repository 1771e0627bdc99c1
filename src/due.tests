// Which tires are on the work list, why, and in what order.
import random
import server/scenarios { CommandResult, run_command }
import ./helpers/commands { any_wheel, by_wheel, jumbled, refused, run_on, with_tool }
import ./helpers/garage { date_of }
import ./helpers/logs { Level, falling, header, levels, rows_of, sound }

const noon: [Int; 1] = [12]

test "nothing is due for a cold morning, just 80% or just 7 quiet days" with scenarios {
  rows: List<Text> = [
    rows_of("van,FL,A", sound(19), noon),
    "2026-09-20 12:00,van,FL,A,188,-25\n",
    rows_of("van,FR,B", levels([(192, 19)]), noon),
    rows_of("van,RL,C", sound(13), noon),
  ]

  log = header + rows.join("")
  with_tool(() => {
    expect run_on(log, placards: any_wheel) == CommandResult {
      stdout: "3 tires on 1 vehicle, 2026-09-01 to 2026-09-20\n\nNothing is due.\n",
    }
  })
}

// The cells of each row of a work list, from the column `from` on.
fn work_cells(listed: CommandResult, from: Int = 0) -> List<Text> {
  listed.stdout.lines()[4..].map(line => {
    line.split_text("  ").filter(it => not it.is_blank()).map(it => it.trim())[from..].join("|")
  })
}

test "a tire is low just under 80% in psi, and silent by dates and not by hours" with scenarios {
  log = header.replace("kpa", "psi") + """
    2026-09-09 00:00,van,FL,A,23.9,20
    2026-09-09 00:00,van,FR,B,24,20
    2026-09-01 23:59,van,RL,C,30,20
    2026-09-02 00:00,van,RR,D,30,20
    """
  with_tool(() => {
    expect work_cells(run_on(log, placards: "vehicle,wheel,pressure_psi\n,,30\n")) == [
      "van|FL|A|2026-09-09|23.9 psi|30.0 psi|now|LOW",
      "van|RL|C|2026-09-01|30.0 psi|30.0 psi|-|silent",
    ]
  })
}

test "an open episode is leaking unless a repair followed its last leak" with scenarios {
  (jobs, later, why) = each<(Str, List<F64>, Str)>(
    ("", [], "leaking"),
    ("2026-09-11,top-up,,,A", sound(5), "leaking"),
    ("2026-09-11,repair,,,A", falling(3.0, 8), "leaking"),
    ("2026-09-11,repair,,,A", sound(5), "repair unproven"),
    ("2026-09-11,repair,,,A\n2026-09-14,top-up,,,A", sound(5), "repair unproven"),
    ("2026-09-20,repair,,,A", [], "repair unproven"),
    ("2026-09-10,repair,,,A", levels([(140, 5)]), "LOW, repair unproven"),
  )

  with_tool(() => {
    listed = run_on(
      header + rows_of("van,FL,A", falling(3.0, 10) + later, noon),
      jobs,
      columns: by_wheel,
      placards: any_wheel,
    )
    expect work_cells(listed, from: 7) == [why]
  })
}

test "a replaced tire is listed only if its episode is open, and a rotation replaces nothing"
    with scenarios {
  rows = [
    rows_of("bus,FL,A", falling(4.0, 15), noon),
    rows_of("bus,FR,B", sound(15), noon),
    rows_of("bus,RL,C", sound(30), noon),
    rows_of("van,FL,D", sound(10), noon),
    rows_of("van,RL,E", sound(15), noon),
    rows_of("van,FL,E", sound(15), noon, first: 15),
    rows_of("bus,FL,N", sound(15), noon, first: 15),
    rows_of("bus,FR,M", sound(15), noon, first: 15),
  ]

  log = header + rows.join("")
  with_tool(() => {
    expect work_cells(run_on(log, placards: any_wheel)) == [
      "van|FL|D|2026-09-10|240 kPa|240 kPa|-|silent",
      "bus|FL|A|2026-09-15|184 kPa|240 kPa|-|replaced, episode still open",
    ]
  })
}

test "only a sensor that's new to the vehicle, and comes after the last reading, replaces a tire"
    with scenarios {
  // Tire A is low, and is last heard on day 4. These are B's wheels on days 0, 2, 4, 6 and 8.
  (route, is_replaced) = each<([Str; 5], Bool)>(
    (["bus,FL", "bus,FL", "bus,FL", "van,FL", "van,FL"], true),
    (["bus,FL", "bus,FL", "bus,FL", "van,FL", "van,RR"], true),
    (["bus,FL", "bus,FL", "van,FL", "van,FL", "van,FL"], false),
    (["bus,FL", "bus,FL", "bus,FL", "van,RR", "van,FL"], false),
    (["van,FL", "bus,FL", "bus,FL", "van,FL", "van,FL"], false),
  )

  var rows: List<Text> = [rows_of("van,FL,A", levels([(150, 5)]), noon)]
  for at, place in route {
    rows.push(rows_of("{place},B", sound(1), noon, first: 2 * at))
  }

  log = header + rows.join("")
  with_tool(() => {
    expect run_on(log, placards: any_wheel).stdout.contains("Nothing is due.") == is_replaced
  })
}

test "LOW BY goes by the unrounded rate of the episode or its latest leak, whichever is faster"
    with scenarios {
  (kpas, low_by) = each<(List<F64>, Str)>(
    (falling(2.0, 20) + falling(4.0, 8), "2026-10-03"),  // 20 kPa to go, at 4 a day
    (falling(4.0, 11) + falling(2.0, 11), "2026-10-01"),  // 28 kPa to go, at 3 a day
    (falling(0.84, 41), "2026-10-28"),  // 14.4 kPa to go, which would take a day more at 0.8
    (levels([(240, 6), (225, 4), (210, 10)]), "2026-09-23"),  // 18 kPa to go, at 6 a day
    (falling(2.0, 25), "2026-09-25"),  // It's at just 80%.
  )

  with_tool(() => {
    listed = run_on(
      header + rows_of("van,FL,A", kpas, noon) + rows_of("van,FR,B", sound(kpas.size), noon),
      placards: any_wheel,
    )
    expect work_cells(listed, from: 6) == ["{low_by}|leaking"]
  })
}

test "LOW BY may be past, and may fall on the stroke of midnight" with scenarios {
  kpa_a_day = each(1, 2, 3, 4)
  rows = [
    rows_of("van,FL,A", falling(F64(kpa_a_day), 36 / kpa_a_day), [0]),
    rows_of("van,FR,B", sound(60), [0]),
  ]
  log = header + rows.join("")
  with_tool(() => {
    expect work_cells(run_on(log, placards: any_wheel), from: 6)
      == ["{date_of(48 / kpa_a_day)}|leaking, silent"]
  })
}

test "a top-up puts off the date, a repair takes it away, and one that held clears the tire"
    with scenarios {
  rows = [
    rows_of("a,FL,A", falling(2.0, 20) + falling(4.0, 8), noon),
    rows_of("b,FL,C", falling(2.0, 24) + sound(4), noon),
    rows_of("c,FL,E", falling(2.0, 24) + sound(4), noon),
    rows_of("d,FL,G", falling(3.0, 10) + sound(18), noon),
    rows_of("e,FL,I", falling(3.0, 28), noon),
  ] + ["a,FR,B", "b,FR,D", "c,FR,F", "d,FR,H", "e,FR,J"].map(it => rows_of(it, sound(28), noon))

  jobs = """
    2026-09-25,top-up,b,FL,
    2026-09-25,repair,c,FL,
    2026-09-11,repair,d,FL,
    2026-09-28 16:00,repair,e,FL,
    """
  log = header + rows.join("")
  with_tool(() => {
    expect work_cells(run_on(log, jobs, columns: by_wheel, placards: any_wheel)) == [
      "e|FL|I|2026-09-28|159 kPa|240 kPa|now|LOW, repair unproven",
      "a|FL|A|2026-09-28|212 kPa|240 kPa|2026-10-03|leaking",
      "b|FL|C|2026-09-28|240 kPa|240 kPa|2026-10-22|leaking",
      "c|FL|E|2026-09-28|240 kPa|240 kPa|-|repair unproven",
    ]
  })
}

test "the work list has the most urgent vehicle first, with all of its tires" with scenarios {
  rows = [
    rows_of("bus,FL,A", falling(2.0, 20), noon),
    rows_of("bus,FR,B", sound(20), noon),
    rows_of("bus,RL,C", sound(12), noon),
    rows_of("car,FL,D", falling(3.0, 20), noon),
    rows_of("car,FR,E", sound(20), noon),
    rows_of("cab,FL,F", falling(2.0, 12), noon),
    rows_of("cab,FR,G", sound(20), noon),
    rows_of("van,FL,H", sound(20), noon),
    rows_of("van,FR,I", falling(1.0, 20), noon),
    rows_of("van,RL,J", levels([(155, 20)]), noon),
  ]

  expected = """
    10 tires on 4 vehicles, 2026-09-01 to 2026-09-20

    Work list
    VEHICLE  WHEEL  SENSOR  HEARD       PRESSURE  PLACARD  LOW BY      WHY
    van      RL     J       2026-09-20  155 kPa   240 kPa  now         LOW
    van      FR     I       2026-09-20  221 kPa   240 kPa  2026-10-19  leaking
    car      FL     D       2026-09-20  183 kPa   240 kPa  now         LOW, leaking
    bus      FL     A       2026-09-20  202 kPa   240 kPa  2026-09-25  leaking
    bus      RL     C       2026-09-12  240 kPa   240 kPa  -           silent
    cab      FL     F       2026-09-12  218 kPa   240 kPa  2026-09-25  leaking, silent

    """
  log = header + rows.join("")
  with_tool(() => {
    expect run_on(log, placards: any_wheel) == CommandResult { stdout: expected }
  })
}

test "low tires go by their share of the placard where they were last heard" with scenarios {
  rows = [
    rows_of("van,FL,A", levels([(230, 10)]), noon),
    rows_of("van,RL,A", levels([(230, 10)]), noon, first: 10),
    rows_of("van,RL,B", levels([(230, 10)]), noon),
    rows_of("van,FL,B", levels([(230, 10)]), noon, first: 10),
  ]
    + ["cab,FL,C", "cab,RL,D", "car,FL,E", "car,RL,F"].map(
      it => rows_of(it, levels([(190, 20)]), noon)
    )

  placards = "wheel,pressure_bar,vehicle\n,2.4,\nRL,2.8,\nrl,3.0,van\n,2.2,cab\n,7.6,lorry\n"
  log = header + rows.join("")
  with_tool(() => {
    expect work_cells(run_on(log, placards: placards)) == [
      "car|RL|F|2026-09-20|190 kPa|280 kPa|now|LOW",
      "car|FL|E|2026-09-20|190 kPa|240 kPa|now|LOW",
      "van|RL|A|2026-09-20|230 kPa|300 kPa|now|LOW",
    ]
  })
}

test "ties go by vehicle, wheel and sensor, whatever the hour at which tires get low"
    with scenarios {
  kpas = each(levels([(150, 12)]), falling(2.0, 12))
  rows = [
    rows_of("van,FL,A", kpas, [8]),
    rows_of("bus,FR,B", kpas, noon),
    rows_of("bus,FL,D", kpas, noon),
    rows_of("bus,FL,C", kpas, noon),
    rows_of("bus,RL,E", sound(12), noon),
  ]

  log = header + rows.join("")
  with_tool(() => {
    expect work_cells(run_on(log, placards: any_wheel), from: 2).map(it => Text(it[..1]))
      == ["C", "D", "B", "A"]
  })
}

test "placards that can't be used are refused" with scenarios {
  rows = [rows_of("van,FL,A", sound(3), noon), rows_of("van,RR,B", sound(3), noon)]
  log = header + rows.join("")
  with_tool(() => {
    expect run_on(log, placards: "vehicle,wheel,pressure_kpa\nvan,FL,240\n")
      == refused(1, "placards.csv has no placard for van RR")
    expect run_on(log, placards: "") == refused(1, "placards.csv has no placard for van FL")
    expect run_on(log, placards: "vehicle,wheel,pressure_kpa\nvan,,240\nvan,,250\n") == refused(
      1,
      "placards.csv:3: an earlier row gives another pressure for this vehicle and wheel",
    )
    expect run_command("log.csv --due - --skip-bad-rows", input: "{any_wheel}\nbus,,0\n")
      == refused(1, `-:4: pressure_kpa is "0", which isn't above 0`)
    expect run_command("log.csv --due missing") == refused(2, `"missing": no such file or folder`)
  })
}

type Sensor = a | b | c | d
type Vehicle = bus | van
type Wheel = fl | rr
type Wait = Int where 0 <= it <= 4

data Sighting { sensor: Sensor, vehicle: Vehicle, wheel: Wheel, level: Level }

type Deed = heard(Sighting) | repair(Sensor) | top_up(Sensor)

// Returns the sightings with their days, and the rows of the service record. Each deed comes an
// even number of days after the last, so that no id seems to be used by two vehicles.
fn fleet_story(deeds: [(Wait, Deed)]) -> (List<(Int, Sighting)>, List<Text>) {
  var seen = Sensor.all.map(sensor => {
    (Int(sensor), Sighting { sensor, vehicle: :van, wheel: :fl, level: :full })
  })

  var record = List<Text>(), today = 6
  for (wait, deed) in deeds {
    today += 2 * wait
    date = date_of(today)
    match deed {
      :heard(it) => {
        seen.retain(((when, other)) => when != today or other.sensor != it.sensor)
        seen.push((today, it))
      }
      :repair(sensor) => record.push("{date},repair,,,{sensor}\n")
      :top_up(sensor) => record.push("{date},top-up,,,{sensor}\n")
    }
  }

  (seen, record)
}

// Works out WHY from README.md's words, with "open" for either reason that an open episode gives.
fn model_why(seen: [(Int, Sighting)], sensor: Sensor, is_open: Bool) -> Text {
  (heard, last) = seen.last_where(it => it.1.sensor == sensor) else panic("each is heard")
  is_replaced = seen.any(((when, other)) => {
    when > heard
      and (other.vehicle, other.wheel) == (last.vehicle, last.wheel)
      and not seen.any(((before, it)) => {
        before < when and it.sensor == other.sensor and it.vehicle == other.vehicle
      })
  })

  if is_replaced {
    return if is_open { "replaced, episode still open" } else { "" }
  }

  var why = List<Text>()
  if last.level.kpa < if last.vehicle is :bus { 225 } else { 200 } { why.push("LOW") }
  if is_open { why.push("open") }
  if seen.any(it => it.0 > heard + 7) { why.push("silent") }
  why.join(", ")
}

test "the work list has just the tires that are due, however the rows are jumbled" (
  deeds: List<(Wait, Deed)>,
  seed: u8,
) with scenarios {
  (seen, record) = fleet_story(deeds)
  rows = seen.map(((when, it)) => {
    rows_of("{it.vehicle},{it.wheel},{it.sensor}", [F64(it.level.kpa)], noon, first: when)
  })

  placards: List<Text> = [",,250\n", ",FL,240\n", "van,,250\n", "bus,,281.25\n"]
  heading = "vehicle,wheel,pressure_kpa\n"
  var rng = random.new(Int(seed))
  log = header + rows.join("")
  with_tool(() => {
    // The line break has a service record written even if there are no jobs.
    listed =
      run_on(log, record.join("") + "\n", columns: by_wheel, placards: heading + placards.join(""))
    report = run_on(log, record.join("") + "\n", columns: by_wheel).stdout
    var expected = List<Text>()
    for sensor in Sensor.all {
      id = sensor.name.upper_ascii()
      is_open = report.lines().any(it => it.contains("  {id}  ") and it.contains("OPEN"))
      why = model_why(seen, sensor, is_open)
      if not why.is_empty() { expected.push("{id} {why}") }
    }

    cells = if listed.stdout.ends_with("Nothing is due.\n") { [] } else { work_cells(listed) }
    found = cells.map(row => {
      [_, _, id, _, _, _, _, why] = row.split('|').list() else panic("a row has eight cells")
      "{id} {why.replace("leaking", "open").replace("repair unproven", "open")}"
    })

    expect found.sorted() == expected
    expect listed == run_on(
      header + jumbled(rows, edit rng),
      jumbled(record, edit rng) + "\n",
      columns: by_wheel,
      placards: heading + jumbled(placards, edit rng),
    )
  })
}
