// These tests run the real main on a simulated machine.
import random
import server/scenarios { CommandResult, run_command, write_file }
import ./helpers/commands { any_wheel, by_vehicle, job_rows, jumbled, refused, run_on, with_tool }
import ./helpers/garage { busy_van }
import ./helpers/logs { Level, falling, header, levels, rows_of, sound, van_log }

const good_row = "2026-03-01 08:00,van,FL,A,240,20\n"

test "the order of the rows, and rows that are given twice, make no difference" with scenarios {
  var rows = busy_van().rows(), rng = random.new(each(0..3))

  // These clash with rows that have the same time and sensor.
  rows.append(rows[..40].map(row => row.replace(",FL,", ",SPARE,")))
  in_order = header + rows.join("")
  rng.shuffle(edit rows)
  with_tool(() => {
    write_file("one", header + rows[..400].join(""))
    write_file("two", header + rows[300..].join(""))
    expect run_command("two one") == run_command("-", input: in_order)
  })
}

test "a sensor is followed to another vehicle and log, and the first log sets the units"
    with scenarios {
  in_psi = header.replace("kpa", "psi") + "2026-03-03 08:00,bus,RR,a,29,20\n"
  with_tool(() => {
    write_file("earlier", header + good_row)
    expect run_command("- earlier", input: in_psi).stdout.lines()[4]
      == "bus      RR (was van FL)  A       by 2026-03-01  2.88 psi/day  29.0 psi  0        OPEN, fell until 2026-03-03"
  })
}

test "input that can't be used is refused" with scenarios {
  with_tool(() => {
    write_file("log", "{header}\n{good_row}2026-03-01 09:00,van,FL,A,,20\n")
    expect run_command("log")
      == refused(1, `log:4: pressure_kpa is "", which isn't a tire's pressure`)
    expect run_command("-", input: each("", header)) == refused(1, "there are no readings")
    expect run_command("missing") == refused(2, `"missing": no such file or folder`)
    expect run_command("").exit_code == 2
  })
}

test "bad rows can be skipped, but not a bad header" with scenarios {
  with_tool(() => {
    clean = run_command("-", input: header + good_row)
    expect run_command("- --skip-bad-rows", input: "{header}junk\n{good_row}\"junk\n")
      == CommandResult { stdout: clean.stdout, stderr: "slow-leaks: skipped 2 bad rows\n" }
    expect run_command("- --skip-bad-rows", input: header.replace("wheel", "axle") + good_row)
      == refused(1, "-:1: there's no column called wheel")
  })
}

test "an id that two vehicles use is refused" with scenarios {
  var log: Text = header
  for hour in 10..20 {
    for vehicle in ["bus", "van"] { log.add("2026-03-01 {hour}:00,{vehicle},FL,1,240,20\n") }
  }

  with_tool(() => {
    expect run_command("-", input: log) == refused(1, "bus and van both keep reporting sensor 1")
  })
}

test "a service record that can't be used is refused" with scenarios {
  with_tool(() => {
    write_file("log", header + good_row)
    expect run_command("log --service -", input: "time,event,sensor\n2026-03-01,repair,Z\n")
      == refused(1, "the job on 2026-03-01 is for sensor Z, which the logs don't have")
    expect run_command(
      "log --service -",
      input: "time,event,vehicle,wheel\n2026-03-01,repair,van,RR\n",
    ) == refused(1, "the job on 2026-03-01 is for a tire on van RR, which the logs don't have")
    expect run_command("log --service -", input: "time,sensor\n")
      == refused(1, "-:1: there's no column called event")
  })
}

type Happening = heard(is_a: Bool, level: Level, is_warm: Bool) | repair | top_up | light

const record_header = "time,event,vehicle,sensor\n"

// Returns the rows of a log and of a service record. Each happening comes some hours after the
// last.
fn story_rows(story: [(u8, Happening)]) -> (List<Text>, List<Text>) {
  var log: List<Text> = [good_row], record = List<Text>(), now = garage.on_day(0.0)
  for (hours, happening) in story {
    now += Int(hours) * 1h
    match happening {
      :heard(is_a, level, is_warm) => {
        log.push(
          "{now},van,FL,{if is_a { "A" } else { "B" }},{level.kpa},{if is_warm { 50 } else { 20 }}\n"
        )
      }
      :repair => record.push("{time.date(now)},repair,,A\n")
      :top_up => record.push("{now},top-up,,A\n")
      :light => record.push("{now},warning-light,van,\n")
    }
  }

  (log, record)
}

test "any story can be told" (story: List<(u8, Happening)>) with scenarios {
  (log, record) = story_rows(story)
  with_tool(() => {
    write_file("log", header + log.join(""))
    for command in ["log --service -", "log --service - --history"] {
      printed = run_command(command, input: record_header + record.join(""))
      expect printed.exit_code == 0
        and not printed.stdout.contains("NaN")
        and not printed.stdout.contains("inf")
    }
  })
}

test "any story is told the same if its log and its record are jumbled" (
  story: List<(u8, Happening)>,
  seed: u8,
) with scenarios {
  // With the shorter waits, jobs and readings often share a day or a moment.
  divisor = each(1, 32)
  (log, record) = story_rows(story.map(((hours, happening)) => (hours / u8(divisor), happening)))
  var rng = random.new(Int(seed))
  with_tool(() => {
    write_file("log", header + log.join(""))
    write_file("record", record_header + record.join(""))
    write_file("log2", header + jumbled(log, edit rng))
    write_file("record2", record_header + jumbled(record, edit rng))
    for option in ["", " --history"] {
      expect run_command("log2 --service record2{option}")
        == run_command("log --service record{option}")
    }

    // Each day that has a listed repair gets one verdict.
    repaired = Set.of(record.filter(row => row.contains("repair")))
    expect run_command("log --service record --history").stdout.count("repair") == repaired.size
  })
}

const example_log: [u8] = embed "../examples/readings.csv"
const example_record: [u8] = embed "../examples/service.csv"
const example_report: [u8] = embed "../examples/report.txt"
const example_placards: [u8] = embed "../examples/placards.csv"
const example_work_list: [u8] = embed "../examples/work-list.txt"

test "the README's example" with scenarios {
  with_tool(() => {
    write_file("record", example_record)
    expect run_command("- --service record", input: example_log).stdout.bytes == example_report

    write_file("placards", example_placards)
    expect run_command("- --service record --due placards", input: example_log).stdout.bytes
      == example_work_list
  })
}

test "weather that cools all week and then warms is no leak" with scenarios {
  celsius = [20, 18, 16, 14, 12, 10, 8]
  kpas = celsius.map(it => (3413.25 * (F64(it) + 273.15) / 293.15 - 1013.25).round() / 10.0)
  log = header
    + rows_of("van,FL,A", kpas.repeat(9), celsius: celsius)
    + rows_of("van,FR,B", kpas.repeat(9), celsius: celsius)
  with_tool(() => {
    expect run_on(log).stdout
      == "2 tires on 1 vehicle, 2026-09-01 to 2026-11-02\n\nNo leaks were found.\n"
  })
}

test "a flat tire isn't refilled by the cool of each night" with scenarios {
  hours = List.filled_by(24, hour => hour)
  celsius = hours.map(hour => 2 * (hour - 12).abs())
  log = header
    + rows_of("van,FL,A", sound(240), hours)
    + rows_of("van,FL,A", [0.0].repeat(240), hours, first: 10, celsius: celsius)
  with_tool(() => {
    expect run_on(log).stdout.contains("  0        OPEN, fell until 2026-09-1")
  })
}

test "a blowout in a log's last hour is a leak" with scenarios {
  var log = van_log(sound(10))
  for minute in 5..60 by 5 {
    log.add("2026-09-10 07:{minute.zero_pad(2)},van,FL,A,{if minute < 35 { 250 } else { 0 }},30\n")
  }

  with_tool(() => {
    expect run_on(log).stdout.ends_with("OPEN, fell until 2026-09-10\n")
  })
}

test "a sensor that rounds to 0.1 bar doesn't make leaks out of mild weather" with scenarios {
  // The tire keeps 235 kPa at 20 °C, so it reads 2.3 bar below that, 2.4 above, and either at it.
  celsius = [22, 21, 19, 18, 19, 21, 20, 20]
  bars = [2.4, 2.4, 2.3, 2.3, 2.3, 2.4, 2.4, 2.3]
  log = header.replace("kpa", "bar") + rows_of("van,FL,A", bars, [0], celsius: celsius)
  with_tool(() => {
    expect run_on(log).stdout.ends_with("No leaks were found.\n")
  })
}

test "a short log's leak isn't taken for its sensor's noise" with scenarios {
  with_tool(() => {
    expect run_on(van_log(falling(3.4, 7) + sound(6))).stdout
      .ends_with("3.4 kPa/day  220 kPa  1        OPEN, refilled 2026-09-08 but not shown steady\n")
  })
}

test "a van that comes down a mountain on its log's last day has no leaks" with scenarios {
  hours = List.filled_by(24, hour => hour)
  kpas = [255.0].repeat(20 * 24 + 14) + sound(10)
  log = header
    + ["FL,A", "FR,B", "RL,C", "RR,D"].map(it => rows_of("van,{it}", kpas, hours)).join("")
  with_tool(() => {
    expect run_on(log).stdout.ends_with("No leaks were found.\n")
  })
}

test "a tire that keeps stepping down has a leak" with scenarios {
  log = van_log(levels([(240, 7), (200, 7), (160, 7), (120, 7), (80, 7)]))
  expected = """
    2 tires on 1 vehicle, 2026-09-01 to 2026-10-05

    Leak episodes
    VEHICLE  WHEEL  SENSOR  BEGAN             RATE         LOWEST  REFILLS  STATE
    van      FL     A       about 2026-09-07  7.3 kPa/day  80 kPa  0        OPEN, fell until 2026-09-29

    """
  history = """
    Sensor A
    2026-09-01  first heard on van FL
    2026-09-07  began to leak, 7.3 kPa/day, down to 80 kPa on 2026-09-29
    2026-10-05  last heard

    """
  with_tool(() => {
    expect run_on(log).stdout == expected
    expect run_on(log, options: "--sensor A").stdout == history
  })
}

test "a repair closes a drop leak" with scenarios {
  log = van_log(levels([(240, 7), (210, 7), (180, 7), (240, 24)]))
  expected = """
    2 tires on 1 vehicle, 2026-09-01 to 2026-10-15

    Leak episodes
    VEHICLE  WHEEL  SENSOR  BEGAN             RATE         LOWEST   REFILLS  STATE
    van      FL     A       about 2026-09-07  7.5 kPa/day  180 kPa  1        closed, steady from 2026-09-22

    Repairs
    VEHICLE  WHEEL  SENSOR  DATE        RESULT
    van      FL     A       2026-09-22  held, steady for 23 days

    """
  with_tool(() => { expect run_on(log, "2026-09-22,repair,A").stdout == expected })
}

test "drops are no leak if a top-up parts them, or if three tires share them" with scenarios {
  var log = van_log(levels([(240, 7), (200, 7), (240, 7), (200, 7)]))
  for tire in ["ute,FL,C", "ute,FR,D", "ute,RL,E"] {
    log.add(rows_of(tire, levels([(240, 7), (220, 14), (200, 7)])))
  }

  expected = """
    5 tires on 2 vehicles, 2026-09-01 to 2026-09-28

    No leaks were found.

    Sudden drops that went no further (was air let out?)
    VEHICLE  WHEEL  SENSOR  DATE        PRESSURE
    van      FL     A       2026-09-08  240 kPa to 200 kPa
    van      FL     A       2026-09-22  240 kPa to 200 kPa
    ute      FL     C       2026-09-08  240 kPa to 220 kPa
    ute      FL     C       2026-09-22  220 kPa to 200 kPa
    ute      FR     D       2026-09-08  240 kPa to 220 kPa
    ute      FR     D       2026-09-22  220 kPa to 200 kPa
    ute      RL     E       2026-09-08  240 kPa to 220 kPa
    ute      RL     E       2026-09-22  220 kPa to 200 kPa

    """
  with_tool(() => { expect run_on(log).stdout == expected })
}

test "drops fail a repair, unless it had 14 steady days first" with scenarios {
  (days, result) = each(
    (7, "DID NOT HOLD, losing 7.5 kPa/day about 2026-09-17"),
    (20, "held, steady for 18 days, then a new leak about 2026-09-30"),
  )

  log = van_log(falling(3.0, 10) + levels([(240, days), (210, 7), (180, 30)]))
  with_tool(() => {
    printed = run_on(log, "2026-09-11,repair,A").stdout
    expect printed.ends_with("  {result}\n")
    expect printed.count("OPEN") == 1 and printed.count("closed") == result.count("held")
  })
}

test "a slow leak on either side of the drops is in their episode" with scenarios {
  // The three lose 20, 70 and 20 kPa, in ten days each.
  after = falling(2.0, 11).map(kpa => kpa - 90.0)
  log = van_log(falling(2.0, 11) + levels([(220, 5), (185, 9), (150, 5)]) + after)
  with_tool(() => {
    expect run_on(log).stdout
      .ends_with("by 2026-09-01  3.7 kPa/day  130 kPa  0        OPEN, fell until 2026-10-11\n")
  })
}

test "a wild first reading is a sudden drop, unless it leaves the tire under 100 kPa"
    with scenarios {
  log = van_log(levels([(637, 1), (240, 39)])) + rows_of("van,RL,C", levels([(240, 1), (90, 39)]))
  expected = """
    3 tires on 1 vehicle, 2026-09-01 to 2026-10-10

    Leak episodes
    VEHICLE  WHEEL  SENSOR  BEGAN          RATE           LOWEST  REFILLS  STATE
    van      RL     C       by 2026-09-01  150.0 kPa/day  90 kPa  0        OPEN, fell until 2026-09-02

    Sudden drops that went no further (was air let out?)
    VEHICLE  WHEEL  SENSOR  DATE        PRESSURE
    van      FL     A       2026-09-02  637 kPa to 240 kPa

    """
  with_tool(() => { expect run_on(log).stdout == expected })
}

test "a work list can't be asked for with a history" with scenarios {
  with_tool(() => {
    write_file("log", header + good_row)
    printed = run_command("log --due - {each("--history", "--sensor A")}", input: any_wheel)
    expect printed.exit_code == 2 and printed.stdout.is_empty()
    expect printed.stderr.contains("--due can't go with --history or --sensor")
  })
}

// Tire A is repaired on September 10, and then reads this much at 07:00 on some days.
fn flat_mornings(kpa: F64, is_flat: fn(Int) -> Bool) -> Text {
  days = List.filled_by(40, date => {
    if date < 10 {
      [240.0 - 3.0 * F64(date); 2]
    } else {
      [if is_flat(date) { kpa } else { 240.0 }, 240.0]
    }
  })

  van_log(days.flat_map(it => it[..]), companions: 3, hours: [7, 17])
}

test "a tire that's flat every morning is leaking" with scenarios {
  log = flat_mornings(each(1.0, 0.0, -5.0), date => date > 10)
  expected = """
    4 tires on 1 vehicle, 2026-09-01 to 2026-10-10

    Work list
    VEHICLE  WHEEL  SENSOR  HEARD       PRESSURE  PLACARD  LOW BY      WHY
    van      FL     A       2026-10-10  240 kPa   240 kPa  2026-10-10  leaking

    """
  with_tool(() => {
    expect run_on(log, job_rows("repair", [9]), placards: any_wheel).stdout == expected
    expect run_on(log, job_rows("repair", [9])).stdout.contains("DID NOT HOLD")
  })
}

test "but a lone zero is a glitch" with scenarios {
  expected = """
    4 tires on 1 vehicle, 2026-09-01 to 2026-10-10

    Leak episodes
    VEHICLE  WHEEL  SENSOR  BEGAN          RATE         LOWEST   REFILLS  STATE
    van      FL     A       by 2026-09-01  3.0 kPa/day  213 kPa  1        closed, steady from 2026-09-11

    Repairs
    VEHICLE  WHEEL  SENSOR  DATE        RESULT
    van      FL     A       2026-09-10  held, steady for 29 days

    """
  log = flat_mornings(0.0, date => date is 15 | 31)
  with_tool(() => {
    expect run_on(log, job_rows("repair", [9])).stdout == expected
  })
}

test "a blowout isn't lost to a fuller reading with the same time" with scenarios {
  rows: List<Text> = [
    "2026-09-19 07:00,van,FL,A,240,20\n",
    each("2026-09-20 07:01,van,FL,A,240,20\n", "2026-09-20 07:01,van,FL,A,241,20\n", ""),
    "2026-09-20 07:02,van,{each("FL", "RR")},A,240,20\n",
    "2026-09-20 07:02,van,FL,A,0,20\n",
  ]

  expected = """
    1 tire on 1 vehicle, 2026-09-19 to 2026-09-20

    Work list
    VEHICLE  WHEEL  SENSOR  HEARD       PRESSURE  PLACARD  LOW BY  WHY
    van      FL     A       2026-09-20  0 kPa     240 kPa  now     LOW, leaking

    """
  log = header + rows.join("")
  with_tool(() => {
    expect run_on(log, placards: any_wheel).stdout == expected
    expect run_on(log).stdout.contains("OPEN")
  })
}

// Tire A is heard at 07:00, 08:00 and 09:00 for 20 days. It steps down on September 11.
fn let_out(kpas: [F64; 3]) -> Text {
  van_log([kpas[0]].repeat(30) + kpas + [kpas[2]].repeat(27), companions: 3, hours: [7, 8, 9])
}

test "air that's let out over two hours is one sudden drop" with scenarios {
  expected = """
    4 tires on 1 vehicle, 2026-09-01 to 2026-09-20

    No leaks were found.

    Sudden drops that went no further (was air let out?)
    VEHICLE  WHEEL  SENSOR  DATE        PRESSURE
    van      FL     A       2026-09-11  280 kPa to 240 kPa

    """
  with_tool(() => {
    expect run_on(let_out([280.0, 260.0, 240.0])).stdout == expected
  })
}

test "but it's a leak if the steps together take half the pressure" with scenarios {
  with_tool(() => {
    expect run_on(let_out([280.0, 200.0, 120.0])).stdout
      .ends_with("1920.0 kPa/day  120 kPa  0        OPEN, fell until 2026-09-11\n")
  })
}

test "a warning light in the middle of a let-out goes by the reading then" with scenarios {
  record = "2026-09-11 07:30,warning-light,van\n"
  log = let_out([280.0, 200.0, 120.0])
  with_tool(() => {
    expect run_on(log, record, columns: by_vehicle).stdout
      .ends_with("200 kPa at 20 °C  LEAK: 200 kPa when adjusted, usually 280 kPa\n")
  })
}
