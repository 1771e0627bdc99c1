// The command line and the files that it names.
import random
import server/scenarios { CommandResult, run_command, write_file }
import ./helpers/commands { any_wheel, by_wheel, jumbled, refused, run_on, with_tool }
import ./helpers/garage { busy_van, date_of }
import ./helpers/logs { Level, header, rows_of, sound, van_log }

const good_row = "2026-03-01 08:00,van,FL,A,240,20\n"

test "the order of the rows, and rows that are given twice, make no difference" with scenarios {
  var rows = busy_van().rows(), rng = random.new(each(0..3))

  // These clash with rows that have the same time and sensor.
  rows.append(rows[..40].map(row => row.replace(",FL,", ",SPARE,")))
  in_order = header + rows.join("")
  rng.shuffle(edit rows)
  with_tool(() => {
    write_file("one", header + rows[..400].join(""))
    write_file("two", header + rows[300..].join(""))
    expect run_command("two one") == run_command("-", input: in_order)
  })
}

test "a sensor is followed to another vehicle and log, and the first log sets the units"
    with scenarios {
  in_psi = header.replace("kpa", "psi") + "2026-03-03 08:00,bus,RR,a,29,20\n"
  with_tool(() => {
    write_file("earlier", header + good_row)
    expect run_command("- earlier", input: in_psi).stdout.lines()[4]
      == "bus      RR (was van FL)  A       by 2026-03-01  2.88 psi/day  29.0 psi  0        OPEN, fell until 2026-03-03"
  })
}

test "an episode runs on through logs that have different columns and units" with scenarios {
  rows = List.filled_by(11, at => "a,68,{32.5 - 0.5 * F64(at)},rr,bus,{date_of(5 + at)} 07:00\n")
  later = "sensor,temperature_f,pressure_psi,wheel,vehicle,time\n" + rows.join("")
  expected = """
    1 tire on 2 vehicles, 2026-09-01 to 2026-09-16

    Leak episodes
    VEHICLE  WHEEL            SENSOR  BEGAN          RATE          LOWEST    REFILLS  STATE
    bus      RR (was van FL)  A       by 2026-09-01  0.48 psi/day  27.5 psi  0        OPEN, fell until 2026-09-16

    """
  with_tool(() => {
    write_file("van", van_log([241.316, 237.869, 234.422, 230.974, 227.527], companions: 0))
    expect run_command("- van", input: later) == CommandResult { stdout: expected }
  })
}

test "input that can't be used is refused" with scenarios {
  with_tool(() => {
    write_file("log", "{header}\n{good_row}2026-03-01 09:00,van,FL,A,,20\n")
    expect run_command("log")
      == refused(1, `log:4: pressure_kpa is "", which isn't a tire's pressure`)
    expect run_command("-", input: each("", header)) == refused(1, "there are no readings")
    expect run_command("missing") == refused(2, `"missing": no such file or folder`)
    expect run_command("").exit_code == 2
  })
}

test "bad rows can be skipped, but not a bad header" with scenarios {
  with_tool(() => {
    clean = run_command("-", input: header + good_row)
    expect run_command("- --skip-bad-rows", input: "{header}junk\n{good_row}\"junk\n")
      == CommandResult { stdout: clean.stdout, stderr: "slow-leaks: skipped 2 bad rows\n" }
    expect run_command("- --skip-bad-rows", input: header.replace("wheel", "axle") + good_row)
      == refused(1, "-:1: there's no column called wheel")
  })
}

test "a skipped row leaves no mark on the report's dates" with scenarios {
  bad = "2026-09-02 08:00,van,FL,A,,20\n2026-09-04 07:00,van,FL,A,240,151\n"
  with_tool(() => {
    expect run_on(van_log(sound(3), companions: 3) + bad, options: "--skip-bad-rows")
      == CommandResult {
        stdout: "4 tires on 1 vehicle, 2026-09-01 to 2026-09-03\n\nNo leaks were found.\n",
        stderr: "slow-leaks: skipped 2 bad rows\n",
      }
  })
}

test "an id that two vehicles use is refused" with scenarios {
  var log: Text = header
  for hour in 10..20 {
    for vehicle in ["bus", "van"] { log.add("2026-03-01 {hour}:00,{vehicle},FL,1,240,20\n") }
  }

  with_tool(() => {
    expect run_command("-", input: log) == refused(1, "bus and van both keep reporting sensor 1")
  })
}

test "an id that changes vehicles every half hour is refused" with scenarios {
  hours = [10, 11, 12, 13, 14, 15]
  on_van = rows_of("van,FL,A", sound(6), hours).replace(":00:00", ":30:00")
  with_tool(() => {
    expect run_on(header + rows_of("bus,FL,A", sound(6), hours) + on_van)
      == refused(1, "bus and van both keep reporting sensor A")
  })
}

test "a job on a wheel that has no sensor is refused" with scenarios {
  with_tool(() => {
    expect run_on(
      van_log(sound(3), companions: 3),
      "2026-09-02,repair,van,SPARE,",
      columns: by_wheel,
    ) == refused(1, "the job on 2026-09-02 is for a tire on van SPARE, which the logs don't have")
  })
}

test "a service record that can't be used is refused" with scenarios {
  with_tool(() => {
    write_file("log", header + good_row)
    expect run_command("log --service -", input: "time,event,sensor\n2026-03-01,repair,Z\n")
      == refused(1, "the job on 2026-03-01 is for sensor Z, which the logs don't have")
    expect run_command(
      "log --service -",
      input: "time,event,vehicle,wheel\n2026-03-01,repair,van,RR\n",
    ) == refused(1, "the job on 2026-03-01 is for a tire on van RR, which the logs don't have")
    expect run_command("log --service -", input: "time,sensor\n")
      == refused(1, "-:1: there's no column called event")
  })
}

type Happening = heard(is_a: Bool, level: Level, is_warm: Bool) | repair | top_up | light

const record_header = "time,event,vehicle,sensor\n"

// Returns the rows of a log and of a service record. Each happening comes some hours after the
// last.
fn story_rows(story: [(u8, Happening)]) -> (List<Text>, List<Text>) {
  var log: List<Text> = [good_row], record = List<Text>(), now = garage.on_day(0.0)
  for (hours, happening) in story {
    now += Int(hours) * 1h
    match happening {
      :heard(is_a, level, is_warm) => {
        log.push(
          "{now},van,FL,{if is_a { "A" } else { "B" }},{level.kpa},{if is_warm { 50 } else { 20 }}\n"
        )
      }
      :repair => record.push("{time.date(now)},repair,,A\n")
      :top_up => record.push("{now},top-up,,A\n")
      :light => record.push("{now},warning-light,van,\n")
    }
  }

  (log, record)
}

test "any story gets a report and a history" (story: List<(u8, Happening)>) with scenarios {
  (log, record) = story_rows(story)
  with_tool(() => {
    write_file("log", header + log.join(""))
    for command in ["log --service -", "log --service - --history"] {
      printed = run_command(command, input: record_header + record.join(""))
      expect printed.exit_code == 0
        and not printed.stdout.contains("NaN")
        and not printed.stdout.contains("inf")
    }
  })
}

test "any story gets the same answers if its log and its record are jumbled" (
  story: List<(u8, Happening)>,
  seed: u8,
) with scenarios {
  // With the shorter waits, jobs and readings often share a day or a moment.
  divisor = each(1, 32)
  (log, record) = story_rows(story.map(((hours, happening)) => (hours / u8(divisor), happening)))
  var rng = random.new(Int(seed))
  with_tool(() => {
    write_file("log", header + log.join(""))
    write_file("record", record_header + record.join(""))
    write_file("log2", header + jumbled(log, edit rng))
    write_file("record2", record_header + jumbled(record, edit rng))
    for option in ["", " --history"] {
      expect run_command("log2 --service record2{option}")
        == run_command("log --service record{option}")
    }

    // Each day that has a listed repair gets one verdict.
    repaired = Set.of(record.filter(row => row.contains("repair")))
    expect run_command("log --service record --history").stdout.count("repair") == repaired.size
  })
}

const example_log: [u8] = embed "../examples/readings.csv"
const example_record: [u8] = embed "../examples/service.csv"
const example_report: [u8] = embed "../examples/report.txt"
const example_placards: [u8] = embed "../examples/placards.csv"
const example_work_list: [u8] = embed "../examples/work-list.txt"

test "the README's example" with scenarios {
  with_tool(() => {
    write_file("record", example_record)
    expect run_command("- --service record", input: example_log).stdout.bytes == example_report

    write_file("placards", example_placards)
    expect run_command("- --service record --due placards", input: example_log).stdout.bytes
      == example_work_list
  })
}

test "a work list can't be asked for with a history" with scenarios {
  with_tool(() => {
    write_file("log", header + good_row)
    printed = run_command("log --due - {each("--history", "--sensor A")}", input: any_wheel)
    expect printed.exit_code == 2 and printed.stdout.is_empty()
    expect printed.stderr.contains("--due can't go with --history or --sensor")
  })
}
