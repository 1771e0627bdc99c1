// The report's sections, their order and their words.
import server/scenarios { CommandResult }
import ./helpers/commands { by_vehicle, by_wheel, run_on, with_tool }
import ./helpers/garage { Van, busy_van }
import ./helpers/logs { header, levels, rows_of, silence, sound }

test "the report lists each episode, with the open ones first" with scenarios {
  // In truth C lost 1.7 kPa a day from October 31, and A lost 3.4 from September 11.
  expected = """
    4 tires on 1 vehicle, 2026-09-01 to 2026-11-19

    Leak episodes
    VEHICLE  WHEEL        SENSOR  BEGAN             RATE         LOWEST   REFILLS  STATE
    van      RL           C       about 2026-10-30  1.6 kPa/day  196 kPa  0        OPEN, fell until 2026-11-19
    van      RR (was FL)  A       about 2026-09-10  3.1 kPa/day  205 kPa  2        closed, steady from 2026-10-01

    Sudden drops that went no further (was air let out?)
    VEHICLE  WHEEL  SENSOR  DATE        PRESSURE
    van      FR     B       2026-10-06  235 kPa to 213 kPa

    """
  with_tool(() => {
    expect run_on(header + busy_van().rows().join("")) == CommandResult { stdout: expected }
  })
}

test "a sound van has nothing to report" with scenarios {
  with_tool(() => {
    expect run_on(header + Van {}.rows().join("")).stdout
      == "4 tires on 1 vehicle, 2026-09-01 to 2026-10-30\n\nNo leaks were found.\n"
  })
}

test "the fastest open leak is listed first" with scenarios {
  var log: Text = header
  for (sensor, kpa) in [("A", 220), ("B", 180), ("C", 200)] {
    log.add("2026-03-01 08:00,van,FL,{sensor},240,20\n2026-03-02 08:00,van,FL,{sensor},{kpa},20\n")
  }

  with_tool(() => {
    expect run_on(log).stdout.lines()[4..].map(row => row.words().list()[2]) == ["B", "C", "A"]
  })
}

test "the report says whether each repair held" with scenarios {
  record = """
    2026-10-01,repair,van,RR,
    2026-09-21 10:00,repair,,,A
    2026-09-05,repair,,,C
    2026-11-15,repair,,,D
    """
  expected = """
    Repairs
    VEHICLE  WHEEL        SENSOR  DATE        RESULT
    van      RL           C       2026-09-05  held, steady for 54 days, then a new leak about 2026-10-30
    van      RR (was FL)  A       2026-09-21  DID NOT HOLD, losing 3.1 kPa/day by 2026-09-21
    van      RR           A       2026-10-01  held, steady for 49 days
    van      FL           D       2026-11-15  can't tell yet, needs 14 steady days without more air
    """
  log = header + busy_van().rows().join("")
  with_tool(() => {
    expect run_on(log, record, columns: by_wheel).stdout.split_text("\n\n").get(2) == expected
  })
}

test "the report explains each warning light" with scenarios {
  record = """
    2026-09-05,warning-light,van
    2026-09-20 07:10,warning-light,van
    2026-10-31,warning-light,van
    2026-09-20,warning-light,bus
    """
  expected = """
    Warning lights
    VEHICLE  DATE        LOWEST TIRE  READING            CAUSE
    bus      2026-09-20  -            -                  can't tell, since there are no readings then
    van      2026-09-05  FL A         230 kPa at 12 °C   no tire was unusually low
    van      2026-09-20  FL A         178 kPa at -9 °C   LEAK: 208 kPa when adjusted, usually 243 kPa
    van      2026-10-31  RL C         188 kPa at -16 °C  cold: 228 kPa when adjusted, usually 241 kPa

    """
  log = header + Van { days: 80, story: busy_van().story[..5] }.rows().join("")
  with_tool(() => {
    expect run_on(log, record, columns: by_vehicle).stdout.split_text("\n\n").last() == expected
  })
}

test "a drop is listed with both pressures, though a job and a big step come next" with scenarios {
  log = header
    + rows_of("van,FL,A", sound(4) + [140.0] + silence(6) + levels([(100, 2)]))
    + rows_of("van,FR,B", sound(5) + silence(6) + sound(2))
  with_tool(() => {
    expect run_on(log, "2026-09-09,repair,A").stdout.contains("2026-09-05  240 kPa to 140 kPa\n")
  })
}
