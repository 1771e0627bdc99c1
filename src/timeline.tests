// A tire's printed history.
import server/scenarios
import ./helpers/commands { by_wheel, refused, run_on, with_tool }
import ./helpers/garage { busy_van }
import ./helpers/logs { first_leak, header, rows_of, sound }

test "a tire's history has its moves, top-ups, repairs and leaks" with scenarios {
  expected = """
    Sensor A
    2026-09-01  first heard on van FL
    2026-09-10  began to leak, 3.0 kPa/day, down to 205 kPa on 2026-09-21
    2026-09-21  top-up, 205 kPa to 247 kPa
    2026-09-21  already leaking, 3.1 kPa/day, down to 209 kPa on 2026-09-30
    2026-09-26  moved to van RR
    2026-10-01  repair, 209 kPa to 248 kPa
    2026-10-01  steady for 49 days
    2026-11-19  last heard

    """
  with_tool(() => {
    (log, repair) = (header + busy_van().rows().join(""), "2026-10-01,repair,A")
    expect run_on(log, repair, "--sensor a").stdout == expected
    expect run_on(log, repair, "--history").stdout.starts_with("{expected}\nSensor B\n")
    expect run_on(log, options: "--sensor Z") == refused(1, "the logs don't have sensor Z")
  })
}

test "a leak runs on through a rotation, and the repair of the new wheel ends it" with scenarios {
  log = header
    + rows_of("van,FL,A", first_leak()[..15])
    + rows_of("van,RR,A", first_leak()[15..] + sound(20), first: 15)
    + rows_of("van,FR,B", sound(40))
    + rows_of("van,RL,C", sound(40))
    + rows_of("van,RR,D", sound(15))
    + rows_of("van,FL,D", sound(25), first: 15)
  expected = """
    Sensor A
    2026-09-01  first heard on van FL
    2026-09-06  began to leak, 3.0 kPa/day, down to 198 kPa on 2026-09-20
    2026-09-16  moved to van RR
    2026-09-21  repair, 198 kPa to 240 kPa
    2026-09-21  steady for 19 days
    2026-10-10  last heard

    """
  with_tool(() => {
    expect run_on(log, "2026-09-21,repair,van,RR,", "--sensor a", columns: by_wheel).stdout
      == expected
  })
}
