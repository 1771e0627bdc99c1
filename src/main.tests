// These tests run the real main on a simulated machine.
import server/scenarios { CommandResult, run_command, write_file }

const header = "time,vehicle,wheel,sensor,pressure_kpa,temperature_c\n"
const good_row = "2026-03-01 08:00,van,FL,A,240,20\n"

fn with_tool(scene: fn()) { scenarios.run(main, autostart: false, scene) }

fn refused(exit_code: u8, message: Str) -> CommandResult {
  CommandResult { exit_code, stderr: "slow-leaks: {message}\n" }
}

test "a sensor is followed from one log to the next" with scenarios {
  with_tool(() => {
    write_file("march", header + good_row)
    april = "{header}2026-04-01 08:00,van,RR,a,240,20\n"
    expect run_command("- march", input: april)
      == CommandResult { stdout: "A: van FL, then van RR\n" }
  })
}

test "input that can't be used is refused" with scenarios {
  with_tool(() => {
    write_file("log", "{header}\n{good_row}2026-03-01 09:00,van,FL,A,,20\n")
    expect run_command("log")
      == refused(1, `log:4: pressure_kpa is "", which isn't a tire's pressure`)
    expect run_command("-", input: each("", header)) == refused(1, "there are no readings")
    expect run_command("missing") == refused(2, `"missing": no such file or folder`)
    expect run_command("").exit_code == 2
  })
}

test "bad rows can be skipped, but not a bad header" with scenarios {
  with_tool(() => {
    clean = run_command("-", input: header + good_row)
    expect run_command("- --skip-bad-rows", input: "{header}junk\n{good_row}\"junk\n")
      == CommandResult { stdout: clean.stdout, stderr: "slow-leaks: skipped 2 bad rows\n" }
    expect run_command("- --skip-bad-rows", input: header.replace("wheel", "axle") + good_row)
      == refused(1, "-:1: there's no column called wheel")
  })
}

test "an id that two vehicles use is refused" with scenarios {
  var log: Text = header
  for hour in 10..20 {
    for vehicle in ["bus", "van"] { log.add("2026-03-01 {hour}:00,{vehicle},FL,1,240,20\n") }
  }

  with_tool(() => {
    expect run_command("-", input: log) == refused(1, "bus and van both keep reporting sensor 1")
  })
}
