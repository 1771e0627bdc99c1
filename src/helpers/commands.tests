// Runs the real main on a simulated machine.
import random
import server/scenarios { CommandResult, run_command, write_file }
import ../main
import ./garage { date_of }

pub fn with_tool(scene: fn()) { scenarios.run(main.main, autostart: false, scene) }

pub const by_vehicle = "time,event,vehicle"
pub const by_wheel = "time,event,vehicle,wheel,sensor"
pub const any_wheel = "vehicle,wheel,pressure_kpa\n,,240\n"

// Runs the program on a log. `jobs` are the rows of a service record that has these `columns`, and
// with `placards` it prints the work list.
pub fn run_on(
  log: Str,
  jobs: Str = "",
  options: Str = "",
  columns: Str = "time,event,sensor",
  placards: Str? = none,
) -> CommandResult {
  write_file("log.csv", log)
  var command = "log.csv {options}"
  if not jobs.is_empty() {
    write_file("service.csv", "{columns}\n{jobs}")
    command.add(" --service service.csv")
  }

  if placards is some(rows) {
    write_file("placards.csv", rows)
    command.add(" --due placards.csv")
  }

  run_command(command)
}

pub fn refused(exit_code: u8, message: Str) -> CommandResult {
  CommandResult { exit_code, stderr: "slow-leaks: {message}\n" }
}

pub fn job_rows(event: Str, dates: [Int], sensor: Str = "A") -> Text {
  dates.map(date => "{date_of(date)},{event},{sensor}\n").join("")
}

// Gives about half of the rows twice, and shuffles them all.
pub fn jumbled(rows: [Text], edit rng: random.Rng) -> Text {
  var all = rows + rows.filter(_ => rng.below(2) == 0)
  rng.shuffle(edit all)
  all.join("")
}
