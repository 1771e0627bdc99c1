import cli
import io
import system
import time
import ./due
import ./input { BadInput }
import ./jobs { UnknownTire }
import ./report
import ./survey
import ./timeline
import ./tracks { SharedSensorId }

// Finds slow leaks in tire pressure sensor logs.
data Options {
  logs: LogFiles,            // CSV files of readings, or - for standard input
  service: cli.FileOrDash?,  // a CSV file of repairs, top-ups and warning lights
  due: cli.FileOrDash?,      // a CSV file of placards: print a work list in place of the report
  history: Bool,             // print each tire's history in place of the report
  sensor: Text?,             // print only this tire's history
  skip_bad_rows: Bool,       // leave out readings that can't be used, and don't stop at the first
} where due is none or (not history and sensor is none), "--due can't go with --history or --sensor"

type LogFiles = List<cli.FileOrDash> where it.size > 0

Options is cli.Cli { logs as "LOG" }

fn run(options: Options) -> Text {
  // The report is of every tire in the survey, which is of all that was read from the logs.
  claim before survey.survey(surveyed, _) {
    last input.read_logs(_, _) returned logs and identical(surveyed, logs.fleet)
  }

  claim before report.fleet_report(reported, _, _) {
    last survey.survey(_, _) returned tires and identical(reported, tires)
  }

  claim if succeeds and options.due is none and options.sensor is none and not options.history {
    last report.fleet_report(_, _, _) returned text and result == text
  }

  // So is the work list, by the placards that were read.
  claim before due.find_due(assessed, rows) {
    last survey.survey(_, _) returned tires
      and identical(assessed, tires)
      and last input.read_placards(_) returned placards
      and identical(rows, placards)
  }

  claim before report.work_list(_, listed, _) {
    last due.find_due(_, _) returned items and identical(listed, items)
  }

  claim if succeeds and options.due is not none {
    last report.work_list(_, _, _) returned text and result == text
  }

  entries = if options.service is some(file) { input.read_service_record(file) } else { [] }
  placards = options.due.map(file => (file, input.read_placards(file)))
  logs = input.read_logs(options.logs, options.skip_bad_rows)
  if logs.skipped_rows > 0 {
    io.print_error("slow-leaks: skipped {logs.skipped_rows.with_noun("bad row", "bad rows")}")
  }

  jobs = entries.filter_map(entry => if entry is :job(job) { job } else { none })
  tires = survey.survey(logs.fleet, jobs)
  if placards is some((file, rows)) {
    items = due.find_due(tires, rows) catch e {
      fail BadInput {
        message: "{file.text()} has no placard for {e.place.vehicle} {e.place.wheel}",
      }
    }

    return report.work_list(tires, items, logs.units)
  }

  if options.sensor is some(sensor) {
    tire = tires.first_where(it => it.sensor == sensor.upper_ascii())
      else fail BadInput { message: "the logs don't have sensor {sensor}" }
    return timeline.timeline(tire, logs.units)
  }

  if options.history {
    return tires.map(tire => timeline.timeline(tire, logs.units)).join("\n")
  }

  complaints = entries.filter_map(entry => if entry is :complaint(it) { it } else { none })
  report.fleet_report(tires, complaints, logs.units)
}

fn report_error(exit_code: u8, message: Str) -> u8 {
  io.report(exit_code, "slow-leaks: {system.unquoted_line(message)}")
}

fn main() -> u8 {
  claim every run(_) returned output {
    if result == 0 { io.printed() == output.bytes }
  }

  options = cli.read<Options>("slow-leaks") catch e { return cli.report(e) }
  output = run(options) catch e {
    return match e {
      BadInput(bad) => report_error(1, bad.message)
      SharedSensorId(shared) => {
        (one, other) = shared.vehicles
        report_error(1, "{one} and {other} both keep reporting sensor {shared.sensor}")
      }
      UnknownTire(unknown) => {
        tire = match unknown.job.target {
          :sensor(sensor) => "sensor {sensor}"
          :wheel(place) => "a tire on {place.vehicle} {place.wheel}"
        }

        date = time.date(unknown.job.when.from)
        report_error(1, "the job on {date} is for {tire}, which the logs don't have")
      }
      io.Error(failure) => report_error(2, "{failure}")
    }
  }

  io.with_stdout(add => add(output)) catch e {
    return report_error(3, "the output is incomplete: {e}")
  }

  0
}
