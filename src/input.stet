// Reads the files that the command line names.
import cli
import io
import ./fleet { Fleet }
import ./placards { PlacardSheet, Placards }
import ./sensor_log { SensorLog }
import ./service { Entry, ServiceRecord }
import ./sheet { BadLine }
import ./units { Units }

// Input that was read, but can't be used.
pub data BadInput { message: Text }

pub data Logs { fleet: Fleet, units: Units, skipped_rows: Int }

// Passes on each line that isn't blank, and adds the file and the line to a refusal.
fn each_line(file: cli.FileOrDash, handle: fn([u8]) fails BadLine) {
  var number = 0
  io.reader_or_stdin(file.path()).each_line(line => {
    number += 1
    if not line.trim().is_empty() {
      handle(line) catch e {
        fail BadInput { message: "{file.text()}:{number}: {e.reason}" }
      }
    }
  })
}

// The units of the first log are those of the report.
pub fn read_logs(files: [cli.FileOrDash], skip_bad_rows: Bool) -> Logs {
  var fleet = Fleet.new(), units: Units? = none, skipped_rows = 0
  for file in files {
    var log: SensorLog? = none
    each_line(file, line => {
      edit rows = log else {
        log = SensorLog.new(line)
        return
      }

      row = rows.read_row(line) catch e {
        if not skip_bad_rows { fail e }
        skipped_rows += 1
        return
      }

      fleet.add(row.sensor, row.reading)
    })

    units = units else log?.units
  }

  if units is some(first) and not fleet.by_sensor.is_empty() {
    return Logs { fleet, units: first, skipped_rows }
  }

  fail BadInput { message: "there are no readings" }
}

pub fn read_service_record(file: cli.FileOrDash) -> List<Entry> {
  var entries = List<Entry>(), record: ServiceRecord? = none
  each_line(file, line => {
    if edit record is some(rows) {
      entries.push(rows.read_row(line))
    } else {
      record = ServiceRecord.new(line)
    }
  })

  entries
}

pub fn read_placards(file: cli.FileOrDash) -> Placards {
  var placards = Placards {}, sheet: PlacardSheet? = none
  each_line(file, line => {
    if edit sheet is some(rows) {
      (place, placard) = rows.read_row(line)
      placards.add(place, placard)
    } else {
      sheet = PlacardSheet.new(line)
    }
  })

  placards
}
