// Reads the shop's record of the work that was done on each tire, and of the drivers' complaints.
import time
import ./reading { Place, day }
import ./sheet { BadLine, Sheet }

// A moment, or the whole of a day if the record gave only a date.
pub data When { from: Moment, to: Moment }

pub type Work = top_up | repair
pub type Target = sensor(Text) | wheel(Place)
pub data Job { when: When, work: Work, target: Target }
pub data Complaint { when: When, vehicle: Text }
pub type Entry = job(Job) | complaint(Complaint)

pub type ServiceRecord {
  sheet: Sheet,
  time: Int,
  event: Int,
  sensor: Int?,
  vehicle: Int?,
  wheel: Int?,
}

pub fn ServiceRecord.new(header: [u8]) -> ServiceRecord {
  sheet = Sheet.new(header)
  ServiceRecord {
    time: sheet.column("time"),
    event: sheet.column("event"),
    sensor: sheet.find_column("sensor"),
    vehicle: sheet.find_column("vehicle"),
    wheel: sheet.find_column("wheel"),
    sheet,
  }
}

fn parse_when(text: Str) -> When? {
  if time.Date.parse(text) is some(date) {
    return When { from: date.start_of_day(), to: date.start_of_day() + day - 1us }
  }

  moment = try sheet.parse_time(text)
  When { from: moment, to: moment }
}

fn ServiceRecord.optional_cell(self, column: Int?) -> Text? {
  cell = @sheet.cell(try column)
  if cell.is_empty() { none } else { cell }
}

fn ServiceRecord.target(self) -> Target {
  if @optional_cell(@sensor) is some(sensor) { return :sensor(sensor.upper_ascii()) }
  (some(vehicle), some(wheel)) = (@optional_cell(@vehicle), @optional_cell(@wheel))
    else fail BadLine { reason: "expected a sensor, or a vehicle and a wheel" }
  :wheel(Place { vehicle, wheel: wheel.upper_ascii() })
}

pub fn ServiceRecord.read_row(edit self, line: [u8]) -> Entry {
  @sheet.read_row(line)
  when = parse_when(@sheet.cell(@time))
    else fail @sheet.bad_cell(@time, "a date or a time such as 2026-03-01 08:30")
  match @sheet.cell(@event).lower_ascii() {
    "repair" => :job(Job { when, work: :repair, target: @target() })
    "top-up" => :job(Job { when, work: :top_up, target: @target() })
    "warning-light" => {
      vehicle = @optional_cell(@vehicle) else fail BadLine { reason: "expected a vehicle" }
      :complaint(Complaint { when, vehicle })
    }
    else => fail @sheet.bad_cell(@event, "repair, top-up or warning-light")
  }
}

// The time between this and a span, which is zero if they overlap.
pub fn When.distance(self, from: Moment, to: Moment) -> Duration {
  max(max(from - @to, @from - to), 0s)
}
