// Reads the rows of a sensor log.
import ./reading { Place, Reading }
import ./sheet { BadLine, Sheet }
import ./units { PressureUnit, TemperatureUnit, Units }

data Columns { time: Int, vehicle: Int, wheel: Int, sensor: Int, pressure: Int, temperature: Int }

pub type SensorLog {
  pub readonly units: Units,
  sheet: Sheet,
  columns: Columns,
  places: Map<Place, Frozen<Place>>,  // Millions of readings share a few places.
}

pub data Row { sensor: Text, reading: Reading }

pub fn SensorLog.new(header: [u8]) -> SensorLog {
  sheet = Sheet.new(header)
  (pressure, pressure_unit) = sheet.unit_column(PressureUnit.all.map(it => "pressure_{it.name}"))
  (temperature, scale) = sheet.unit_column(TemperatureUnit.all.map(it => "temperature_{it.name}"))
  units = Units {
    pressure: PressureUnit.all[pressure_unit],
    temperature: TemperatureUnit.all[scale],
  }

  columns = Columns {
    time: sheet.column("time"),
    vehicle: sheet.column("vehicle"),
    wheel: sheet.column("wheel"),
    sensor: sheet.column("sensor"),
    pressure,
    temperature,
  }

  SensorLog { units, sheet, columns, places: Map() }
}

pub fn SensorLog.read_row(edit self, line: [u8]) -> Row {
  @sheet.read_row(line)
  time = sheet.parse_time(@sheet.cell(@columns.time))
    else fail @sheet.bad_cell(@columns.time, "a time such as 2026-03-01 08:30")
  pressure = @units.pressure.read(@sheet.cell(@columns.pressure))
    else fail @sheet.bad_cell(@columns.pressure, "a tire's pressure")
  temperature = @units.temperature.read(@sheet.cell(@columns.temperature))
    else fail @sheet.bad_cell(@columns.temperature, "a tire's temperature")
  sensor = @sheet.filled_cell(@columns.sensor).upper_ascii()
  named = Place {
    vehicle: @sheet.filled_cell(@columns.vehicle),
    wheel: @sheet.filled_cell(@columns.wheel).upper_ascii(),
  }

  place = @places.get_or_insert_by(named, () => Frozen.of(named))
  Row { sensor, reading: Reading { time, place, pressure, temperature } }
}
