// The units in which pressures and temperatures are read and shown.
import ./reading { Pressure, Temperature, freezing }

pub table PressureUnit | symbol: Str | pascals: F64 | places: Int {
  kpa                  | "kPa"       | 1000.0       | 0
  psi                  | "psi"       | 6894.757     | 1
  bar                  | "bar"       | 100_000.0    | 2
}

pub table TemperatureUnit | symbol: Str | millikelvins: F64 | at_freezing: F64 {
  c                       | "°C"        | 1000.0            | 0.0
  f                       | "°F"        | 1000.0 / 1.8      | 32.0
}

pub data Units { pressure: PressureUnit, temperature: TemperatureUnit }

// Returns none for anything but a number that a tire could have.
pub fn PressureUnit.read(self, text: Str) -> Pressure? {
  number = try text.to_float()
  Pressure.of(try (number * @pascals).round().to_int())
}

pub fn TemperatureUnit.read(self, text: Str) -> Temperature? {
  number = try text.to_float()
  Temperature.of(try ((number - @at_freezing) * @millikelvins + F64(freezing)).round().to_int())
}

expect PressureUnit.kpa.read("240.5") == 240_500
expect PressureUnit.psi.read("35") == 241_316
expect PressureUnit.bar.read("2.4") == 240_000
expect TemperatureUnit.c.read("-10") == 263_150
expect TemperatureUnit.f.read("68") == 293_150

test "what no tire could have is refused" {
  text = each("", "x", "NaN", "inf", "1e300", "-100", "2001")
  expect PressureUnit.kpa.read(text) is none
  expect TemperatureUnit.c.read(text) is none
}

pub fn PressureUnit.show(self, pascals: Int) -> Text {
  "{(F64(pascals) / @pascals).to_fixed(@places)} {@symbol}"
}

pub fn PressureUnit.show_rate(self, pascals_a_day: F64) -> Text {
  "{(pascals_a_day / @pascals).to_fixed(@places + 1)} {@symbol}/day"
}

pub fn TemperatureUnit.show(self, temperature: Temperature) -> Text {
  degrees = (F64(temperature - freezing) / @millikelvins + @at_freezing).round()
  "{degrees.to_int() else panic("a temperature is small")} {@symbol}"
}

expect TemperatureUnit.f.show(263_150) == "14 °F"
expect TemperatureUnit.c.show(273_000) == "0 °C"
expect PressureUnit.psi.show(240_000) == "34.8 psi"
expect PressureUnit.kpa.show_rate(1_740.0) == "1.7 kPa/day"
