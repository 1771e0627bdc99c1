// Writes out logs whose pressures a test chooses.
import ./garage { on_day, sensors, wheels }

pub const header = "time,vehicle,wheel,sensor,pressure_kpa,temperature_c\n"

// These give a tire's pressures in kPa, one for each reading.
pub fn sound(days: Int) -> List<F64> { levels([(240, days)]) }

pub fn falling(kpa_a_day: F64, days: Int) -> List<F64> {
  List.filled_by(days, date => 240.0 - kpa_a_day * F64(date))
}

// Each pressure is kept for its number of days.
pub fn levels(kpas: [(Int, Int)]) -> List<F64> {
  kpas.flat_map(((kpa, days)) => [F64(kpa)].repeat(days))
}

// The sensor isn't heard, so these readings get no rows.
pub fn silence(days: Int) -> List<F64> { [F64.nan()].repeat(days) }

// A leak from day 5 to day 19, which takes the tire down to 198 kPa.
pub fn first_leak() -> List<F64> { sound(5) + falling(3.0, 15) }

// Pressures for a drawn story to choose from.
pub table Level | kpa: Int {
  empty         | 0
  low           | 200
  soft          | 225
  full          | 240
}

// Returns one tire's rows. `tire` gives its vehicle, wheel and sensor. It's read at each of `hours`
// on each day from `first`, which is 0 for September 1. The temperatures repeat.
pub fn rows_of(
  tire: Str,
  kpas: [F64],
  hours: [Int] = [7],
  first: Int = 0,
  celsius: [Int] = [20],
) -> Text {
  var rows = ""
  for at, kpa in kpas {
    if kpa.is_nan() { continue }
    time = on_day(F64(first + at / hours.size)) + hours[at % hours.size] * 1h
    rows.add("{time},{tire},{kpa.to_fixed(3)},{celsius[at % celsius.size]}\n")
  }

  rows
}

// Returns a whole log, in which tire A has these pressures and its companions keep 240 kPa.
pub fn van_log(kpas: [F64], companions: Int = 1, hours: [Int] = [7]) -> Text {
  var log = header + rows_of("van,FL,A", kpas, hours)
  for at in 1..=companions {
    log.add(rows_of("van,{wheels[at]},{sensors[at]}", sound(kpas.size), hours))
  }

  log
}
