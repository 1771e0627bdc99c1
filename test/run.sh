#!/bin/sh
# Runs the built program, $PROGRAM, on two tires' hourly readings for 20 years, through a pipe.
set -eu

# Tire A leaks 1.2 kPa a day for the last 30 days. Its companion shows that none of that is seepage.
awk 'BEGIN {
  print "time,vehicle,wheel,sensor,pressure_kpa,temperature_c"
  split("31 28 31 30 31 30 31 31 30 31 30 31", days)
  for (year = 2006; year < 2026; year++) for (month = 1; month <= 12; month++)
    for (day = 1; day <= days[month]; day++) for (hour = 0; hour < 24; hour++) {
      if (year == 2025 && month == 12 && day > 1) lost += 0.05
      printf "%d-%02d-%02d %02d:00,van,FL,A,%.2f,20\n", year, month, day, hour, 240 - lost
      printf "%d-%02d-%02d %02d:00,van,FR,B,240,20\n", year, month, day, hour
    }
}' | "$PROGRAM" - > out
grep -E 'about 2025-12-0[12]  1\.2 kPa/day  204 kPa  0 +OPEN, fell until 2025-12-31' out || { cat out; exit 1; }

# Now A loses 7.4 kPa in every day of those years, and is filled each midnight.
awk 'BEGIN {
  print "time,vehicle,wheel,sensor,pressure_kpa,temperature_c"
  split("31 28 31 30 31 30 31 31 30 31 30 31", days)
  for (year = 2006; year < 2026; year++) for (month = 1; month <= 12; month++)
    for (day = 1; day <= days[month]; day++) for (hour = 0; hour < 24; hour++) {
      printf "%d-%02d-%02d %02d:00,van,FL,A,%.2f,20\n", year, month, day, hour, 240 - 0.31 * hour
      printf "%d-%02d-%02d %02d:00,van,FR,B,240,20\n", year, month, day, hour
    }
}' | "$PROGRAM" - > out
grep -E 'by 2006-01-01  7\.[34] kPa/day  233 kPa  7299 +OPEN, fell until 2025-12-31' out || { cat out; exit 1; }

"$PROGRAM" --help | grep -q usage
