# Notes

## Open questions about the spec
- **What do the logs look like?** The spec names no format, so they are CSV files, one reading to a row. The temperature has to be the tire's. With the outside air's, driving would look like top-ups and leaks.
- **How is a repair known?** To a sensor it looks like a top-up, so the shop lists its repairs in a second file.
- **How slow can a leak be?** Sound tires seep too. A leak is a loss of more than 1% of the air a week, about 2 psi a month in a car tire.
- **How long is "stay steady"?** 14 days without more air. A leak that starts after that is a new episode. So if the record lists a top-up every week, no episode closes.
- **Is a fall that all the tires share a leak?** Not up to 25 kPa, which weather and altitude could cause. So four equal leaks that are always topped up before that are missed.

## Rules that must always hold
1. A drop that temperature alone explains is never called a leak.
2. A tire's history follows its sensor when it moves to another wheel or vehicle.
3. Adding air never closes a leak episode unless the later readings stay steady.
4. A repair is said to have held only if the readings after it stayed steady.
5. A leak that was found is never left off the mechanic's list.
6. The report doesn't depend on the order of the rows, or on rows that are given twice.

## Other rules
Readings
- Pressures run from -20 to 2,000 kPa and temperatures from -60 to 150 °C. Anything else is a bad row.
- Sensor ids and wheels ignore case, and vehicles don't. Dates are in UTC.
- A new sensor is a new tire, so a replaced sensor's episode stays open.
- A sensor that keeps switching vehicles and back within a day is refused, as two sensors with one id.
- One cool, middling reading stands for each hour, so a flat that's mended within the hour isn't seen.
- A lone spike is dropped as a glitch, unless it recurs or fits a leak around it. A sensor's last reading is always believed, since it may be a blowout.

Leaks and top-ups
- A change counts only if it's over 2.5% of the air, or up to 6% for a noisy sensor, beyond what temperature could explain. A smaller top-up is seen only if the record lists it.
- Temperature may explain a third more than the gas law says, and the warmth of driving half more.
- A step down that goes no further for three days is listed as a sudden drop, and not as a leak, unless it took half the pressure. Nearer the log's end it's a leak.
- A rate leaves out what the companions lost, or usual seepage if there are none, and is measured over the first tenth of the air. An episode's is the average over its stretches.
- Steady readings have to fall on five days or more, stay at 30 kPa or above, and surely lose under 1% a week.
- A leak that stops by itself stays open until the tire is refilled. Steady readings after a sudden drop close nothing.
- Open episodes are listed first, and then the fastest first.

The service record
- A job is placed at the nearest step in the readings within 12 hours, and of two on its day, at the later.
- A job that names a wheel is for the tire that was there before it, or before its day. A sensor, if it's given too, wins.
- A job for a tire that the logs don't have is refused, as is any bad row of the record, even with `--skip-bad-rows`.
- A warning light is put down to the vehicle's lowest tire, if that was 10% below its usual pressure, which is the upper quartile of its readings. The cause is a leak if it was leaking, and else the cold if that explains half.
