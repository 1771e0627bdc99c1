# Notes

## Open questions about the spec
None.

## Rules that must always hold
1. A drop that temperature alone explains is never called a leak. Nor does sensor noise, ordinary seepage or a lone glitch get a sound tire called leaking.
2. A tire's history follows its sensor when it moves to another wheel or vehicle.
3. Adding air never closes a leak episode unless the later readings stay steady. However little and often it's added, it closes no episode and makes no repair hold while the readings show the tire still leaking.
4. A repair is said to have held only if the readings after it stayed steady. A good repair holds whichever tires' weekly air checks are listed.
5. A plain loss is always found, as README.md sets out, and a leak that was found is never left off the mechanic's list.
6. The report and the work list don't depend on the order of the rows, in the logs or the placards, or on rows that are given twice.
7. A tire that drops twice by itself, with no air added between, always has a leak episode, apart from the exceptions under "Air that's lost in steps".
8. A listed job never hides a step down of over a quarter of the pressure, and such a step never closes an episode or makes a repair hold.
9. Every tire with an open episode is on the work list, and so is every low or silent tire that wasn't replaced, whatever jobs are listed. No other tire is.
10. The rules for air checks change nothing for a tire that has none, or that has no episode and no repair.

## Other rules
Readings
- Logs are CSV files, one reading to a row. The temperature has to be the tire's, since with the outside air's, driving would look like top-ups and leaks.
- Pressures run from -20 to 2,000 kPa and temperatures from -60 to 150 °C. Anything else is a bad row.
- Sensor ids and wheels ignore case, and vehicles don't. Dates are in UTC.
- A new sensor is a new tire, so a replaced sensor's episode stays open.
- A sensor that keeps switching vehicles and back within a day is refused, as two sensors with one id. One id on two wheels of a vehicle is one tire.
- One cool, middling reading stands for each hour, so a flat that's heard in only one hour and then mended isn't seen, even on the day of a job.
- A lone spike is dropped as a glitch, unless it recurs or fits a leak around it. That's the same for readings of 0 or less. Two zeros in a row are believed. A loss in a sensor's last reading is always believed, since it may be a blowout.
- Of the readings at a sensor's last time, only the one with the least air can be a sample, and its wheel is where the tire was last heard. A log with no earlier reading shows no leak.

Leaks and top-ups
- A leak is a loss of more than 1% of the air a week, about 2 psi a month in a car tire.
- A fall of up to 25 kPa that all the tires share is no leak, since weather and altitude could cause it, even within an hour. Unless it keeps repeating, it takes three tires to show that. So equal leaks in them all that are always topped up before that are missed. However much the companions lose between their own top-ups, they excuse no more than that.
- It takes three tires to excuse a fall, so a motorcycle that loses 20 kPa in both has two leaks. A step down that all the tires share is listed as a sudden drop in each, if it lasts three days.
- Staying steady takes 14 days without more air, and a leak that starts after that is a new episode. A listed top-up restarts the 14 days, unless it's an air check.
- A leak that only shows after a refill is dated back to an earlier fall of over 2%, if 14 steady days before that fall then close an episode or make a repair hold. Otherwise it's dated from the refill. Until it shows, the repair is "can't tell yet".
- A change counts by itself only if it's over 2.5% of the air, or up to 6% for a noisy sensor, beyond what temperature could explain. A smaller top-up is seen only if the record lists it, or as one of the rises below.
- A coarse sensor isn't trusted to within two of its steps. It's known by showing five different pressures, or by repeating them while its temperature changes.
- Temperature may explain a third more than the gas law says, and the warmth of driving half more.
- A step down that goes no further for three days is listed as a sudden drop, and not as a leak, unless it took half the pressure. README.md gives the exception for a sensor's first sample. Nearer the log's end or a top-up it's a leak.
- A step down within three hours of a top-up is part of it, as an overfill that was bled off, unless the tire ends up plainly lower than it began. That holds for a step of over a quarter too, and at a listed job, so the repair can hold.
- A step that leaves the tire under 30 kPa is neither a top-up nor a sudden drop, since the gas law doesn't hold for a flat tire.
- A rate leaves out what the companions lost, or usual seepage if there are none, and is measured over the first tenth of the air. An episode's is the average over its stretches.
- Steady readings have to fall on five days or more, stay at 30 kPa or above, and surely lose under 1% a week. That goes for a line through them all, and for some cool reading of their last three days against one of their first three.
- Air may be added in a silence of over four and a half days. So readings aren't steady if they surely fall faster than 1% a week between such silences, though they come back full.
- A leak that stops by itself stays open until the tire is refilled. Steady readings after a sudden drop close nothing.
- Open episodes are listed first, and then the fastest first.

Air that's lost in steps
- Steps down are one step if the last ends within three hours of the first one's end, and no air was added between them. Each has to be 1% of the air and half the sensor's noise margin, and together they have to count as a change. It's dated by its end, and if it's a leak, its rate goes by its whole size.
- If more steps follow, each within three hours of the one before, the fall is going on and none of them are joined.
- Two or more sudden drops with no top-up or repair between them are one leak, and aren't listed as drops. It began about the last sample before the first. Its rate is all that was lost from there to the sample just after the last, over the days between.
- A listed top-up parts two drops even if the readings show no air going in. So a tire with one listed between each two steps gets sudden drops and no episode.
- A slow leak before the first drop or after the last keeps its own date and rate, in the same episode.
- A drop that three or more of a vehicle's tires had together doesn't count, and is listed. A companion had it too if it dropped at the same time, or fell by half as much then while it wasn't leaking.
- Nor does a drop from a sensor's very first sample count.
- The drops stay drops if the tire ends up within 2% of the air that it began with, since some must have come back.

Readings that keep falling and rising again
- A log that goes high, low, high, low is top-ups if the falls are over 1% of the air and beyond the sensor's noise, and is noise otherwise.
- Two or more falls that together are plainly faster than 1% a week aren't steady, whether or not the top-ups are listed, and even if the companions share them. Falls before a repair aren't counted with those after it.
- If two of them take over 2% of the air, beyond temperature and the companion that lost least, they're a leak and each rise is a refill. A noisy sensor's fall may count from 1.5%, if two of its readings are over 2% apart. In at least one of the falls, neither of those may be more than 15 °C warm from driving.
- Smaller falls open no episode, and leave an open one "not shown steady" and a repair "can't tell yet". Only the rise that ends them is a refill, and the 14 days start there.

The service record
- A repair is known only from the record, since to a sensor it looks like a top-up.
- If a repair's date is more than 30 days before that of its sensor's first reading, its result is "can't tell, since it was long before the readings", whatever followed. That changes no episode.
- A job is placed at the nearest step in the readings within 12 hours, and of two on its day, at the later.
- A job explains a step down of at most a quarter of the adjusted pressure before it. With a larger one, the job comes first and is still a refill. The step is then judged as an unlisted one would be: a sudden drop if it goes no further, and else a leak. A fall that temperature or seepage explains is no step.
- If a rise is within those 12 hours too, the job is placed there, as when a puncture is mended on its day. Nor does a job come before a step if the tire was last heard before the job.
- A repair that's listed only by date, on its sensor's last day, isn't blamed for that day's puncture. It's placed at a refill only if that was heard, and no step down of over a quarter followed. Otherwise it comes after the last reading, and is "can't tell yet", even if the day's only refill came before the puncture.
- A listed top-up that has no step in the readings is ignored if the tire leaked right through it. It's then no refill, and doesn't cut the history.
- In a tire's history, a job that a sudden drop follows has "unknown" for the pressure that it left.
- A job that names a wheel is for the tire that was last heard there before it, or before its day. A sensor, if it's given too, wins.
- A job for a tire that the logs don't have is refused, as is any bad row of the record, even with `--skip-bad-rows`.
- At a warning light, each tire is judged by its lowest sample within an hour or, if it has none, within 12 hours.
- A warning light is put down to the vehicle's lowest tire, if that was 10% below its usual pressure, which is the upper quartile of its readings. That's never taken as less than its median while it wasn't leaking, or than its highest reading if it always was. The cause is a leak if it was leaking, and else the cold if that explains half.

Air checks
- A tire's first listed job is an air check if it's a top-up with no step.
- The 14 days can start at an air check that isn't within steady days, since it's then a refill. So weekly checks close a leak that stopped by itself, though it stays open if none is listed.
- The 5 days before an air check go by dates and not by hours. The previous job may be a top-up that was ignored, but a row that's given twice is one job.
- A repair that was long before the readings, or that a sudden drop followed, has its verdict, so no check is left out for its sake.
- Readings keep falling between checks if they do so twice or more, with at most one level round between any two. A round with only one cool reading is passed over. Each fall has to be plainly faster than 1% a week, and wider than one step of a sensor whose steps are known.
- Such falls open no episode by themselves. The steady days end at the check before the first, and can start again at the check after the last.
- The steady days end where a new leak or repeated falls begin, or else with the date of their last sample. So a check that's dated after the last reading keeps its line.
- Other tires are compared with a tire as if none of its top-ups that have no step were listed, even those that are too close together to be air checks.
- A check after the steady days is left out too, if cutting the history there would take away the 14 days or hide the new leak's start.

The work list
- A bad row of the placards is refused, even with `--skip-bad-rows`. So are a pressure of 0 or less, and two different pressures for one vehicle and wheel.
- Every tire needs a placard, even one that was replaced or isn't due.
- The mark of 80% is rounded down to a pascal, so that 24 psi isn't under 80% of 30. A tire is judged before its pressure is rounded for printing, so one that shows 192 kPa of 240 may be `LOW`.
- A sensor from another vehicle is new to this one, and a sensor that comes back isn't. So a tire whose wheel was taken in a rotation, or by the spare, isn't replaced, and stays `silent`.
- A repair that's listed for after the last reading counts as following the leak, however far off its date is.
- Ties in the order go by vehicle, wheel and sensor. Tires that will be low on the same date are tied, whatever the hour.
