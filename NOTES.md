# Notes
README.md explains the words that are used here, and lists the program's limits.

## Open questions about the spec
None.

## Rules that must always hold
1. A drop that temperature alone explains is never called a leak. Nor does sensor noise, ordinary seepage or a lone glitch get a sound tire called leaking, apart from README.md's limits and a glitch in a sensor's first or last reading.
2. A tire's history follows its sensor when it moves to another wheel or vehicle.
3. Only steady readings close an episode or make a repair hold. However little and often air is added, it does neither while the readings show the tire still leaking.
4. A good repair holds whichever tires' weekly air checks are listed, unless noise puts it in doubt. A check is left out only for a tire that has an episode or a repair.
5. A plain loss is always found, and a leak that was found is never left off the mechanic's list.
6. The report and the work list don't depend on the order of the rows in any file, or on rows that are given twice.
7. Two sudden drops of a tire's own, with no refill seen or listed between them, always make an episode, apart from the exceptions under "Steps down".
8. A listed job never hides a step down of over a quarter of the pressure, and such a step never closes an episode or makes a repair hold, unless it bled off an overfill.
9. Every tire with an open episode is on the work list, and so is every low or silent tire that wasn't replaced, whatever jobs are listed. No other tire is.

## Other rules
Input
- Pressures run from -20 to 2,000 kPa and temperatures from -60 to 150 °C. Anything else is a bad row.
- Sensor ids and wheels ignore the case of ASCII letters only, and vehicles don't ignore case. Dates are in UTC.
- A new sensor is a new tire, so a replaced sensor's episode stays open. One id on two wheels of a vehicle is one tire.
- A sensor that keeps switching vehicles and back within a day is refused, as two sensors with one id.
- `--skip-bad-rows` skips only rows of the logs. A bad row of the record or the placards is refused, as are a job for a tire that the logs don't have, a placard of 0 or less, and two different placards for one vehicle and wheel.

Samples
- An hour's sample is the middle one of its coolest readings.
- A lone spike is dropped as a glitch, unless it recurs or fits a leak around it.
- Of the readings at a sensor's last time, only the one with the least air can be a sample, and its wheel is where the tire was last heard.
- A change counts by itself only if it's over 2.5% of the air, or for a noisy sensor up to 6% of the tire's median air, beyond what temperature could explain. A smaller top-up is seen only if it's listed, or ends one of a tire's repeated falls.
- Temperature may explain a third more than the gas law says, and the warmth of driving half more.
- A coarse sensor isn't trusted to within twice its resolution. That's known once it shows five different pressures, or repeats them while its temperature changes.

Leaks and episodes
- A plain loss is one between two samples of a stretch that's more than all of these together, in shares of the stretch's highest air: 25 kPa and 3%; whatever the allowance for the sensor's noise has over 2.5%; 1% for each week between the two; and 1% for each 5 °C between them, and for each 5 °C that either was warm from driving.
- Samples are steady if all of these hold. They span 14 days, fall on five days or more, and are never under 30 kPa. None is 5% below the first, beyond the allowances for temperature and seepage. One of the coolest in their last three days has lost at most 1% a week against one of the coolest in their first three. The line that's fitted to them loses under 1% a week, with two standard errors added. And if they have silences of over four and a half days, in which air may have been added, they weren't found to fall faster than 1% a week between those.
- A fall of up to 25 kPa that all the tires share is no leak, even within an hour, since weather and altitude could cause it. Unless it keeps repeating, it takes three tires to show that, so a motorcycle that loses 20 kPa in both has two leaks. However much the companions lose between their own top-ups, they excuse no more than 25 kPa.
- A rate leaves out what the companions lost, or usual seepage if there are none, and is measured over the first tenth of the air. An episode's is the average over its stretches.
- A leak that only shows after a refill is dated back to an earlier fall of over 2%, if 14 steady days before that fall then close an episode or make a repair hold. Otherwise it's dated from the refill. Until it shows, the repair is "can't tell yet".
- A leak that stops by itself stays open until the tire is refilled.
- Open episodes are listed first, and then the fastest first.

Steps down
- A step down is a leak, and not a sudden drop, if the log's end or a top-up comes within three days. One that all the tires share is a sudden drop in each, if it lasts that long.
- A sensor's first sample may be a glitch. So a step down from it to 100 kPa or more is a sudden drop however large it is, if it goes no further for three days.
- A step down within three hours of a top-up is part of it, as an overfill that was bled off, unless the tire ends up plainly lower than it began. That holds at a listed job too.
- A step that leaves the tire under 30 kPa is neither a top-up nor a sudden drop, since the gas law doesn't hold for a flat tire.
- A let-out is several steps down, with no air added, of which the last ends within three hours of the first one's end. Each has to be 1% of the air and half the allowance for noise, and together they have to count as a change. Every rule takes it as one step of the whole size, dated by its end. If more steps follow, each within three hours of the one before, none are joined.
- A drop leak is two or more sudden drops with no refill between them, and they aren't listed as drops. It began about the last sample before the first. Its rate is all that was lost from there to the sample just after the last, over the days between. A slow leak before or after it keeps its own date and rate, in the same episode.
- These drops are listed, and make no drop leak: one from a sensor's first sample, those after which the tire is within 2% of the air that it began with, and one that three or more of a vehicle's tires had together. A companion had it too if it dropped at the same time, or fell by half as much then while it wasn't leaking.

Repeated falls
- A log that goes high, low, high, low is top-ups if the falls are over 1% of the air and beyond the sensor's noise, and is noise otherwise.
- Two or more falls that together are plainly faster than 1% a week aren't steady, even if the companions share them. Falls before a repair aren't counted with those after it.
- They're a leak, and each rise is a refill, if two of them take over 2% of the air beyond temperature and the companion that lost least. A noisy sensor's fall may count from 1.5%, if two of its readings are over 2% apart. In at least one of the falls, neither of those may be more than 15 °C warm from driving.
- Smaller falls open no episode, and leave an open one "not shown steady" and a repair "can't tell yet". Only the rise that ends them is a refill, and the 14 days start there.

Jobs
- A job that names a wheel is for the tire that was last heard there before it, or before its day, of those that hadn't since been heard elsewhere. A sensor, if it's given too, wins.
- A job is placed at the nearest step or other job within 12 hours, though two repairs stay apart. Of two that are as near, it takes a rise before a drop, and then the later.
- A job explains a step down of at most a quarter of the adjusted pressure. With a larger one, the job comes first and is still a refill, and the step is judged as an unlisted one would be. That isn't so if a rise is within those 12 hours too, or if the tire was last heard before the job. In a history, a job that a sudden drop follows has "unknown" for the pressure that it left.
- A repair that's listed only by date, on its sensor's last day, isn't blamed for that day's puncture. It's placed at a refill only if that was heard, and no step down of over a quarter followed. Otherwise it comes after the last reading, and is "can't tell yet".
- A repair that's dated more than 30 days before its sensor's first reading is "can't tell, since it was long before the readings", whatever followed.
- A listed top-up that has no step is ignored if the tire leaked right through it. Other tires are compared with a tire as if none of its top-ups that have no step were listed.

Air checks
- A tire's first job is an air check if it's a top-up with no step. The 5 days go by dates and not by hours. The previous job may be another check or a top-up that was ignored, but a row that's given twice is one job.
- While a tire has an open episode, or a repair with no verdict yet, it's judged as if the air checks after a refill weren't listed. If that gives it 14 steady days, they count from that refill. The checks within them aren't refills, and have no line in the history. A repair that was long before the readings, or that a sudden drop followed, has its verdict.
- Those steady days end where a new leak or repeated falls begin, or else with the date of their last sample. A later check is left out too, if cutting the history there would take away the 14 days or hide the new leak's start.
- Any other air check is a refill, so it parts two sudden drops, and the 14 days can start at it.
- Readings aren't steady if they fall between checks twice or more, with at most one level round between any two. A round with only one cool reading is passed over. Each fall has to be over 1% of the air, beyond the sensor's noise, plainly faster than 1% a week, and wider than the sensor's resolution if that's known.
- Such falls open no episode by themselves. The steady days end at the check before the first, and can start again at the check after the last.

Warning lights
- Each tire is judged by its lowest sample within an hour of the light or, if it has none, within 12 hours.
- A light is put down to the vehicle's lowest tire, if that was 10% below its usual pressure, which is the upper quartile of its readings. That's never taken as less than its median while it wasn't leaking, or than its highest reading if it always was.
- The cause is a leak if one was found in that stretch and had begun, and else the cold if that explains half.

The work list
- Every tire needs a placard, even one that was replaced or isn't due.
- A tire is judged by its last sample, before that's rounded for printing, so one that shows 192 kPa of 240 may be `LOW`. The mark of 80% is rounded down to a pascal, so that 24 psi isn't under 80% of 30.
- A tire is replaced if, after its last reading, a sensor that's new to its vehicle first appeared on its wheel. One from another vehicle is new, and one that comes back isn't. So a tire whose wheel was taken in a rotation, or by the spare, stays `silent`.
- A repair that's listed for after the last reading counts as following the leak.
- LOW BY is `now` for a `LOW` tire. For another that's `leaking`, it follows a straight line from the last sample, at the episode's rate or its latest leak's, whichever is faster.
- `LOW` tires come first, by their share of the placard. Then come those with a date, earliest first, then the rest, and replaced tires last. Ties go by vehicle, wheel and sensor, and tires that will be low on the same date are tied.
