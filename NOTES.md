# Notes

## Open questions about the spec
- **What do the logs look like?** The spec names no format, so they are CSV files, one reading to a row.
- **How is a repair known?** To a sensor it looks like a top-up, so the shop lists its repairs in a second file.
- **How slow can a leak be?** Sound tires seep too. A leak is a loss of more than 1% of the air a week, about 2 psi a month in a car tire.
- **How long is "stay steady"?** 14 days without more air. A leak that starts after that is a new episode.

## Rules that must always hold
1. A drop that temperature alone explains is never called a leak.
2. A tire's history follows its sensor when it moves to another wheel or vehicle.
3. Adding air never closes a leak episode unless the later readings stay steady.
4. A repair is said to have held only if the readings after it stayed steady.
5. A leak that was found is never left off the mechanic's list.
6. The report doesn't depend on the order of the rows, or on rows that are given twice.
