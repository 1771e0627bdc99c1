# Reviews

## 2027-01-09, after the ticket on weekly air checks
**Tried:** 3,000 simulated vans with and without their weekly checks listed, and about 4,000 exact
stories that vary the check day and a new nail's date. 8,000 erratic vans gave no panic, and the same
report, history and work list with their rows shuffled and doubled. Also tried were noisy sound tires,
blowouts, dates from the year 1 to 9999, a BOM, CR LF, bad UTF-8, joined and cut files, a full disk,
and the gaps that README.md and NOTES.md name. A year of 8,000 tires with 416,000 checks took 12 s.

### Bugs, worst first
**1. Listing the other tires' air checks hides a tire's leak, or undoes its good repair.** This writes
the input. A is repaired on 09-20, reads 240 kPa for a month, and then loses 0.8 kPa a day for four
weeks (1.6% of its air a week), with no air added. B, C and D are sound: they seep 0.2 kPa a day, and
are filled at each weekly check.

    import datetime as t
    day = lambda d: t.date(2026, 9, 1) + t.timedelta(d)
    log, jobs = open("log.csv", "w"), open("jobs.csv", "w")
    print("time,vehicle,wheel,sensor,pressure_kpa,temperature_c", file=log)
    print("time,event,sensor\n2026-09-20,repair,A", file=jobs)
    nail = 52
    for d in range(nail + 29):
        a = 240 - 3 * max(d - 5, 0) if d < 20 else 240 - 0.8 * max(d - nail, 0)
        for s in "ABCD":
            kpa = a if s == "A" else 240 - 0.2 * ((d - 6) % 7)
            print(f"{day(d)} 07:00,van,{s},{s},{kpa:.1f},20", file=log)
            if d % 7 == 5: print(f"{day(d)},top-up,{s}", file=jobs)

Run `slow-leaks log.csv --service jobs.csv`, and again with `--due` and a placard of 240 kPa.
- *Right:* "held, steady for 32 days, then a new leak about 2026-10-23", an OPEN episode down to
  218 kPa, and A on the work list as `leaking`. The program says just that if no checks are listed, or
  only A's. NOTES.md calls a loss of over 1% a week a leak, and the ticket says that a careful record
  shouldn't get the worse answer.
- *Got:* no second episode, **"held, steady for 60 days" and "Nothing is due."**
- With `nail = 45`, the right answer is "held, steady for 25 days, then a new leak about 2026-10-16",
  as it is with no checks or only A's. *Got:* **"can't tell yet"**, the first episode still OPEN, no
  new one, and `repair unproven` with no LOW BY. That breaks the ticket's "A good repair holds whether
  or not its weekly air checks are listed", which is also rule 4 of NOTES.md.

Among the 3,000 noisy vans, listing all four tires' checks also turned two repairs from "held" to
"DID NOT HOLD". Both held with only their own checks listed.

**2. A blowout at the end of a log is lost if a fuller reading has the same time.** That's ordinary
for a sensor that reports every few seconds, in a log with times to the minute, as in README.md.

    time,vehicle,wheel,sensor,pressure_kpa,temperature_c
    2026-09-19 07:00,van,FL,A,240,20
    2026-09-20 07:01,van,FL,A,240,20
    2026-09-20 07:02,van,FL,A,240,20
    2026-09-20 07:02,van,FL,A,0,20

- *Right:* an OPEN episode, and `LOW, leaking` at 0 kPa on the work list, as when the last row says
  07:03. No reading is later than the 0, and NOTES.md says "A loss in a sensor's last reading is always
  believed, since it may be a blowout."
- *Got:* "No leaks were found." and "Nothing is due."

**3. A top-up that's listed for the day after another job is lost.** Take a sound tire that reads
240 kPa at 07:00 on each day of September 2026, with top-ups listed by date for 09-06, 09-07, 09-08
and 09-09, and run `--history`.
- *Right:* four top-ups, and steady from 09-10. The ticket says that such a tire "keeps every top-up
  in its history", and that any top-up but an air check restarts the 14 days.
- *Got:* two top-ups, 09-06 and 09-08, and steady from 09-09.
- Likewise, with a repair on 09-21, a top-up on 09-22 and readings to 10-06, the top-up has no line and
  the tire is "steady for 14 days" from 09-22, where it has had 13. And a repair that's followed by 30
  daily top-ups, none with a step, gives its episode 16 REFILLS.

### For the owner to decide
These follow rules or limits in README.md or NOTES.md, but could hurt a user. Each was run, with one
reading a day.
- **A weekly check turns a real loss into a "top-up".** A tire is repaired at 240 kPa, and a week later
  drops to 185 on a check's day and stays there. It gets "held, steady for 32 days", a closed episode
  and no sudden drop. Without the checks it's "can't tell, since a sudden drop followed", and OPEN.
- **Weekly checks switch off the rule that two drops are a leak.** 240 to 215 kPa, and four weeks later
  to 190, with no air added, is an OPEN episode without them. With them it's "No leaks were found" and
  two sudden drops.
- **Checks close a leak that nobody mended or refilled** (NOTES.md's second question). A tire falls
  from 240 to 195 kPa and stays there. With checks listed, "Nothing is due". Without, it's `leaking`.
- **A first check within 5 days of the repair still restarts the 14 days,** which happens for most
  weekdays of a weekly round. A repair with 17 steady days is "held" without the checks, and "can't
  tell yet" if they begin 4 days after it.
- **A bad repair can hold on weekly top-ups.** A tire that loses 1.2 kPa a day, with a sensor in steps
  of 1 psi, gets "held, steady for 39 days" though every top-up is listed.
- **A flat that only one sample shows is dropped, even with a job listed for that day.** Five days
  after a repair, a tire reads 40 kPa, is topped up, and reads 240 again. The repair "held, steady for
  39 days". If it reads 40 on two days, it "DID NOT HOLD".
- **A coarse sensor is accused if its temperature never changes.** 30 days of 34 psi at 20 °C, with
  one 35 and four days later one 33, is an OPEN leak of 0.93 psi a day. With steps of 1 psi and noise
  of 1.5 kPa, that befell 149 of 1,000 sound tires read twice a day for 90 days, and none once there
  was any weather. With steps of 2.5 kPa, noise of 2 kPa and mild weather, it was 11.
- **Equal leaks in all four tires are missed.** Each loses 1.5 kPa a day and is filled every 14 days:
  "No leaks were found".
- **A mistyped year gets no warning.** A repair dated a year ahead turns `leaking` into `repair
  unproven` and takes away its LOW BY. One reading dated 2062 makes every other tire `silent`.
- **`--skip-bad-rows` skips a second header.** Join a log in kPa and one in psi with `cat`, and 34.8 psi
  is read as 34.8 kPa, an OPEN leak. The only warning is "skipped 1 bad row".
