# Reviews
Bugs 1 and 2 of the first review are fixed, and so are bugs 1 to 3 of the second. The rest are open.

## 2027-01-09, after the ticket on weekly air checks
**Tried:** 3,000 simulated vans with and without their weekly checks listed, and about 4,000 exact
stories that vary the check day and a new nail's date. 8,000 erratic vans gave no panic, and the same
report, history and work list with their rows shuffled and doubled. Also tried were noisy sound tires,
blowouts, dates from the year 1 to 9999, a BOM, CR LF, bad UTF-8, joined and cut files, a full disk,
and the gaps that README.md and NOTES.md name. A year of 8,000 tires with 416,000 checks took 12 s.

### Bugs, worst first
**1. Listing the other tires' air checks hides a tire's leak, or undoes its good repair.** This writes
the input. A is repaired on 09-20, reads 240 kPa for a month, and then loses 0.8 kPa a day for four
weeks (1.6% of its air a week), with no air added. B, C and D are sound: they seep 0.2 kPa a day, and
are filled at each weekly check.

    import datetime as t
    day = lambda d: t.date(2026, 9, 1) + t.timedelta(d)
    log, jobs = open("log.csv", "w"), open("jobs.csv", "w")
    print("time,vehicle,wheel,sensor,pressure_kpa,temperature_c", file=log)
    print("time,event,sensor\n2026-09-20,repair,A", file=jobs)
    nail = 52
    for d in range(nail + 29):
        a = 240 - 3 * max(d - 5, 0) if d < 20 else 240 - 0.8 * max(d - nail, 0)
        for s in "ABCD":
            kpa = a if s == "A" else 240 - 0.2 * ((d - 6) % 7)
            print(f"{day(d)} 07:00,van,{s},{s},{kpa:.1f},20", file=log)
            if d % 7 == 5: print(f"{day(d)},top-up,{s}", file=jobs)

Run `slow-leaks log.csv --service jobs.csv`, and again with `--due` and a placard of 240 kPa.
- *Right:* "held, steady for 32 days, then a new leak about 2026-10-23", an OPEN episode down to
  218 kPa, and A on the work list as `leaking`. The program says just that if no checks are listed, or
  only A's. NOTES.md calls a loss of over 1% a week a leak, and the ticket says that a careful record
  shouldn't get the worse answer.
- *Got:* no second episode, **"held, steady for 60 days" and "Nothing is due."**
- With `nail = 45`, the right answer is "held, steady for 25 days, then a new leak about 2026-10-16",
  as it is with no checks or only A's. *Got:* **"can't tell yet"**, the first episode still OPEN, no
  new one, and `repair unproven` with no LOW BY. That breaks the ticket's "A good repair holds whether
  or not its weekly air checks are listed", which is also rule 4 of NOTES.md.

Among the 3,000 noisy vans, listing all four tires' checks also turned two repairs from "held" to
"DID NOT HOLD". Both held with only their own checks listed.

**2. A blowout at the end of a log is lost if a fuller reading has the same time.** That's ordinary
for a sensor that reports every few seconds, in a log with times to the minute, as in README.md.

    time,vehicle,wheel,sensor,pressure_kpa,temperature_c
    2026-09-19 07:00,van,FL,A,240,20
    2026-09-20 07:01,van,FL,A,240,20
    2026-09-20 07:02,van,FL,A,240,20
    2026-09-20 07:02,van,FL,A,0,20

- *Right:* an OPEN episode, and `LOW, leaking` at 0 kPa on the work list, as when the last row says
  07:03. No reading is later than the 0, and NOTES.md says "A loss in a sensor's last reading is always
  believed, since it may be a blowout."
- *Got:* "No leaks were found." and "Nothing is due."

**3. A top-up that's listed for the day after another job is lost.** Take a sound tire that reads
240 kPa at 07:00 on each day of September 2026, with top-ups listed by date for 09-06, 09-07, 09-08
and 09-09, and run `--history`.
- *Right:* four top-ups, and steady from 09-10. The ticket says that such a tire "keeps every top-up
  in its history", and that any top-up but an air check restarts the 14 days.
- *Got:* two top-ups, 09-06 and 09-08, and steady from 09-09.
- Likewise, with a repair on 09-21, a top-up on 09-22 and readings to 10-06, the top-up has no line and
  the tire is "steady for 14 days" from 09-22, where it has had 13. And a repair that's followed by 30
  daily top-ups, none with a step, gives its episode 16 REFILLS.

### For the owner to decide
These follow rules or limits in README.md or NOTES.md, but could hurt a user. Each was run, with one
reading a day.
- **A weekly check turns a real loss into a "top-up".** A tire is repaired at 240 kPa, and a week later
  drops to 185 on a check's day and stays there. It gets "held, steady for 32 days", a closed episode
  and no sudden drop. Without the checks it's "can't tell, since a sudden drop followed", and OPEN.
- **Weekly checks switch off the rule that two drops are a leak.** 240 to 215 kPa, and four weeks later
  to 190, with no air added, is an OPEN episode without them. With them it's "No leaks were found" and
  two sudden drops.
- **Checks close a leak that nobody mended or refilled** (NOTES.md's second question). A tire falls
  from 240 to 195 kPa and stays there. With checks listed, "Nothing is due". Without, it's `leaking`.
- **A first check within 5 days of the repair still restarts the 14 days,** which happens for most
  weekdays of a weekly round. A repair with 17 steady days is "held" without the checks, and "can't
  tell yet" if they begin 4 days after it.
- **A bad repair can hold on weekly top-ups.** A tire that loses 1.2 kPa a day, with a sensor in steps
  of 1 psi, gets "held, steady for 39 days" though every top-up is listed.
- **A flat that only one sample shows is dropped, even with a job listed for that day.** Five days
  after a repair, a tire reads 40 kPa, is topped up, and reads 240 again. The repair "held, steady for
  39 days". If it reads 40 on two days, it "DID NOT HOLD".
- **A coarse sensor is accused if its temperature never changes.** 30 days of 34 psi at 20 °C, with
  one 35 and four days later one 33, is an OPEN leak of 0.93 psi a day. With steps of 1 psi and noise
  of 1.5 kPa, that befell 149 of 1,000 sound tires read twice a day for 90 days, and none once there
  was any weather. With steps of 2.5 kPa, noise of 2 kPa and mild weather, it was 11.
- **Equal leaks in all four tires are missed.** Each loses 1.5 kPa a day and is filled every 14 days:
  "No leaks were found".
- **A mistyped year gets no warning.** A repair dated a year ahead turns `leaking` into `repair
  unproven` and takes away its LOW BY. One reading dated 2062 makes every other tire `silent`.
- **`--skip-bad-rows` skips a second header.** Join a log in kPa and one in psi with `cat`, and 34.8 psi
  is read as 34.8 kPa, an OPEN leak. The only warning is "skipped 1 bad row".

## 2027-01-09, a second review of the same code
The three bugs above are still open, and aren't repeated here.

**Tried:** warning lights, jobs that name a wheel, moves between wheels and vehicles, repeated flats,
and about 1,900 exact stories of a good repair and a later leak. On 300 of `test/fleet.py`'s vehicles,
time offsets and psi with °F changed no finding, and records with no air checks got the same report
and history as before the last ticket. Also tried were logs read every 2 to 30 days, control
characters, bare CRs, and three years of hourly readings with daily jobs. A year of 8,000 tires with
416,000 checks listed by wheel took 13 s. Nothing panicked. All input was simulated.

### Bugs, worst first
This writes the input for each, to be run as `slow-leaks N.csv --service N-jobs.csv`. The placard for
`--due` is 240 kPa, unless another is given.

    import datetime as t
    day = lambda d: t.date(2026, 9, 1) + t.timedelta(d)
    def write(n, rows, job_day, job):  # A row is (day, hour, wheel, sensor, kPa).
        with open(f"{n}.csv", "w") as log:
            print("time,vehicle,wheel,sensor,pressure_kpa,temperature_c", file=log)
            for d, h, w, s, kpa in rows: print(f"{day(d)} {h:02}:00,van,{w},{s},{kpa:.1f},20", file=log)
        open(f"{n}-jobs.csv", "w").write(f"time,event,vehicle,wheel\n{day(job_day)}{job}\n")
    def van(a, days, hours=[7]):  # B, C and D are sound.
        return [(d, h, w, s, a(d, h) if s == "A" else 240) for d in range(days) for h in hours
                for w, s in zip(["FL", "FR", "RL", "RR"], "ABCD")]
    repair, light = ",repair,van,FL", ",warning-light,van,"

    write(1, van(lambda d, h: 240 - 3 * d if d < 10 else 0 if d > 10 and h == 7 else 240, 40, [7, 17]), 9, repair)
    write(2, van(lambda d, h: 240 - 3 * max(d - 5, 0) if d < 20
                 else 240 - 0.7 * max(d - (41 if d < 77 else 77), 0), 137), 19, repair)
    write(3, [r for r in van(lambda d, h: 240 - 3 * d, 31, [7, 9]) if r[:4] != (30, 9, "FL", "A")], 30, " 09:00" + light)
    write(4, van(lambda d, h: (240 if d < 35 else 270 if d < 39 else 318) - 2 * d, 60), 37, light)
    write(5, van(lambda d, h: 0, 20), 5, light)
    write(6, [(d, 7, "FL", "OLD", 240) for d in range(10)]
          + [(d, 7, "FL" if d < 40 else "SPARE", "A", 240 - 5 * (d - 30) if 30 < d < 42 else 240)
             for d in range(10, 70)], 41, repair)
    write(7, [(d, 7, "HÖ", "A", 240) for d in range(10)], 0, light)

**1. A tire that's flat every morning has a repair that "held".** A is repaired on 09-10. On each of 29
mornings from 09-12 it reads 0 kPa, and by 17:00 it has been pumped up to 240.
- *Right:* "DID NOT HOLD", an OPEN episode and `leaking`, as when those mornings read 1 kPa. NOTES.md
  drops a lone spike "unless it recurs", and its rule 3 says that adding air makes no repair hold while
  the readings show the tire still leaking. README.md's gap is a flat that only one sample shows.
- *Got:* **"held, steady for 29 days", a closed episode and "Nothing is due."** It also holds if the
  tire is flat every third morning, and with no earlier leak that gets "No leaks were found."

**2. A good repair "DID NOT HOLD" because of a new slow leak weeks later.** A is repaired on 09-20 and
reads exactly 240 kPa for 21 days. From 10-12 it loses 0.7 kPa a day (1.4% of its air a week). It's
filled on 11-17, and goes on leaking. No top-up is listed.
- *Right:* "held", the first episode closed, and a second one. NOTES.md says that steadiness takes 14
  days, "and a leak that starts after that is a new episode". With the log cut off on 10-12, the
  program says "held, steady for 21 days". Without the top-up, it says that and "then a new leak".
- *Got:* **"DID NOT HOLD, losing 0.7 kPa/day by 2026-11-17"**, and one OPEN episode from 09-06. With
  the log cut off on 11-16, it's "can't tell yet, needs 14 steady days", and `repair unproven`.

**3. A warning light overlooks the low tire if it missed one transmission.** All four tires report at
07:00 and 09:00. On 10-01, A is down to 150 kPa at 07:00 and isn't heard at 09:00, the light's time.
- *Right:* `FL A`, "LEAK: 150 kPa when adjusted, usually 240 kPa", since a light "is put down to the
  vehicle's lowest tire". The program says that if the light is at 12:00, further from every reading.
- *Got:* `FR B`, 240 kPa, **"no tire was unusually low"**. On `test/fleet.py`'s vehicles, of 1,080
  lights within two hours after a leaking tire read under 82%, 26 got that answer with a sound tire named.

**4. A warning light has "no leak" in the middle of that tire's open episode.** A loses 2 kPa on every
day of the log. It's pumped up to 200 kPa on 10-06 and to 240 on 10-10, and the light is on 10-08.
- *Right:* "LEAK". NOTES.md says "The cause is a leak if it was leaking", and the same report has A's
  episode OPEN from 09-01 to 10-30.
- *Got:* **"short of air, with no leak: 196 kPa when adjusted, usually 226 kPa"**.

**5. A warning light for a dead flat tire is put down to the cold.** A reads 0 kPa at 20 °C throughout.
- *Right:* anything but the cold, which explains none of it.
- *Got:* **"cold: 0 kPa when adjusted, usually 0 kPa"**, under "No leaks were found."

**6. A repair that names a wheel goes to a tire that was replaced a month before.** OLD is last heard
on FL on 09-10. A takes its place, leaks, and is last heard there on 10-10. It's then carried as SPARE,
while a spare with no sensor is on FL. The repair is listed for `van,FL` on 10-12.
- *Right:* A's repair, which held. A job on a wheel "is for the tire that was last heard there before it".
- *Got:* a repair of **OLD**, "can't tell yet", none for A, and no warning. Without OLD's rows, the run
  is refused: "a tire on van FL, which the logs don't have".

**7. Wheels ignore case only in ASCII, so a placard is passed over.** The tire on `HÖ` reads 240 kPa.
Run `--due` with the placards `,,240` and `van,hö,310`.
- *Right:* `LOW`, as with `van,HÖ,310`. NOTES.md says "Sensor ids and wheels ignore case".
- *Got:* "Nothing is due."

### For the owner to decide
These follow the written rules, or no rule covers them, but could hurt a user. Each was run.
- **A second `--service` silently replaces the first,** though several logs may be named. The first
  file's repairs and lights vanish from the report.
- **A placard row that fits no tire gets no warning.** With `Van` typed for `van`, a tire at 240 of
  310 kPa takes the default of 240, and "Nothing is due".
- **A wild high last reading takes a low tire off the work list.** A month at 150 kPa that ends with one
  1,275, which is `test/fleet.py`'s own glitch, gives "Nothing is due". A leaking tire goes from `LOW`
  to a LOW BY that's a year off.
- **A good repair is blamed if the tire was pumped up for the drive to the shop.** It's filled to
  280 kPa at 08:00, is down to 238 when it's mended at 14:00, and stays there for a month. The repair
  is listed for 14:00, but is placed at the 08:00 step, and "DID NOT HOLD".
- **A light's "usual pressure" misleads after a rotation or a drop.** A tire that moved from a rear wheel
  at 310 kPa to a front one at 240 takes the blame, "with no leak", from one that has leaked from 240 to
  189. And a light on the day that a tire drops from 240 to 150, and stays for 50 days, gets "no tire
  was unusually low".
- **A light that's timed during a drive goes by warm pressures.** A tire that has leaked to 194 of 240 kPa
  reads 224 at 50 °C, so "no tire was unusually low". Listed by date, the same light is a LEAK.
