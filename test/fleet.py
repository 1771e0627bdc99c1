#!/usr/bin/env python3
"""Runs the built program on half a year of a made-up fleet, and scores it against the true story.

These logs are rougher than those of src/helpers/garage.tests. Sensors report at their own times, miss
readings and glitch, vehicles rest at weekends, and drivers top up whatever looks low.
An argument sets the number of vehicles.
"""
import datetime, math, os, random, re, subprocess, sys, time

START = datetime.datetime(2026, 9, 1)
DAYS = 180
ATMOSPHERE = 101.325


def stamp(days):
    return (START + datetime.timedelta(days=days)).strftime("%Y-%m-%d %H:%M:%S")


class Tire:
    def __init__(self, rng, sensor, wheel, full):
        self.sensor, self.wheel, self.kpa = sensor, wheel, full
        self.seepage = rng.uniform(0.01, 0.03) / 30
        self.lag = rng.uniform(0, 0.3)
        self.began = self.repaired = None
        if rng.random() < 0.2:
            self.began = rng.randint(20, 80) + rng.random()
            self.leak = math.exp(rng.uniform(math.log(0.005), math.log(0.08)))  # of the gauge, a day
            self.repaired = rng.choice([None, rng.randint(115, 140)])
            self.holds = rng.random() < 0.5

    def wait(self, now, until):
        is_mended = self.repaired and self.holds and now >= self.repaired + 0.5
        leaking = 0 if not self.began or is_mended else max(until - max(now, self.began), 0)
        self.kpa *= math.exp(-self.seepage * (until - now) - (leaking and self.leak * leaking))


def drive(rng, name, log, record):
    full, count, step = rng.choice([(240, 4, 1.4), (240, 4, 2.5), (240, 4, 6.9), (450, 4, 3.4), (760, 6, 6.9)])
    minutes = rng.choice([5, 20, 120])
    tires = [Tire(rng, f"{name}-{at}".upper(), at, full) for at in range(count)]
    front, now = 0.0, 0.0
    for day in range(DAYS):
        front = 0.7 * front + rng.gauss(0, 4)
        if day % 7 >= 5 and not any(tire.repaired == day for tire in tires):
            continue
        for start in (6.5 + rng.random(), 14 + rng.random()):
            for tire in tires:
                tire.wait(now, day + start / 24)
            now = day + start / 24
            heat = rng.uniform(15, 40)
            for tire in tires:
                if start > 12 and tire.repaired == day:
                    record.write(f"{stamp(day)[:10]},repair,{tire.sensor}\n")
                if start > 12 and (tire.repaired == day or tire.kpa < 0.8 * full or day % 63 == 0):
                    tire.kpa = full
                if start > 12 and day == 91:
                    tire.wheel = (tire.wheel + 2) % count
            for minute in range(0, 150, minutes):
                for tire in tires:
                    tire.wait(now, day + start / 24 + minute / 1440)
                now = day + start / 24 + minute / 1440
                outside = 18 - day / 7 + front - 6 * math.cos(math.tau * (now - 0.2))
                for tire in tires:
                    if rng.random() < 0.1:
                        continue
                    warmth = heat * (1 - math.exp(-minute / 20))
                    kpa = (tire.kpa + ATMOSPHERE) * (outside + warmth + 273.15) / 293.15 - ATMOSPHERE
                    kpa = round((kpa + rng.gauss(0, full / 300)) / step) * step
                    # A glitch that ends a log can't be told from a blowout.
                    if rng.random() < 0.0005 and day < DAYS - 1:
                        kpa = rng.choice([0, 1275])
                    celsius = round(outside + warmth * (1 - tire.lag) + rng.gauss(0, 0.5))
                    when = stamp(now + rng.random() / 1440)
                    log.write(f"{when},{name},W{tire.wheel},{tire.sensor},{kpa:.1f},{celsius}\n")
    for tire in tires:
        tire.full = full
    return tires


def rows_of(report, title):
    """Returns a section's rows by sensor."""
    rows = {}
    for section in report.split("\n\n"):
        if section.startswith(title):
            for line in section.splitlines()[2:]:
                cells = re.split("  +", line)
                rows.setdefault(cells[2], []).append(cells[3:])
    return rows


def is_start_within(tire, episodes, share):
    """Allows a weekend's silence, and the time that the leak needs to take this share of the pressure."""
    began = datetime.datetime.fromisoformat(episodes[0][0][-10:])
    return abs((began - START).days - int(tire.began)) <= 2 + share / tire.leak


def mistake(tire, episodes, repairs):
    if not tire.began:
        return episodes and "a sound tire was said to leak"
    if len(episodes) != 1:
        return "expected one episode"
    _, rate, _, _, state = episodes[0]
    # A top-up soon after a leak begins can hide its first tenth.
    if not is_start_within(tire, episodes, 0.1):
        return f"it began on {stamp(tire.began)}"
    if not 0.65 < float(rate.split()[0]) / (tire.leak * tire.full) < 1.25:
        return f"the true rate is {tire.leak * tire.full:.1f}"
    is_mended = bool(tire.repaired and tire.holds)
    if state.startswith("closed") != is_mended:
        return "the state is wrong"
    if tire.repaired and not repairs[0][1].startswith("held" if is_mended else "DID NOT HOLD"):
        return "the repair was misjudged"


def work_list_mistakes(command, tires):
    """The tires that still leak are due, and no others are, since drivers top up what's low."""
    with open("placards.csv", "w") as placards:
        placards.write("vehicle,wheel,pressure_kpa\n")
        placards.writelines(f"{tire.sensor.split('-')[0].lower()},,{tire.full}\n" for tire in tires)

    started = time.time()
    command = command + ["--due", "placards.csv"]
    due = rows_of(subprocess.run(command, check=True, stdout=subprocess.PIPE, text=True).stdout, "Work list")
    print(f"{len(due)} tires are due, {time.time() - started:.1f} s")
    return [
        f"{tire.sensor}: the work list is wrong: {due.get(tire.sensor)}"
        for tire in tires
        if [row[-1].removeprefix("LOW, ") for row in due.get(tire.sensor, [])]
        != (["leaking"] if tire.began and not (tire.repaired and tire.holds) else [])
    ]


def air_check_mistakes(command, tires):
    """Lists a check of every tire each week. Just the good repairs still hold."""
    with open("service.csv") as record, open("checked.csv", "w") as checked:
        checked.write(record.read())
        for day in range(2, DAYS, 7):
            checked.writelines(f"{stamp(day)[:10]},top-up,{tire.sensor}\n" for tire in tires)

    started = time.time()
    report = subprocess.run(command[:-1] + ["checked.csv"], check=True, stdout=subprocess.PIPE, text=True).stdout
    print(f"with weekly air checks, {time.time() - started:.1f} s")
    episodes, repairs = rows_of(report, "Leak episodes"), rows_of(report, "Repairs")
    mistakes = []
    for tire in tires:
        is_mended = bool(tire.repaired and tire.holds)
        is_open = any(row[-1].startswith("OPEN") for row in episodes.get(tire.sensor, []))
        is_held = any(row[-1].startswith("held") for row in repairs.get(tire.sensor, []))
        if is_held != is_mended or is_open != bool(tire.began and not is_mended):
            mistakes.append(f"{tire.sensor}: with air checks: {episodes.get(tire.sensor)} {repairs.get(tire.sensor)}")
    return mistakes


def main():
    vehicles = int(sys.argv[1]) if len(sys.argv) > 1 else 100
    with open("log.csv", "w") as log, open("service.csv", "w") as record:
        log.write("time,vehicle,wheel,sensor,pressure_kpa,temperature_c\n")
        record.write("time,event,sensor\n")
        tires = [t for at in range(vehicles) for t in drive(random.Random(at), f"v{at}", log, record)]

    started = time.time()
    command = [os.environ["PROGRAM"], "log.csv", "--service", "service.csv"]
    report = subprocess.run(command, check=True, stdout=subprocess.PIPE, text=True).stdout
    print(f"{len(tires)} tires, {os.path.getsize('log.csv') >> 20} MB, {time.time() - started:.1f} s")

    episodes, repairs = rows_of(report, "Leak episodes"), rows_of(report, "Repairs")
    mistakes = [f"{sensor}: nobody let air out: {rows}" for sensor, rows in rows_of(report, "Sudden").items()]
    for tire in tires:
        found = episodes.get(tire.sensor, []), repairs.get(tire.sensor, [])
        if wrong := mistake(tire, *found):
            mistakes.append(f"{tire.sensor}: {wrong}: {found}")
    leaking = [tire for tire in tires if tire.began and tire.sensor in episodes]
    close = sum(is_start_within(tire, episodes[tire.sensor], 0.01) for tire in leaking)
    print(f"{len(leaking)} leaks, {close} of them with a start that's close")
    if close < 0.85 * len(leaking):
        mistakes.append("too few starts are close")
    mistakes += work_list_mistakes(command, tires) + air_check_mistakes(command, tires)
    sys.exit("\n".join(mistakes) or None)


main()
