#!/usr/bin/env python3
"""Runs a large shelter's year, with an outbreak that never dies out, through the built program."""
import datetime
import os
import random
import subprocess

PENS, PEN_SIZE, DAYS, ARRIVALS_A_DAY, MOVES_A_DAY = 100, 4, 365, 15, 60

random.seed(1)
start = datetime.date(2026, 1, 1)
pen_of, moves, tests, dog_count = {}, [], [], 0


def free_pen():
    taken = list(pen_of.values())
    return random.choice([pen for pen in range(PENS) if taken.count(pen) < PEN_SIZE])


for day in range(DAYS):
    date = start + datetime.timedelta(day)
    while len(pen_of) > 300:
        dog = random.choice(list(pen_of))
        moves.append(f"{date} 08:00,dog{dog},pen{pen_of.pop(dog)},outside")
    for dog in range(dog_count, dog_count + ARRIVALS_A_DAY):
        pen_of[dog] = free_pen()
        moves.append(f"{date} 09:00,dog{dog},outside,pen{pen_of[dog]}")
    dog_count += ARRIVALS_A_DAY
    for dog in random.sample(list(pen_of), min(MOVES_A_DAY, len(pen_of))):
        pen = free_pen()
        moves.append(f"{date} 12:00,dog{dog},pen{pen_of[dog]},pen{pen}")
        pen_of[dog] = pen
    if day % 7 == 6:
        tests.append(f"{date},dog{random.choice(list(pen_of))},positive")


def write(name, header, rows):
    with open(name, "w") as file:
        file.write("\n".join([header, *rows, ""]))


def report(*options):
    files = ["moves.csv", "tests.csv", "disease.csv", "--history", "history.json"]
    command = [os.environ["PROGRAM"], *files, "--today", "2026-12-31", *options]
    return subprocess.run(command, check=True, capture_output=True, text=True, timeout=120).stdout


write("moves.csv", "date,dog,from,to", moves)
write("tests.csv", "date,dog,result", tests)
timings = [
    "infectious_before_positive,3", "infectious_after_positive,14", "infectious_from_exposure,2",
    "infectious_through_exposure,14", "quarantine,14",
]
write("disease.csv", "timing,days", timings)
first = report()
table = first.split("RELEASE DATES\n")[1].split("\n\n")[0]
assert len(table.splitlines()) == dog_count + 1, "every dog has a row"
assert "HOLD" not in first, "the log is faultless"

rows = [row.split() for row in table.splitlines()]
kept = [row for row in rows if row[1] != "outside" or row[2] in ("positive", "quarantine")]
*shown, count = report("--current").split("RELEASE DATES\n")[1].split("\n\n")[0].splitlines()
assert [row.split() for row in shown] == kept, "just the current dogs have a row"
assert count == f"  {len(rows) - len(kept):,} dogs that have left aren't shown."

write("tests.csv", "date,dog,result", [*tests, "2026-01-01,dog0,positive"])
assert "New: dog0's positive test of 2026-01-01." in report()

# Every other dog turns out to have been vaccinated on arrival, and some have had a titer.
for dog in range(0, dog_count, 2):
    arrival = start + datetime.timedelta(dog // ARRIVALS_A_DAY)
    tests.append(f"{arrival},dog{dog},vaccinated")
    if dog % 10 == 0:
        tests.append(f"{arrival},dog{dog},protective titer")
write("tests.csv", "date,dog,result", [*tests, "2026-01-01,dog0,positive"])
write("disease.csv", "timing,days", [
    *timings, "protected_after_vaccination,7", "protected_before_titer,5",
])
protected = report()
assert ": protected\n" in protected and "'s vaccination of" in protected
assert "later)" not in protected and "no quarantine ->" not in protected, "no date is later"
assert "withdrawn" not in protected and "changed." not in protected, "only new rows are blamed"
