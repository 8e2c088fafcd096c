#!/usr/bin/env python3
"""Runs a year whose intakes or adoptions name a pen in place of outside through the built program."""
import datetime
import os
import shutil
import subprocess

shutil.copy(os.path.join(os.path.dirname(__file__), "../example/disease.csv"), ".")


def report(dog_count, source, destination):
    with open("moves.csv", "w") as moves, open("tests.csv", "w") as tests:
        print("date,dog,from,to", file=moves)
        print("date,dog,result", file=tests)
        for dog in range(dog_count):
            day = datetime.date(2026, 1, 1) + datetime.timedelta(dog // 6)
            print(f"{day},d{dog},{source},P{dog % 100}", file=moves)
            print(f"{day + datetime.timedelta(10)},d{dog},P{dog % 100},{destination}", file=moves)
            if dog == dog_count // 2:
                print(f"{day},d{dog},positive", file=tests)
    files = ["moves.csv", "tests.csv", "disease.csv", "--history", "history.json"]
    command = [os.environ["PROGRAM"], *files, "--today", "2027-01-06"]
    return subprocess.run(command, capture_output=True, text=True, timeout=60)


for dog_count, source, destination, pen in [
    (2000, "Stray", "outside", "Stray"), (400, "outside", "Adopted", "Adopted"),
]:
    refused = report(dog_count, source, destination)
    assert (refused.returncode, refused.stdout) == (1, "") and pen in refused.stderr

assert report(2000, "outside", "outside").returncode == 0
assert report(100, "Stray", "Adopted").returncode == 0, "the largest crowd that's accepted"
