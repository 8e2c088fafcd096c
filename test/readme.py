#!/usr/bin/env python3
"""Runs README.md's example as it's shown, twice over, and checks the rows and reports that it quotes."""
import os
import pathlib
import re
import shutil
import subprocess

project = pathlib.Path(__file__).resolve().parent.parent
shutil.copytree(project / "example", "example")
os.mkdir("tmp")
os.symlink(os.environ["PROGRAM"], "tmp/main")


def blocks(kind):
    return re.findall(f"```{kind}\n(.*?)```", (project / "README.md").read_text(), re.DOTALL)


def example(name):
    return (project / "example" / name).read_text()


for shown, name in zip(blocks("csv"), ["moves.csv", "tests.csv"], strict=True):
    assert set(shown.splitlines()) <= set(example(name).splitlines()), name

reports = ["first-report.txt", "second-report.txt"]
for commands, shown, name in 2 * list(zip(blocks("sh"), blocks("text"), reports, strict=True)):
    script = commands.replace("stet build\n", "")
    printed = subprocess.run(["sh", "-ec", script], check=True, capture_output=True, text=True).stdout
    assert printed == example(name) and shown in printed, name
