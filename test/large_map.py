#!/usr/bin/env python3
"""Runs the built program on as many regions as the US has census tracts, and checks what it prints."""
import csv
import io
import math
import os
import random
import re
import subprocess
from collections import Counter
from fractions import Fraction

AVERAGE = "1,187.43"

random.seed(1)
cents = {
    f"tract {number}": None if number % 50 == 0 else int(100 * random.lognormvariate(7, 0.35))
    for number in range(85_000)
}
with open("rents.csv", "w") as file:
    file.write("tract,rent\n")
    for name, rent in cents.items():
        file.write(f"{name},\n" if rent is None else f"{name},{rent // 100}.{rent % 100:02}\n")


def run(*options):
    command = [os.environ["PROGRAM"], "rents.csv", "--precision", "1", "--require", AVERAGE, *options]
    answer = subprocess.run(command, capture_output=True, text=True, timeout=120)
    assert answer.returncode == 0, answer.stderr
    return answer


def number(text):
    return Fraction(text.replace(",", ""))


def agrees(label, figure):
    match label.split():
        case ["Under", high]:
            return figure < number(high)
        case [low, "to", "under", high]:
            return number(low) <= figure < number(high)
        case [low, "or", "more"]:
            return number(low) <= figure


def closed(label):
    low, is_between, high = label.partition(" to under ")
    return f"{low} to {math.ceil(number(high)) - 1:,}" if is_between else label


for_map = run("--csv")
rows = list(csv.DictReader(io.StringIO(for_map.stdout)))
assert [row["region"] for row in rows] == list(cents)
for row in rows:
    rent = cents[row["region"]]
    labels = [row[f"label_{letter}"] for letter in "ABC"]
    if rent is None:
        assert row["figure"] == "" and labels == ["No data"] * 3, row
    else:
        figure = (rent + 50) // 100
        assert row["figure"] == f"{figure:,}", row
        assert all(agrees(label, figure) for label in labels), row

closed_rows = list(csv.DictReader(io.StringIO(run("--csv", "--closed-labels").stdout)))
assert closed_rows == [
    row | {f"label_{letter}": closed(row[f"label_{letter}"]) for letter in "ABC"} for row in rows
]

# The comparison that the editor reads has to match the table that the map is drawn from.
sections = run().stdout.split("\n\n")
*legends, changes = [section.splitlines()[2:] for section in sections[:4]]
for letter, lines in zip("ABC", legends, strict=True):
    cells = [re.split(r"  +", line.strip()) for line in lines]
    counts = {label: number(count) for *_, label, count in cells}
    assert counts == Counter(row[f"label_{letter}"] for row in rows), lines
    assert len(counts) == 6 and sum(AVERAGE in label for label in counts) == 2, lines

columns = ["region", "figure", "band_A", "band_B", "band_C"]
contested = [row for row in rows if len({row[column] for column in columns[2:]}) > 1]
assert sorted(re.split(r"  +", line) for line in changes) == sorted(
    [row[column] for column in columns] for row in contested
)

# Scripts get a development build, which may first log that a task ran for over 100 ms.
assert for_map.stderr[for_map.stderr.index("Rounding takes") :] == sections[4] + "\n"

known = [row for row in rows if row["figure"]]
lowest, highest = [pick(known, key=lambda row: number(row["figure"])) for pick in (min, max)]
assert sections[-1].splitlines() == [
    'Columns: names from "tract", values from "rent"',
    f"Lowest figure: {lowest['figure']} ({lowest['region']})",
    f"Highest figure: {highest['figure']} ({highest['region']})",
]
