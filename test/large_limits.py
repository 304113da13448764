#!/usr/bin/env python3
"""Runs the built program with limits on 85,000 rents, and follows the advice in its refusals."""
import csv
import io
import os
import random
import re
import subprocess
from collections import defaultdict

random.seed(1)
with open("limited_rents.csv", "w") as file:
    file.write("tract,rent\n")
    for number in range(85_000):
        rent = 0 if number % 3 == 0 else random.lognormvariate(7, 0.35)
        file.write(f"tract {number},{rent:.2f}\n")


def run(*options):
    command = [os.environ["PROGRAM"], "limited_rents.csv", "-p", "1", "-r", "1187.43", "--csv"]
    return subprocess.run([*command, *map(str, options)], capture_output=True, text=True, timeout=60)


def check_keeps(answer, least, most):
    assert answer.returncode == 0, answer.stderr
    bands = defaultdict(list)
    for row in csv.DictReader(io.StringIO(answer.stdout)):
        for column in row.keys() & {"band_A", "band_B", "band_C"}:
            bands[column, row[column]].append(row["figure"])
    assert len(bands) in (5, 10, 15)
    for band, figures in bands.items():
        assert len(figures) >= least and (len(figures) <= most or len(set(figures)) == 1), band


def advice(refusal, option):
    assert refusal.returncode == 1 and refusal.stdout == "", refusal.stderr
    return int(re.search(rf"Try {option} (\d+)$", refusal.stderr)[1])


check_keeps(run("--min-regions", "10%", "--max-regions", "25%"), 8_500, 21_250)

# The limit that's advised can be kept, and one that's stricter by a single region can't.
largest = advice(run("--min-regions", "20%"), "--min-regions")
check_keeps(run("--min-regions", largest), largest, 85_000)
assert advice(run("--min-regions", largest + 1), "--min-regions") == largest

smallest = advice(run("--min-regions", "10%", "--max-regions", "1%"), "--max-regions")
check_keeps(run("--min-regions", "10%", "--max-regions", smallest), 8_500, smallest)
assert advice(run("--min-regions", "10%", "--max-regions", smallest - 1), "--max-regions") == smallest
