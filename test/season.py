#!/usr/bin/env python3
"""Runs a large warehouse's season through the built program, and adds up what it prints."""
import os
import re
import subprocess
from collections import Counter

WEEKS, LOTS_A_WEEK = 50, 100

lines = ["""grades defects
silo tower: fifo
silo remnants: mixing
procedure receive(raw: lot) {
  bad, good = sort(raw, defects)
  waste("defects", bad)
  fill(tower, good)
}
procedure container() {
  sacks, leftover = bag(blend(draw(tower, 19 t), draw(remnants, 10%)), 60 kg)
  ship("Santos", sacks)
  fill(remnants, leftover)
}"""]
opening = {}
for week in range(WEEKS):
    for n in range(week * LOTS_A_WEEK, (week + 1) * LOTS_A_WEEK):
        opening[f"farm{n}"] = grams = 4_000_000 + n * 7919 % 1_000_003
        lines.append(f'lot farm{n}: {grams} g from "Farm" graded {n % 5}% defects')
        lines.append(f"receive(farm{n})")
    lines.append("repeat 20 { container() }")
with open("season.coffee", "w") as file:
    file.write("\n".join(lines))

command = [os.environ["PROGRAM"], "season.coffee", "--faulty", "farm0"]
output = subprocess.run(command, check=True, capture_output=True, text=True).stdout
report, recall = output.split("\nRecall of farm0\n")


def number(text):
    return int(text.replace(" ", ""))


listed = Counter()
for name, grams in re.findall(r"^    (farm\d+) +Farm +([\d ]+) g", report, re.M):
    listed[name] += number(grams)
assert listed == opening, "the shipments, waste and stock don't add up to each opening lot"

assert report.count("\nShipment ") + 1 == WEEKS * 20
found = sum(map(number, re.findall(r"has ([\d ]+) g of farm0", recall)))
assert found == opening["farm0"], "the recall doesn't find every gram"

# The silo of remnants is never emptied, so the first lot touches every container after it.
assert recall.count("  Shipment ") == WEEKS * 20
