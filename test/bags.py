#!/usr/bin/env python3
"""Fills 100,000 small bags from one blend, and checks the running total of every origin."""
import os
import re
import subprocess
from collections import Counter

SIZE = 250

# A few large lots, and many that have far less than a gram in each bag.
weights = [17_000_003, 7_000_001, 999_983] + [1 + n**3 for n in range(17)]
opening = {f"farm{n}": grams for n, grams in enumerate(weights)}
whole = sum(weights)

with open("bags.coffee", "w") as file:
    print("grades defects", file=file)
    for name, grams in opening.items():
        print(f'lot {name}: {grams} g from "Farm" graded 3% defects', file=file)
    print(f"sacks, leftover = bag(blend({', '.join(opening)}), {SIZE} g)", file=file)

command = [os.environ["PROGRAM"], "bags.coffee", "--bags"]
output = subprocess.run(command, check=True, capture_output=True, text=True).stdout
bags = re.findall(r" in 1 bag \(lot \d+\), uncertified: (.*)", output)
assert len(bags) == whole // SIZE

found = Counter()
for count, bag in enumerate(bags, 1):
    for name, grams in re.findall(r"(farm\d+) (\d+) g", bag):
        found[name] += int(grams)
    assert sum(found.values()) == count * SIZE, f"bag {count} has the wrong weight"
    for name, held in opening.items():
        off = found[name] * whole - held * count * SIZE
        assert abs(off) < whole, f"the first {count} bags are a gram or more off in {name}"
