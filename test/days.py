#!/usr/bin/env python3
"""Runs a season as 250 days and as one, and compares their books and their speed."""
import datetime
import os
import re
import subprocess

DAYS, LOTS_A_DAY = 250, 20


def date(day):
    return datetime.date(2027, 1, 1) + datetime.timedelta(day)


def write_season(path, is_divided):
    lines = ["silo tower: fifo"]
    for day in range(DAYS):
        if is_divided:
            lines.append(f"day {date(day)}")
        for n in range(day * LOTS_A_DAY, (day + 1) * LOTS_A_DAY):
            lines.append(f'lot farm{n}: {4_000_000 + n * 7919 % 1_000_003} g from "Farm"')
            lines.append(f"fill(tower, farm{n})")

        # Most bags stay in stock, so that it would be slow to take stock every night.
        suffix = "" if is_divided else day
        lines.append(f"sacks{suffix}, rest{suffix} = bag(draw(tower, 77 t), 60 kg)")
        lines.append(f"order{suffix}, kept{day} = pick(sacks{suffix}, 320)")
        lines.append(f'ship("Santos", order{suffix})')
        lines.append(f'waste("sweepings", rest{suffix})')
    with open(path, "w") as file:
        file.write("\n".join(lines))


def run(*arguments):
    """Returns the balance's rows by origin, and the seconds of processor time."""
    before = os.times()
    command = [os.environ["PROGRAM"], *arguments]
    output = subprocess.run(command, check=True, capture_output=True, text=True).stdout
    after = os.times()
    rows = {}
    for line in output.split("\nBalance\n")[1].splitlines()[1:]:
        name, *weights = re.split(r"  +", line.strip())
        rows[name] = [int(weight[:-1].replace(" ", "")) for weight in weights]
    return rows, sum(after[2:4]) - sum(before[2:4])


write_season("whole.coffee", is_divided=False)
write_season("days.coffee", is_divided=True)
whole, undivided_time = run("whole.coffee")
season, season_time = run("days.coffee")
assert season == {name: [0] + row for name, row in whole.items()}, "the days change the balance"

earlier, _ = run("days.coffee", "--day", f"{date(0)}..{date(DAYS - 3)}")
later, day_time = run("days.coffee", "--day", f"{date(DAYS - 2)}")
closed_with = {name: row[4] for name, row in earlier.items() if row[4]}
assert closed_with == {name: row[0] for name, row in later.items() if row[0]}
for name, (opening, received, shipped, waste, stock) in later.items():
    assert opening + received == shipped + waste + stock, f"{name} doesn't add up"

# They take about as long. The margin is for a busy machine.
slowest = max(season_time, day_time)
assert slowest < 3 * undivided_time + 0.5, f"{slowest} s in days, but {undivided_time} s undivided"
