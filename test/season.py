#!/usr/bin/env python3
"""Runs the built program, $PROGRAM, on two made-up hours at 500 packets a second.

Its best counts, and a spread of the others, are checked by a loop over the groups. It then plans for
a boat of twenty such logs, with and without two faulty sensors.
"""
import os
import random
import re
import subprocess
from pathlib import Path

SLOTS = 3_600_000
STROKE = 400  # slots, which is 75 strokes a minute


def paddling(seed, slots, stroke=STROKE):
    """The paddle is under for 30% of each stroke, and loses 90% of its packets there."""
    rng = random.Random(seed)
    symbols = []
    while len(symbols) < slots:
        length = round(stroke * rng.uniform(0.95, 1.05))
        for at in range(length):
            symbols.append("x" if rng.random() < (0.9 if at < 0.3 * length else 0.02) else ".")
    return "".join(symbols[:slots])


def saved(log, group, spacing):
    delay = group * spacing
    return sum(
        log[first + delay] == "." and log[first : first + delay : spacing].count("x") == 1
        for block in range(0, len(log), delay)
        for first in range(block, min(block + spacing, len(log) - delay))
    )


def plan(log="", names=(), more_options=()):
    options = "--interval 2ms --max-delay 2s --max-airtime 25 --top 10000".split()
    command = [os.environ["PROGRAM"], *names, *options, *more_options]
    run = subprocess.run(command, input=log, capture_output=True, text=True, check=True)
    return run.stdout.replace(",", "")


log = paddling(1, SLOTS)
learning, withheld = log[: SLOTS * 3 // 4], log[SLOTS * 3 // 4 :]
report = plan(log)

allowed = sum(1000 // group for group in range(4, 1001))
assert f"Tried {allowed} layouts" in report
assert abs(float(re.search(r"([\d.]+) strokes a minute", report)[1]) - 75) < 0.5
assert abs(float(re.search(r"bad +\S+ +([\d.]+)%", report)[1]) - 90) < 0.5

rows = [tuple(map(int, row)) for row in re.findall(r"(?m)^ +(\d+) +(\d+) +\S+s +\S+% +(\d+) ", report)]
assert rows == sorted(rows, key=lambda row: (-row[2], -row[0], row[1]))
for group, spacing, count in rows[:3] + rows[3::300]:
    assert count == saved(learning, group, spacing), (group, spacing, count)

group, spacing, _ = rows[0]
choice, test = report.split("Withheld stretch")
assert f"Groups of {group} readings spaced {spacing} slots apart" in choice
assert f"saves {saved(withheld, group, spacing)} of {withheld.count('x')} lost" in test

# All that's printed before the test is the same, whatever the withheld stretch holds.
assert plan(learning + "x." * (len(withheld) // 2)).split("Withheld stretch")[0] == choice

# So is the whole report, in the other spelling.
assert plan(log.translate(str.maketrans(".x", "10"))) == report

# A ladder of rates, in pieces of a minute with rests between them. There are twice as many at 60.
pieces = [paddling(seed, 30_000, stroke) for seed, stroke in enumerate([400, 500, 600, 500, 300])]
ladder = "".join(piece + "." * 6_000 for piece in pieces) * 20
assert len(ladder) == SLOTS
assert abs(float(re.search(r"([\d.]+) strokes a minute", plan(ladder))[1]) - 60) < 0.5

# A boat of twenty paddles. Each log is one of those two, begun at a different place.
seats = {}
for seat, source in enumerate([log, ladder] * 10, 1):
    name, start = f"seat{seat}.log", seat * 100_003
    seats[name] = source[start:] + source[:start]
    Path(name).write_text(seats[name])

boat = plan(names=seats)
assert f"Tried {allowed} layouts" in boat
ADVICE = r"(?s)Groups of (\d+) readings spaced (\d+) slots.*?saves (\d+)"
group, spacing, total = map(int, re.search(ADVICE, boat).groups())
cells = {name: [row.split() for row in re.findall(rf"  {name} (.*)", boat)] for name in seats}
assert total == sum(int(learning_row[2]) for _, learning_row, _ in cells.values())

# Each log's first row is what a run on it alone gives.
for name in seats:
    alone = plan(names=[name])
    assert cells[name][0] == [
        re.search(r"longest (\d+)", alone)[1],
        re.search(r"([\d.]+) strokes a minute", alone)[1],
        *re.search(ADVICE, alone).groups(),
    ], name

# Its other two are for the boat's layout. The loop is slow, so it checks one log of each kind.
for name in ["seat1.log", "seat20.log"]:
    stretches = seats[name][: len(learning)], seats[name][len(learning) :]
    counts = [[len(part), part.count("x"), saved(part, group, spacing)] for part in stretches]
    assert [list(map(int, row[:3])) for row in cells[name][1:]] == counts, name

# Two faulty sensors are listed, and change nothing else.
Path("wet.log").write_text("xxxxxxxxx." * (SLOTS // 10))
Path("dead.log").write_text("0" * SLOTS)
assert plan(names=["wet.log", *seats, "dead.log"], more_options=["--max-loss", "50"]) == (
    "Left out\n"
    "  2 logs lost more than 50% of the packets before the withheld stretch.\n"
    "  log        loses\n"
    "  wet.log    90.0%\n"
    "  dead.log  100.0%\n"
    "\n" + boat
)
