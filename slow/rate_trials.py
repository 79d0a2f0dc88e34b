#!/usr/bin/env python3
"""Prints the rows of README.md's two tables of trials, for the built program in $PROGRAM.

It takes a few minutes, and fails if README.md has other figures. The seeds are fixed.
"""
import math
import os
import random
import re
import subprocess
from collections import Counter
from multiprocessing import Pool
from pathlib import Path

SECOND = 50  # slots
PRACTICES = 2000
RANDOM_LOGS = 1000

# How long or short a stroke may be, and the chances of a loss under water and in the air.
STYLES = [
    (0, 1, 0),
    (0.05, 0.9, 0.02),
    (0.1, 0.9, 0.02),
    (0.05, 0.6, 0.1),
    (0.05, 0.4, 0.05),
    (0.05, 0.3, 0.1),
]

# A dropout's slots and its chance, and the chances of a loss in one and outside one.
DROPOUTS = {
    "single packets, 2% of them": (1, 0.02, 1, 0),
    "fifths of a second, 30% of them": (10, 0.3, 1, 0),
    "half seconds, 30% of them": (25, 0.3, 1, 0),
    "the same, losing 90% in them and 2% elsewhere": (25, 0.3, 0.9, 0.02),
    "whole seconds, 30% of them": (50, 0.3, 1, 0),
    "two seconds at a time, 30% of them": (100, 0.3, 1, 0),
}


def losses(rng, slots, chance):
    if chance in (0, 1):
        return ".x"[chance] * slots
    return "".join(".x"[rng.random() < chance] for _ in range(slots))


def rate_shown(log, withhold):
    options = f"--interval 20ms --max-delay 0s --max-airtime 0 --withhold {withhold}".split()
    command = [os.environ["PROGRAM"], *options]
    run = subprocess.run(command, input=log, capture_output=True, text=True, check=True)
    found = re.search(r"([\d.]+) strokes a minute", run.stdout)
    return found and float(found[1])


def practice(style, seed):
    """Two to seven pieces, at three rates that are 5% apart or more, with a rest after some."""
    unevenness, under, air = style
    rng = random.Random(seed)
    rates = []
    while len(rates) < 3:
        rate = rng.uniform(40, 110)
        if all(abs(math.log(rate / other)) > 0.05 for other in rates):
            rates.append(rate)

    log, held = "", Counter()
    for _ in range(rng.randint(2, 7)):
        rate, first = rng.choice(rates), len(log)
        start, end = first, first + rng.randint(30, 90) * SECOND
        while len(log) < end:
            length = 60 * SECOND / rate * rng.uniform(1 - unevenness, 1 + unevenness)
            log += losses(rng, math.ceil(start + 0.3 * length) - len(log), under)
            start += length
            log += losses(rng, math.ceil(start) - len(log), air)
        held[rate] += len(log) - first
        if rng.random() < 0.4:
            log += losses(rng, rng.randrange(60 * SECOND), air if rng.random() < 0.7 else under)

    shown = rate_shown(log + "." * len(log), 50)
    if shown is None:
        return "none"
    times = [time for rate, time in held.items() if abs(shown / rate - 1) <= 0.03]
    if not times:
        return "false"
    return "right" if 6 * max(times) >= 5 * max(held.values()) else "another"


def shows_a_rate(dropout, seed):
    slots, chance, inside, outside = dropout
    rng = random.Random(seed)
    parts = range(3600 * SECOND // slots)
    log = "".join(losses(rng, slots, inside if rng.random() < chance else outside) for _ in parts)
    return rate_shown(log, 25) is not None


if __name__ == "__main__":
    rows = []
    with Pool() as pool:
        for style in STYLES:
            unevenness, under, air = style
            found = Counter(pool.starmap(practice, [(style, seed) for seed in range(PRACTICES)]))
            strokes = f"up to {unevenness:.0%} long or short" if unevenness else "clean"
            counts = " | ".join(f"{found[kind]:,}" for kind in ["another", "false", "none"])
            rows.append(f"| {strokes} | {under:.0%}, {air:.0%} | {counts} |")
        for name, dropout in DROPOUTS.items():
            shown = pool.starmap(shows_a_rate, [(dropout, seed) for seed in range(RANDOM_LOGS)])
            rows.append(f"| {name} | {sum(shown)} |")

    print(*rows, sep="\n")
    readme = (Path(__file__).parent.parent / "README.md").read_text()
    assert all(row in readme for row in rows), "README.md has other figures"
