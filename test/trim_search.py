#!/usr/bin/env python3
# Holds the built program's `trim` to a plain search that only asks `pace`. The search and the prices
# are written from README.md's rules for `trim`, so keep them apart from the program's own.
import random
from fractions import Fraction

from seabed import PRESETS, PROGRAMS, number, pace, run

PRICES = {
    "width": 40_000, "reorder_buffer": 600, "stations": 2000, "registers": 400, "store_queue": 1500,
    "alus": 15_000, "multipliers": 60_000, "memory_ports": 50_000, "cache_kb": 10_000,
    "miss_slots": 4000, "predictor": 2,
}

LEGEND = run("legend").rows
PRESET_SIZES = {
    preset: {row[0]: int(row[1 + at]) for row in LEGEND[1:13]}
    for at, preset in enumerate(LEGEND[0][1:5])
}


def describe(preset, sizes):
    usual = PRESET_SIZES[preset]
    changes = [f"{part}={size}" for part, size in sizes.items() if size != usual[part]]
    return ",".join([preset, *changes])


def plain_trim(options, prices, preset, sizes):
    """Returns the exit code, the rows, and whether it took a cut that had failed before."""
    def totals(column):
        return [column["cost"], column["cycles"], column["worst delay"]]

    [current] = pace(options, [describe(preset, sizes)])
    rows = [[describe(preset, sizes), *totals(current)]]
    if current["keeps up"] == "no":
        return 1, rows + [["result: none"]], False

    failed, has_retried = set(), False
    while True:
        cuts = []
        for part, size in sizes.items():
            to = 32 + (size - 31) // 2 if part == "registers" else (size + 1) // 2
            if prices.get(part, 0) > 0 and to < size:
                cuts.append((part, to))

        columns = pace(options, [describe(preset, {**sizes, part: to}) for part, to in cuts])
        choices = []
        for at, ((part, to), column) in enumerate(zip(cuts, columns)):
            saved = number(current["cost"]) - number(column["cost"])
            assert saved == (sizes[part] - to) * prices[part] > 0
            added = number(column["cycles"]) - number(current["cycles"])
            if column["keeps up"] == "yes":
                choices.append((Fraction(added, saved), -saved, at))
            else:
                failed.add(part)

        if not choices:
            return 0, rows + [[f"result: {describe(preset, sizes)}"]], has_retried

        at = min(choices)[2]
        (part, to), current = cuts[at], columns[at]
        has_retried |= part in failed
        rows.append([part, f"{sizes[part]:,}", f"{to:,}", *totals(current)])
        sizes = {**sizes, part: to}


def check_trim(seed):
    """Tries a random machine, with a period near its pace. Returns whether a cut was retried."""
    rng = random.Random(seed)
    preset = rng.choice(PRESETS)
    sizes = dict(PRESET_SIZES[preset])
    for part in rng.sample(list(sizes), 3):
        sizes[part] = rng.randint(33, 300) if part == "registers" else rng.randint(1, 40)

    changes = {part: rng.choice([0, 1, 1000, 10**6]) for part in rng.sample(list(PRICES), 4)}
    options = ["--pings", rng.randint(1, 4)]
    options += [f"--program={name}" for name in rng.sample(PROGRAMS, 1 + seed % 3)]
    options += [f"--price={part}={price}" for part, price in changes.items()]
    worst = number(pace([1, *options], [describe(preset, sizes)])[0]["worst ping"])
    period, deadline = (worst * rng.choice([98, 100, 100, 101, 110, 200]) // 100 for _ in range(2))
    options = [period, "--deadline", deadline, *options]

    code, rows, has_retried = plain_trim(options, {**PRICES, **changes}, preset, sizes)
    actual = run("trim", *options, describe(preset, sizes), cores=1 + seed % 4, exit_code=code).rows
    assert actual[2:] == rows, (seed, actual, rows)
    return has_retried


retried = [seed for seed in range(24) if check_trim(seed)]
assert retried, "no case took a cut that had failed before"
