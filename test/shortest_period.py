#!/usr/bin/env python3
# The built program's `pace` has to agree with its own shortest period: a machine keeps up at that
# period, and not at one cycle less.
import random

from seabed import PRESETS, PROGRAMS, number, pace


def check_shortest_period(seed):
    """Tries a random machine on each side of its shortest period. Returns what set that period."""
    rng = random.Random(seed)
    machine = f"{rng.choice(PRESETS)},memory_latency={rng.randint(1, 300)}"
    pings = rng.choice([2, 5, 20, 40, 140])
    options = ["--pings", pings, "--program", PROGRAMS[seed % 3]]
    [column] = pace([1, *options], [machine])
    worst, cycles = number(column["worst ping"]), number(column["cycles"])
    assert number(column["shortest period"]) == worst, seed

    options += ["--deadline", worst + rng.choice([-1, 0, 1, 100, 1000, 10**9])]
    [column] = pace([10**12, *options], [machine])
    shortest = column["shortest period"]
    assert (shortest == "-") == (column["keeps up"] == "no"), seed
    if shortest == "-":
        return "nothing"

    for period, answer in [(number(shortest), "yes"), (number(shortest) - 1, "no")]:
        [column] = pace([period, *options], [machine])
        assert (column["keeps up"], column["shortest period"]) == (answer, shortest), seed

    # If it doesn't keep up and no ping is late, the first lap's load may be why.
    is_overloaded = period * pings < cycles or column["late pings"] == "0"
    return "load" if is_overloaded else "deadline"


assert {check_shortest_period(seed) for seed in range(36)} == {"nothing", "load", "deadline"}
