#!/usr/bin/env python3
# Runs the built program at full size: a sweep has to be quick, and a long run mustn't grow.
from seabed import run, total_cycles


def check_flat_memory(*command):
    short, long = run(*command, "--pings", 10), run(*command, "--pings", 1000)
    assert total_cycles(long) > 20_000_000, total_cycles(long)
    assert long.peak_kb < short.peak_kb + 4096, (
        f"{command} grew from {short.peak_kb} KB to {long.peak_kb} KB"
    )


sweep = run("sweep", "medium", "reorder_buffer", 8, 32, 128, 512)
cycles = total_cycles(sweep)
assert cycles > 5_000_000 and sweep.seconds < 10, f"{cycles} cycles took {sweep.seconds} s"

check_flat_memory("compare", "medium")
check_flat_memory("pace", 36_000, "medium")
check_flat_memory("pace", 36_000, "medium", "--deadline", 40_000)
