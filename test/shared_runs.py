#!/usr/bin/env python3
# In the built program, runs finish in any order, and some machines take another's timing. Each
# column still has to be what its machine gives when it's run alone.
from seabed import run


def columns(*arguments):
    """Returns each machine's cells, from all the programs' reports, without their speedups."""
    rows = [row for row in run(*arguments, "--counts", "--pings", 3).rows if len(row) > 1]
    return list(zip(*(row[1:] for row in rows if "=" not in row[0] and row[0] != "speedup")))


SIZES = {
    "reorder_buffer": [64, 256, 512, 1024, 2048, 16384],
    "stations": [16, 64, 96, 128, 256, 300],
    "registers": [64, 200, 256, 288, 512, 65536],
    "store_queue": [4, 8, 16, 32, 64, 256],
    "alus": [1, 4, 8, 16, 32, 256],
    "multipliers": [1, 2, 4, 8, 16, 256],
    "memory_ports": [1, 2, 4, 8, 32, 256],
    "miss_slots": [1, 2, 4, 8, 32, 256],
    "cache_kb": [1, 64, 512, 513, 2048, 65536],
}

for preset in ["small", "large"]:
    for part, sizes in SIZES.items():
        alone = [columns("compare", f"{preset},{part}={size}")[0] for size in sizes]
        assert all(len(column) == 3 * 23 for column in alone), alone

        # They're listed from small to large, then back again, so each is there twice.
        swept = columns("sweep", preset, part, *sizes, *sizes[::-1])
        assert swept == alone + alone[::-1], f"a sweep of {part} on {preset} has a wrong column"
