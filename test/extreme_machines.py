#!/usr/bin/env python3
# Runs the built program on machines at the parts' limits. Each has to finish, which the program only
# does if it matched the interpreter, and the deepest window mustn't be slow to simulate.
from seabed import run, total_cycles

DEEPEST = "large,reorder_buffer=65536,stations=65536,registers=65536,store_queue=65536"

# Every part at its least, and then every size at its most.
EXTREMES = [
    "tiny,reorder_buffer=1,stations=1,registers=33,store_queue=1,cache_kb=1,predictor=1,"
    "memory_latency=1",
    f"{DEEPEST},width=256,alus=256,multipliers=256,memory_ports=256,cache_kb=65536,"
    "miss_slots=65536,predictor=1048576",
]

compared, paced = run("compare", *EXTREMES, "--pings", 128), run("pace", 10**12, *EXTREMES)
assert total_cycles(compared) == total_cycles(paced) > 0

run("compare", "tiny,memory_latency=10000", "--pings", 5)

# Thousands of loads wait at once here. Trying each of them in every cycle takes over a minute.
seconds = run("compare", f"{DEEPEST},memory_latency=10000", "--pings", 3).seconds
assert seconds < 10, f"the deepest window took {seconds} s"
