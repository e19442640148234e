#!/usr/bin/env python3
# Runs the built program at full size: a sweep has to be quick, and a long run mustn't grow.
import os
import subprocess


def run(*arguments):
    """Returns the cycles that were simulated, the CPU seconds, and the peak memory in kilobytes."""
    child = subprocess.Popen([os.environ["PROGRAM"], *arguments], stdout=subprocess.PIPE, text=True)
    rows = [line.split() for line in child.stdout]
    _, status, usage = os.wait4(child.pid, 0)
    assert status == 0, f"{arguments} ended with status {status}"
    cycle_rows = [row[1:] for row in rows if row[:1] == ["cycles"] and row[1] != "per"]
    cycles = sum(int(cell.replace(",", "")) for row in cycle_rows for cell in row)
    return cycles, usage.ru_utime + usage.ru_stime, usage.ru_maxrss


cycles, seconds, _ = run("sweep", "medium", "reorder_buffer", "8", "32", "128", "512")
assert cycles > 5_000_000 and seconds < 10, f"{cycles} cycles took {seconds} s"

_, _, short_peak = run("compare", "medium", "--pings", "10")
cycles, _, long_peak = run("compare", "medium", "--pings", "1000")
assert cycles > 20_000_000, cycles
assert long_peak < short_peak + 4096, f"memory grew from {short_peak} KB to {long_peak} KB"

for deadline in [[], ["--deadline", "40000"]]:
    _, _, short_peak = run("pace", "36000", "medium", "--pings", "10", *deadline)
    cycles, _, long_peak = run("pace", "36000", "medium", "--pings", "1000", *deadline)
    assert cycles > 20_000_000, cycles
    assert long_peak < short_peak + 4096, f"pace grew from {short_peak} KB to {long_peak} KB"

# Every part at its least, and then at its most. Each run is checked against the interpreter.
extremes = [
    "tiny,reorder_buffer=1,stations=1,registers=33,store_queue=1,cache_kb=1,predictor=1,"
    "memory_latency=1",
    "large,width=256,reorder_buffer=65536,stations=65536,registers=65536,store_queue=65536,"
    "alus=256,multipliers=256,memory_ports=256,cache_kb=65536,miss_slots=65536,predictor=1048576",
]
assert run("compare", *extremes, "--pings", "128")[0] == run("pace", "1000000000000", *extremes)[0]
run("compare", "tiny,memory_latency=10000", "--pings", "5")

# Thousands of loads wait at once here. Trying each of them in every cycle takes over a minute.
_, seconds, _ = run(
    "compare",
    "large,reorder_buffer=65536,stations=65536,registers=65536,store_queue=65536,"
    "memory_latency=10000",
    "--pings",
    "3",
)
assert seconds < 10, f"the deepest window took {seconds} s"
