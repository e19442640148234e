#!/usr/bin/env python3
# The built program's `pace` has to give a machine the same column, whichever others are listed and
# however many cores it has, and the cycles that `compare` gives it.
from seabed import PROGRAMS, cycle_rows, number, pace, run

machines = ["tiny", "large,reorder_buffer=9000", "medium", "medium,miss_slots=64", "tiny", "small"]
options = [33_000, "--pings", 131]
alone = [pace(options, [machine], cores=1)[0] for machine in machines]
for cores in [1, 3]:
    assert pace(options, machines, cores) == alone, f"a column is wrong on {cores} cores"

# These runs go past the end of the recording.
compared = cycle_rows(run("compare", *options[1:], *machines, cores=4))
assert compared == [[column[name] for column in alone] for name in PROGRAMS]
for column in alone:
    assert number(column["cycles"]) == sum(number(column[name]) for name in PROGRAMS)
