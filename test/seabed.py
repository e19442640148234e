# What the scripts share: running the built program, $PROGRAM, and reading its reports.
import os
import subprocess
from collections import namedtuple

PROGRAMS = ["filter", "sort", "grid"]
PRESETS = ["tiny", "small", "medium", "large"]

# `rows` has the cells of each line that isn't blank, and `seconds` is CPU time.
Run = namedtuple("Run", ["rows", "seconds", "peak_kb"])


def run(*arguments, cores=None, exit_code=0):
    """Runs a command, which has to end with `exit_code` and print nothing on standard error."""
    command = [os.environ["PROGRAM"], *map(str, arguments)]
    environment = {**os.environ, "STET_CORES": str(cores)} if cores else None
    pipe = subprocess.PIPE
    child = subprocess.Popen(command, stdout=pipe, stderr=pipe, text=True, env=environment)
    output, errors = child.stdout.read(), child.stderr.read()
    _, status, usage = os.wait4(child.pid, 0)
    assert (os.waitstatus_to_exitcode(status), errors) == (exit_code, ""), (command, status, errors)
    lines = [line for line in output.splitlines() if line]
    rows = [[cell.strip() for cell in line.split("  ") if cell] for line in lines]
    return Run(rows, usage.ru_utime + usage.ru_stime, usage.ru_maxrss)


def number(cell):
    return int(cell.replace(",", ""))


def cycle_rows(done):
    """Returns the machines' cycles, from each of a run's reports."""
    return [row[1:] for row in done.rows if row[0] == "cycles"]


def total_cycles(done):
    return sum(number(cell) for row in cycle_rows(done) for cell in row)


def pace(options, descriptions, cores=4):
    """Returns each machine's cells, by their labels."""
    rows = run("pace", *options, *descriptions, cores=cores).rows
    return [{row[0]: row[1 + at] for row in rows[2:]} for at in range(len(descriptions))]
