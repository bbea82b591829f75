#!/usr/bin/env python3
"""The work of brief helpers, in trials and in watches. The cases run side by side."""
import os
import pathlib
import shlex
import signal
import subprocess
from concurrent.futures import ThreadPoolExecutor

from harness import build_poller, expect_near, plugcost, row_of, slow_rows

POLLER = shlex.quote(build_poller())

# The wobbles let a trial settle even if it catches a helper at work.
LINES = "warmup 200ms\nwindow 3s\nwatch 4s\nthread-wobble 99\nmemory-wobble 1G\nplugin poll\n"


def write_study(steps, ms):
    """See poller.c for the steps."""
    study = pathlib.Path(f"{steps}-{ms}")
    study.write_text(f"launch {POLLER} {steps} {ms} {{each}}\n{LINES}")
    return study


def counts_once(steps, ms):
    study, record = write_study(steps, ms), f"{steps}-{ms}.record"
    in_trials = float(row_of(plugcost("run", study, record).stdout, "poll")[2])
    in_watches = slow_rows(plugcost("watch", study, record, "--trials", "2").stdout)["(in use)"][2]
    print(f"{study}: {in_trials}% in trials, and {in_watches}% in watches")
    for load in in_trials, in_watches:
        expect_near(load, 100 * ms / 130, 2.5)


# Waited for, detached, detached with a child or a thread that does the work, never waited for, and
# waited for late. A tick is 10 ms, so /proc shows none of the first length, and part of the second.
CASES = [(steps, ms) for steps in ["w", "wf", "wfw", "wfst", "f", "cf"] for ms in [7, 18]]

with ThreadPoolExecutor(len(CASES)) as pool:
    for case in [pool.submit(counts_once, *case) for case in CASES]:
        case.result()

# A brief orphan that dies is still a crash.
assert "a helper was killed by SIGKILL" in plugcost("once", write_study("wfk", 0), "poll", exit_code=1).stderr

# An orphan that leads a group may exit, and the rest of its group lives on. Each poll adds one.
line = plugcost("once", write_study("wfsfi", 0), "poll").stdout
assert int(line.split()[4]) > 20, line

# The orphans of a job that the shell left us come to us too, but aren't in the family.
script = f'{POLLER} wf 18 poll > /dev/null & echo $!; exec "$PROGRAM" once {write_study("w", 0)}'
stranger, line = subprocess.check_output(["sh", "-c", script], text=True).splitlines()
os.kill(int(stranger), signal.SIGKILL)
assert line.endswith(" 1 thread, 0.0% CPU"), line
