#!/usr/bin/env python3
"""The work of brief helpers, in trials and in watches. The cases run side by side."""
import pathlib
import shlex
from concurrent.futures import ThreadPoolExecutor

from harness import build_poller, expect_near, plugcost, row_of, slow_rows

POLLER = shlex.quote(build_poller())

# The wobbles let a trial settle even if it catches a helper at work.
LINES = "warmup 200ms\nwindow 3s\nwatch 4s\nthread-wobble 99\nmemory-wobble 1G\nplugin poll\n"


def write_study(steps, ms):
    """See poller.c for the steps."""
    study = pathlib.Path(f"{steps}-{ms}")
    study.write_text(f"launch {POLLER} {steps} {ms} {{each}}\n{LINES}")
    return study


def counts_once(steps, ms):
    study, record = write_study(steps, ms), f"{steps}-{ms}.record"
    in_trials = float(row_of(plugcost("run", study, record).stdout, "poll")[2])
    in_watches = slow_rows(plugcost("watch", study, record, "--trials", "2").stdout)["(in use)"][2]
    print(f"{study}: {in_trials}% in trials, and {in_watches}% in watches")
    for load in in_trials, in_watches:
        expect_near(load, 100 * ms / 130, 2.5)


CASES = [("w", 7), ("wf", 7)]

with ThreadPoolExecutor(len(CASES)) as pool:
    for case in [pool.submit(counts_once, *case) for case in CASES]:
        case.result()
