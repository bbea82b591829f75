#!/usr/bin/env python3
"""Real studies of a plug-in that polls through brief helpers, at the default warmup and window.

It takes about six minutes. cases.py says how to run it.
"""
from cases import STUDY, ask, run_cases
from harness import build_poller, expect_near, row_of, slow_rows


def polling(steps):
    STUDY.write_text(f"launch '{build_poller()}' {steps} 7 {{each}}\nwatch 30s\nplugin poll\nplugin lines\n")
    ask("run")
    report = ask("watch")
    print(report)
    for load, expected in (row_of(report, "poll")[2], 5.4), (row_of(report, "lines")[2], 0), (slow_rows(report)["poll"][2], 5.4):
        expect_near(float(load), expected, 1)


def detached_helpers():
    polling("wf")


def waited_helpers():
    polling("w")


run_cases(detached_helpers, waited_helpers)
