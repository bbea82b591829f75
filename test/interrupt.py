#!/usr/bin/env python3
"""Ctrl-C, pressed more than once, with a helper that has its own session and ignores SIGTERM."""
import os
import pathlib
import random
import signal
import subprocess
import time

from harness import PROGRAM, running_apps, write_study

write_study("warmup 1200ms\nwindow 300ms\nplugin a\n", "* daemon memory 1")
RECORD = pathlib.Path("record")
STOPS = [signal.SIGINT, signal.SIGTERM, signal.SIGHUP, signal.SIGQUIT]
for number in STOPS:
    signal.signal(number, signal.SIG_DFL)  # Or plugcost would ignore any that this script does.


def wait_for_apps(tool, count):
    while len(running_apps()) != count:
        assert tool.poll() is None
        time.sleep(0.01)


def start(*arguments):
    RECORD.unlink(missing_ok=True)
    tool = subprocess.Popen([PROGRAM, *arguments], stderr=subprocess.PIPE, text=True)
    wait_for_apps(tool, 2)
    return tool


def interrupt(tool, signals, pause):
    for number in signals:
        tool.send_signal(number)
        time.sleep(pause)
    tool.wait()
    left = running_apps()
    for pid in left:
        os.kill(int(pid), signal.SIGKILL)
    assert left == [], f"{signals}, {pause} s apart, left a helper running"
    assert -tool.returncode in signals, tool.returncode


for presses in [2, 3]:
    tool = start("once", "study")
    time.sleep(0.3)
    interrupt(tool, [signal.SIGINT] * presses, 0.5)

    tool = start("run", "study", "record")
    assert tool.stderr.readline().startswith("trial 1 ")
    wait_for_apps(tool, 2)
    time.sleep(0.3)
    interrupt(tool, [signal.SIGINT] * presses, 0.5)
    assert len(RECORD.read_text().splitlines()) == 1

# Whatever comes with the presses, and however fast, in each part of a trial. Once the application
# has gone and only its helper is left, the trial has finished, and has to be in the record.
rng = random.Random(1)
for first in STOPS:
    for has_finished in [False, True]:
        tool = start("run", "study", "record")
        time.sleep(rng.uniform(0.2, 0.4))
        if has_finished:
            wait_for_apps(tool, 1)
        pause = rng.choice([0.03, 0.25, 0.6])
        interrupt(tool, [first] + [signal.SIGINT] * int(1.8 / pause), pause)
        assert len(RECORD.read_text().splitlines()) == has_finished

# A script's background job goes on ignoring Ctrl-C.
signal.signal(signal.SIGINT, signal.SIG_IGN)
tool = start("once", "study")
tool.send_signal(signal.SIGINT)
assert tool.wait() == 0 and running_apps() == []
