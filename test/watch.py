#!/usr/bin/env python3
"""Single watches of real processes: what they measure, how they fail, and stopping them."""
import pathlib
import signal
import subprocess
import time

from harness import PROGRAM, expect_gain, plugcost, running_apps, slow_rows, write_study

STUDY = "warmup 400ms\nwindow 400ms\nwatch 3s\nplugin a\n"
RECORD = pathlib.Path("record")

write_study(STUDY, "* memory 40")
before = plugcost("run", "study", "record").stdout
TRIALS = RECORD.read_text()


def start_over(costs):
    write_study(STUDY, "* memory 40\n" + costs)
    RECORD.write_text(TRIALS)


def first_gain(costs):
    """The figures of the first watch, which has no plug-ins."""
    start_over(costs)
    report = plugcost("watch", "study", "record", "--trials", "1").stdout
    assert running_apps() == [] and "\nWatching isn't finished. Run watch again" in report
    return slow_rows(report)["(the application)"]


expect_gain(first_gain("* after 2 memory 12\n* after 2 threads 4"), [12, 4, 0])
expect_gain(first_gain("* after 2 memory 12\n* after 2.5 free"), [0, 0, 0])
expect_gain(first_gain("* after 2 errand 0.45"), [0, 0, 15])
expect_gain(first_gain("* careless\n* after 2 errand 0.45"), [0, 0, 15])

for costs, failure in [
    ("* after 2 crash", "no plug-ins: crashed: the application was killed by SIGKILL (2 of 2)"),
    ("a after 2 helper freeze", "a: crashed: a process was stopped by a signal (2 of 2)"),
]:
    start_over(costs)
    error = plugcost("watch", "study", "record", exit_code=1).stderr
    assert error.endswith("plugcost: the application didn't last a watch. Run watch again to carry on\n")
    report = plugcost("report", "study", "record").stdout
    assert running_apps() == [] and slow_rows(report)["(in use)"] == [None] * 3
    assert f"\nFailed watches:\n  {failure}\n" in report, report
    assert report.startswith(before[:before.index("Each trial")])

# While a watch stays, nothing else of the study is run. Ctrl-C twice then loses only that watch.
start_over("* after 1.5 daemon memory 1")
signal.signal(signal.SIGINT, signal.SIG_DFL)  # Or plugcost would ignore it if this script does.
tool = subprocess.Popen([PROGRAM, "watch", "study", "record"])
while len(running_apps()) < 2:
    assert tool.poll() is None
    time.sleep(0.02)
for arguments in [("run", "study", "record"), ("once", "study"), ("watch", "study", "record")]:
    assert "already being run" in plugcost(*arguments, exit_code=1).stderr
for _ in range(2):
    tool.send_signal(signal.SIGINT)
    time.sleep(0.3)
assert tool.wait() == -signal.SIGINT and running_apps() == [] and RECORD.read_text() == TRIALS
