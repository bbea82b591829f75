#!/usr/bin/env python3
"""A whole study of real processes, which is killed partway and carried on."""
import json
import subprocess
import time

from harness import PROGRAM, expect_near, plugcost, row_of, running_apps, write_study

write_study(
    """
    warmup 500ms
    window 300ms
    plugin ink needs pen
    plugin pen needs ink
    plugin tones
    plugin flat excludes tones unused
    plugin old unused
    """,
    """
    ink memory 5
    pen memory 7
    tones memory 20
    tones threads 2
    ink|tones memory 30
    pen&flat memory 15
    old crash
    """,
)


def recorded():
    return [json.loads(line) for line in open("record")]


assert "isn't finished" in plugcost("run", "study", "record", "--trials", "3").stdout
assert len(recorded()) == 3

tool = subprocess.Popen([PROGRAM, "run", "study", "record"], stderr=subprocess.PIPE, text=True)
assert tool.stderr.readline().startswith("trial 4 ")
assert "already being run" in plugcost("run", "study", "record", exit_code=1).stderr
tool.kill()
tool.wait()
earlier = recorded()
assert len(earlier) >= 4
deadline = time.monotonic() + 10
while running_apps():
    assert time.monotonic() < deadline
    time.sleep(0.02)

report = plugcost("run", "study", "record").stdout
print(report)
assert recorded()[: len(earlier)] == earlier
assert running_apps() == []
for trial in recorded():
    loaded = set(trial["plugins"])
    assert ("ink" in loaded) == ("pen" in loaded) and not loaded >= {"flat", "tones"}, trial
    assert ("crashed" in trial["outcome"]) == ("old" in loaded), trial

for label, memory in [("ink + pen", 12), ("tones", 20), ("flat", 0), ("ink + pen, tones", 30), ("ink + pen, flat", 15)]:
    expect_near(float(row_of(report, label)[0]), memory, 2)
assert row_of(report, "tones")[1] == "2.0"
assert row_of(report, "old") == ["?", "?", "?"]
assert "isn't finished" not in report

# A finished study launches nothing more.
again = plugcost("run", "study", "record")
assert (again.stdout, again.stderr) == (report, "")
expect_near(float(row_of(plugcost("savings", "study", "record", "ink").stdout, "Memory MiB")[0]), 12, 2)
expect_near(float(row_of(plugcost("savings", "study", "record", "ink", "tones").stdout, "Memory MiB")[0]), 62, 2)

# A study that's named as the record is left alone.
before = open("study").read()
assert "isn't a trial" in plugcost("run", "study", "study", exit_code=2).stderr
assert open("study").read() == before

write_study("plugin a", "* crash")
assert "fails with no plug-ins" in plugcost("run", "study", "hopeless", exit_code=1).stderr
assert "crashed" in open("hopeless").read()

# The set in use is launched even then.
write_study("warmup 500ms\nwindow 300ms\nplugin a", "!a crash")
assert "fails with no plug-ins" in plugcost("run", "study", "bare", exit_code=1).stderr
trials = [json.loads(line) for line in open("bare")]
assert [(trial["plugins"], *trial["outcome"]) for trial in trials] == [([], "crashed"), (["a"], "settled")]
