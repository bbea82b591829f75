#!/usr/bin/env python3
"""A real study of forty plug-ins, three of which crash without another. It takes a few minutes.

Run it in an empty folder, with the built program's path in $PROGRAM.
"""
import pathlib
import sys

sys.path.append(str(pathlib.Path(__file__).resolve().parent.parent / "test"))
from harness import expect_near, plugcost, row_of, running_apps, write_study

memory = {f"p{index}": 1 + index % 11 for index in range(40)}
hidden = [("p3", "p31"), ("p17", "p8"), ("p39", "p20")]
costs = [f"{plugin}&!{needed} crash" for plugin, needed in hidden]
costs += [f"{name} memory {mib}" for name, mib in memory.items()]
write_study("warmup 700ms\nwindow 500ms\n" + "".join(f"plugin {name}\n" for name in memory), "\n".join(costs))

report = plugcost("run", "study", "record").stdout
print(report)
assert running_apps() == [] and "isn't finished" not in report
for name, mib in memory.items():
    expect_near(float(row_of(report, name)[0]), mib, 2)
for plugin, needed in hidden:
    assert f"\n{plugin} fails without {needed}.\n" in report
    assert f"with {plugin} and without {needed}." in plugcost("savings", "study", "record", needed).stdout
