#!/usr/bin/env python3
"""A real study of forty plug-ins, checked against what they truly cost. It takes several minutes.

Run it in an empty folder, with the built program's path in $PROGRAM.
"""
import pathlib
import random
import sys

sys.path.append(str(pathlib.Path(__file__).resolve().parent.parent / "test"))
from harness import expect_near, plugcost, row_of, running_apps, write_study

rng = random.Random(1)
names = [f"p{index}" for index in range(40)]
rules = {"p1": "needs p0", "p2": "needs p3", "p3": "needs p2", "p4": "excludes p5 unused", "p6": "unused", "p7": "unused"}
in_use = {name for name in names if "unused" not in rules.get(name, "")}

# Each is a list of plug-ins, how many of them have to be loaded, and the MiB that they then take.
memory = [([name], 1, rng.randrange(1, 12)) for name in names] + [
    (["p8", "p13", "p21", "p30", "p39"], 1, 60),
    (["p1", "p13", "p17"], 1, 25),
    (["p10", "p33"], 2, 30),
]
costs = [f"{'&|'[least == 1].join(plugins)} memory {mib}" for plugins, least, mib in memory]
costs += ["p11 cpu 10", "p12 threads 3", "p14&p25 cpu 20", "p6 crash", "p7&p19 crash"]
plugin_lines = "".join(f"plugin {name} {rules.get(name, '')}\n" for name in names)
write_study("warmup 700ms\nwindow 1s\n" + plugin_lines, "\n".join(costs))


def true_memory(loaded):
    return sum(mib for plugins, least, mib in memory if len(loaded.intersection(plugins)) >= least)


report = plugcost("run", "study", "record").stdout
print(report)
assert running_apps() == [] and "isn't finished" not in report
assert "  p6: crashed" in report and "  p7, p19: crashed" in report
expect_near(float(row_of(report, "p8, p13, p21, p30, p39")[0]), 60, 2)
expect_near(float(row_of(report, "p14, p25")[2]), 20, 4)

independent = sorted(in_use - {"p0", "p2", "p3"})
for size in range(1, len(independent) + 1):
    removed = rng.sample(independent, size)
    predicted = float(row_of(plugcost("savings", "study", "record", *removed).stdout, "Memory MiB")[0])
    expect_near(predicted, true_memory(in_use) - true_memory(in_use - set(removed)), 4)
