#!/usr/bin/env python3
"""Single trials of real processes."""
import os
import re
import signal
import subprocess
import time

from harness import PROGRAM, expect_near, plugcost, running_apps, write_study

COSTS = """
* memory 40
family helper memory 20
family daemon memory 30
family threads 3
busy helper cpu 20
churning helper churn
churning helper churn
churning helper churn
forking detach
crashing daemon memory 5
crashing crash
bad-helper helper crash
dumping dump
dumping-helper helper dump
leaking leak
frozen helper freeze
"""
NAMES = sorted({line.split()[0] for line in COSTS.strip().splitlines()} - {"*"})
STUDY = "warmup 1s\nwindow 1s\ntimeout 5s\n" + "".join(f"plugin {name}\n" for name in NAMES)


def usage(*plugins):
    line = plugcost("once", "study", *plugins).stdout
    assert running_apps() == []
    return [float(n) for n in re.match(r"settled at (\S+) MiB, (\d+) threads?, (\S+)% CPU", line).groups()]


def expect_failure(plugin, message):
    error = plugcost("once", "study", plugin, exit_code=1).stderr
    assert error == f"plugcost: {message}\n", error
    assert running_apps() == []


write_study(STUDY, COSTS)
base_memory, threads, cpu = usage()
assert 40 < base_memory < 55 and threads == 1 and cpu < 2, (base_memory, threads, cpu)

# Helpers and orphans count, and the 40 MiB that they share with the application counts once.
memory, threads, _ = usage("family")
expect_near(memory - base_memory, 52, 4)
assert threads == 6, threads
expect_near(usage("busy")[2], 20, 5)

expect_failure("crashing", "crashed: the application was killed by SIGKILL")
expect_failure("bad-helper", "crashed: a helper was killed by SIGKILL")
expect_failure("dumping", "crashed: the application was killed by SIGABRT")
expect_failure("dumping-helper", "crashed: a helper was killed by SIGABRT")
expect_failure("forking", "crashed: the application exited with 0")
expect_failure("leaking", "never settled in 5s")
expect_failure("frozen", "never settled in 5s")

write_study(STUDY + "detaches\n", COSTS)
expect_near(usage("forking")[0], base_memory, 4)

# Processes that vanish while /proc is being read don't upset the reading.
WOBBLES = "thread-wobble 9\nmemory-wobble 1G\ncpu-wobble 400\n"
write_study("warmup 3s\nwindow 100ms\nplugin churning\n" + WOBBLES, COSTS)
usage("churning")

# A child that the shell left us is neither counted nor stopped.
write_study(STUDY, COSTS)
script = 'sleep 20 > /dev/null & echo $!; exec "$PROGRAM" once study'
stranger, line = subprocess.check_output(["sh", "-c", script], text=True).splitlines()
assert "1 thread," in line, line
assert "State:\tS" in open(f"/proc/{stranger}/status").read()
os.kill(int(stranger), signal.SIGKILL)

# A signal stops the whole family first.
tool = subprocess.Popen([PROGRAM, "once", "study", "family", "leaking"])
while len(running_apps()) < 3 and tool.poll() is None:
    time.sleep(0.02)
time.sleep(0.3)
tool.terminate()
assert tool.wait() == -signal.SIGTERM
assert running_apps() == []

open("study", "w").write("launch ./missing {each}\nplugin a\n")
expect_failure("a", "./missing can't be started: no such file or folder")
