#!/usr/bin/env python3
"""Real trials of a sound application, while something else gets in the way."""
import os
import signal
import subprocess
import time

from harness import PROGRAM, plugcost, running_apps, write_study

# Ctrl-Z holds the tool up until after the timeout, while the application sits quietly.
write_study("warmup 1s\nwindow 500ms\ntimeout 3s\nplugin a\n", "* memory 40")
tool = subprocess.Popen([PROGRAM, "once", "study"], stdout=subprocess.PIPE, text=True)
while not running_apps() and tool.poll() is None:
    time.sleep(0.02)
time.sleep(0.2)
tool.send_signal(signal.SIGSTOP)
time.sleep(3.5)
tool.send_signal(signal.SIGCONT)
assert tool.communicate()[0].startswith("settled at ")

# A job that the shell left us makes orphans during the trial. One fails, and one stays.
job = "sleep 0.5; (sleep 20 & echo $! > orphan); ( (sleep 0.1; exit 1) & )"
line = subprocess.check_output(["sh", "-c", f'({job}) > /dev/null & exec "$PROGRAM" once study'], text=True)
assert "1 thread," in line, line
orphan = int(open("orphan").read())
assert "State:\tS" in open(f"/proc/{orphan}/status").read()
os.kill(orphan, signal.SIGKILL)

# The second launch fails by chance. The run stops without blaming the application, and carries on.
app = "echo >> launches; test $(wc -l < launches) != 2 && exec sleep 60"
open("study", "w").write(f"launch sh -c '{app}' sh {{each}}\nwarmup 500ms\nwindow 200ms\nplugin a\n")
error = plugcost("run", "study", "record", exit_code=1).stderr
assert "fails with no plug-ins" not in error and "an earlier one settled" in error, error
report = plugcost("run", "study", "record").stdout
assert "no plug-ins: crashed: the application exited with 1 (1 of 3)" in report, report
assert "isn't finished" not in report
