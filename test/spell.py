#!/usr/bin/env python3
"""A study of real processes, in which the application stops starting for a while."""
import pathlib

from harness import expect_near, plugcost, row_of, write_study

MEMORY = {"tones": 30, "fonts": 20, "brushes": 10, "sync": 15, "panels": 25, "lines": 5}
write_study(
    "warmup 500ms\nwindow 200ms\n" + "".join(f"plugin {name}\n" for name in MEMORY),
    "* memory 40\n" + "".join(f"{name} memory {mib}\n" for name, mib in MEMORY.items()),
)
study, broken = pathlib.Path("study"), pathlib.Path("broken")
wrapper = 'echo >> launches; test -e broken -a $(wc -l < launches) -ge 13 && exit 1; exec "$@"'
study.write_text(study.read_text().replace("launch ", f"launch sh -c '{wrapper}' sh ", 1))

broken.touch()
trials = 12
for _ in range(3):
    error = plugcost("run", "study", "record", exit_code=1).stderr
    assert error.endswith("a trial with no plug-ins failed, though an earlier one settled. Run again to carry on\n"), error
    earlier, trials = trials, len(open("record").readlines())
    assert earlier < trials <= earlier + 5, error
    assert "fail" not in plugcost("savings", "study", "record", "tones").stdout

broken.unlink()
report = plugcost("run", "study", "record").stdout
print(report)
assert f" {trials - 12} crashed," in report and "isn't finished" not in report and "fails without" not in report
for name, mib in MEMORY.items():
    expect_near(float(row_of(report, name)[0]), mib, 2)
expect_near(float(row_of(plugcost("savings", "study", "record", "tones").stdout, "Memory MiB")[0]), 30, 2)
