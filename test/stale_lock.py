#!/usr/bin/env python3
"""A study of real processes, in which each crash spoils the next launch."""
import pathlib
import subprocess

from harness import PROGRAM, expect_near, plugcost, ranking, row_of, write_study

MEMORY = {"tones": 70, "sync": 10, "lines": 5}
write_study(
    "warmup 500ms\nwindow 200ms\nwatch 200ms\nplugin tones\nplugin lines\nplugin sync\nplugin old unused\n",
    "* memory 40\nold crash\n" + "".join(f"{name} memory {mib}\n" for name, mib in MEMORY.items()),
)
study = pathlib.Path("study")
wrapper = 'test -e lock && rm lock && exit 1; case "$*" in *" old") touch lock;; esac; exec "$@"'
study.write_text(study.read_text().replace("launch ", f"launch sh -c '{wrapper}' sh ", 1))

assert any(subprocess.run([PROGRAM, "run", "study", "record"]).returncode == 0 for _ in range(5))
report = plugcost("report", "study", "record").stdout
assert "  no plug-ins: crashed" in report and "isn't finished" not in report and "fails without" not in report
assert row_of(report, "old") == ["?"] * 3

_, rows, remarks = ranking(plugcost("rank", "study", "record").stdout)
assert list(rows) == [*MEMORY, "(together)"] and "prediction" not in remarks and "fail" not in remarks
for cells, mib in zip(rows.values(), [*MEMORY.values(), 85]):
    expect_near(float(cells[0]), mib, 2)
plugcost("watch", "study", "record", "--trials", "1")
