#!/usr/bin/env python3
"""Rankings of real studies. It takes about two minutes.

Run it in an empty folder, with the built program's path in $PROGRAM.
"""
import pathlib
import sys

sys.path.append(str(pathlib.Path(__file__).resolve().parent.parent / "test"))
from harness import expect_near, expect_rank_as_savings, plugcost, ranking, write_study

RECORD = pathlib.Path("record")


def run(plugins, costs):
    lines = "".join(f"plugin {line}\n" for line in plugins)
    write_study(f"warmup 300ms\nwindow 500ms\nwatch 6s\n{lines}", "\n".join(["* memory 40", *costs]))
    RECORD.unlink(missing_ok=True)
    plugcost("run", "study", "record")


def expect_rows(expected, *options):
    """Returns the remarks. A single figure is memory, and None is a row with no figure."""
    before = RECORD.read_bytes()
    answer = expect_rank_as_savings("record", *options)
    print(answer)
    _, rows, remarks = ranking(answer)
    assert list(rows) == list(expected) and RECORD.read_bytes() == before
    for label, figures in expected.items():
        if figures is None:
            assert rows[label] == ["?"] * 3
            continue
        figures = figures if isinstance(figures, list) else [figures, 0, 0]
        for cell, figure, tolerance in zip(rows[label], figures, [2, 0.5, 3] * (len(figures) // 3), strict=True):
            expect_near(float(cell), figure, tolerance)
    return remarks


run(["lines", "brushes needs host", "host", "tones", "old unused"],
    ["lines memory 5", "brushes memory 15", "host memory 30", "host threads 2", "tones memory 70", "old memory 90"])
first_two = {"tones": 70, "host": [45, 2, 0]}
remarks = expect_rows({**first_two, "brushes": 15, "lines": 5, "(together)": [120, 2, 0]})
assert "Removing host also removes brushes." in remarks
expect_rows({**first_two, "brushes": 15, "(together)": [115, 2, 0]}, "--top", "3")
expect_rows({**first_two, "(together)": [115, 2, 0]}, "--top", "2")
assert "host" not in expect_rows({"tones": 70, "(together)": 70}, "--top", "1")

run(["sync", "backup", "tones", "lines"],
    ["sync memory 10", "backup memory 4", "sync|backup memory 40", "tones memory 20", "lines memory 8", "tones&lines memory 25"])
expect_rows({"tones": 45, "lines": 33, "sync": 10, "backup": 4, "(together)": 107})

run(["tones", "lettering needs fonts", "fonts needs lettering", "panels"],
    ["tones memory 20", "lettering memory 10", "fonts memory 20", "panels memory 12", "panels&!tones crash"])
remarks = expect_rows({"lettering + fonts": 30, "panels": 12, "tones": None, "(together)": 62})
assert "would fail with panels and without tones" in remarks

run(["fonts"], ["fonts memory 10", "fonts after 3 memory 60"])
expect_rows({"fonts": 10, "(together)": 10})
plugcost("watch", "study", "record", "--trials", "2")
expect_rows({"fonts": 10, "(together)": 10})
plugcost("watch", "study", "record")
figures = [10, 0, 0, 60, 0, 0]
assert "over 6s" in expect_rows({"fonts": figures, "(together)": figures})
