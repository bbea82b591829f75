"""What the scripts named *_cases.py share.

Run each in an empty folder, with the built program's path in $PROGRAM. It runs its cases side by
side, each in a folder of its own, or just the one that's named.
"""
import os
import pathlib
import subprocess
import sys

sys.path.append(str(pathlib.Path(__file__).resolve().parent.parent / "test"))
from harness import expect_near, expect_rank_as_savings, plugcost, ranking, write_study

STUDY, RECORD = pathlib.Path("study"), pathlib.Path("record")


def write(plugins, costs, watch="6s", wrapper=None):
    """Each of `plugins` is a plug-in's line. The wrapper is a script that runs before each launch."""
    lines = "".join(f"plugin {line}\n" for line in plugins)
    write_study(f"warmup 300ms\nwindow 500ms\nwatch {watch}\n{lines}", "\n".join(["* memory 40", *costs]))
    if wrapper:
        pathlib.Path("wrapper").write_text(f'{wrapper}\nexec "$@"\n')
        STUDY.write_text(STUDY.read_text().replace("launch ", "launch sh wrapper ", 1))


def own_memory(mibs):
    return [f"{name} memory {mib}" for name, mib in mibs.items()]


def ask(command, *words):
    return plugcost(command, "study", "record", *words).stdout


def expect_rows(expected, *options, in_order=True):
    """Checks the table of rank, and returns its remarks.

    A row is a list of figures, with None for `?`. A single figure is memory, with no threads or
    load, and None is a row with no figure.
    """
    before = RECORD.read_bytes()
    answer = expect_rank_as_savings("record", *options)
    print(answer)
    _, rows, remarks = ranking(answer)
    assert list(rows) == list(expected) if in_order else set(rows) == set(expected)
    assert RECORD.read_bytes() == before
    for label, figures in expected.items():
        if not isinstance(figures, list):
            figures = [None] * 3 if figures is None else [figures, 0, 0]
        for cell, figure, tolerance in zip(rows[label], figures, [2, 0.5, 3] * (len(figures) // 3), strict=True):
            if figure is None:
                assert cell == "?"
            else:
                expect_near(float(cell), figure, tolerance)
    return remarks


def run_cases(*cases):
    by_name = {case.__name__: case for case in cases}
    if len(sys.argv) > 1:
        by_name[sys.argv[1]]()
        return

    children = {}
    for name in by_name:
        os.mkdir(name)
        children[name] = subprocess.Popen([sys.executable, os.path.abspath(sys.argv[0]), name], cwd=name)
    failed = [name for name, child in children.items() if child.wait() != 0]
    assert not failed, failed
