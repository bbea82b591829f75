#!/usr/bin/env python3
"""Real studies that once pointed at the wrong plug-in. It takes about six minutes.

Run it in an empty folder, with the built program's path in $PROGRAM. It runs its cases side by
side, each in a folder of its own, or just the one that's named.
"""
import os
import pathlib
import subprocess
import sys

sys.path.append(str(pathlib.Path(__file__).resolve().parent.parent / "test"))
from harness import build_poller, expect_near, plugcost, ranking, row_of, slow_rows, write_study

STUDY, RECORD = pathlib.Path("study"), pathlib.Path("record")


def write(memory, costs=(), wrapper=None):
    """`memory` has each plug-in's line and its own MiB. The wrapper runs before each launch."""
    lines = "".join(f"plugin {line}\n" for line in memory)
    own = [f"{line.split()[0]} memory {mib}" for line, mib in memory.items() if mib]
    write_study(f"warmup 300ms\nwindow 500ms\nwatch 6s\n{lines}", "\n".join(["* memory 40", *own, *costs]))
    RECORD.unlink(missing_ok=True)
    if wrapper:
        pathlib.Path("wrapper").write_text(f'{wrapper}\nexec "$@"\n')
        STUDY.write_text(STUDY.read_text().replace("launch ", "launch sh wrapper ", 1))


def ask(command, *words):
    return plugcost(command, "study", "record", *words).stdout


def expect_rows(expected, in_order=True):
    """Checks each row's memory, which is None if it has no figure. Returns the rows and remarks."""
    answer = ask("rank")
    print(answer)
    _, rows, remarks = ranking(answer)
    assert list(rows) == list(expected) if in_order else set(rows) == set(expected)
    for label, mib in expected.items():
        if mib is None:
            assert rows[label] == ["?"] * 3
        else:
            expect_near(float(rows[label][0]), mib, 2)
    return rows, remarks


def odd_launch():
    joint = ["odd memory 50", "sync|backup memory 40", "tones&lines memory 25"]
    for plugins, nth in [("", 0), ("", 1), ("sync", 1), ("sync", 2)]:
        pathlib.Path("seen").write_text("")
        wrapper = f'[ "$#$5" = {4 + bool(plugins)}{plugins} ] && echo >> seen && [ $(wc -l < seen) = {nth} ] && exec "$@" odd'
        write({"sync": 10, "backup": 4, "tones": 20, "lines": 8}, joint, wrapper)
        report = ask("run")
        _, remarks = expect_rows({"tones": 45, "lines": 33, "sync": 10, "backup": 4, "(together)": 107})
        assert ("rough" in report) == (nth > 0) and (nth > 0 or remarks == ""), report


def three_at_once():
    write({"tones": 30, "a": 0, "b": 0, "c": 0, "d": 0}, ["a&b&c memory 100"])
    assert "these figures are rough" in ask("run")
    expect_rows({"a": 100, "b": 100, "c": 100, "tones": 30, "d": 0, "(together)": 130}, in_order=False)


def marked_unused():
    memory = {"tones": 70, "lettering": 10, "fonts": 30, "lines": 5, "sync": 40, "brushes": 15, "panels": 12, "backup": 4}
    write(memory, ["lettering&!fonts crash"])
    ask("run")
    STUDY.write_text(STUDY.read_text().replace("tones\n", "tones unused\n").replace("sync\n", "sync unused\n"))
    for command in "report", "run":
        assert "\nlettering fails without fonts.\n" in ask(command)
        assert "would fail with lettering and without fonts" in ask("savings", "fonts")
        expect_rows({"brushes": 15, "panels": 12, "lettering": 10, "lines": 5, "backup": 4, "fonts": None, "(together)": 76}, in_order=False)


def crash_in_what_is_left():
    write({"tones": 30, "panels": 12, "lines": 5}, ["tones|panels after 3 memory 60", "panels&!tones after 4 crash"])
    ask("run")
    ask("watch")
    rows, remarks = expect_rows({"tones": 30, "panels": 12, "lines": 5, "(together)": 47})
    assert rows.pop("tones")[3:] == ["?"] * 3 and all("?" not in cells for cells in rows.values())
    expect_near(float(rows["(together)"][3]), 60, 2)
    for answer in remarks, ask("savings", "tones"):
        assert "panels, lines failed in its watches" in answer and "Memory gained" not in answer


def crash_in_a_part():
    names = ["tones", "fonts", "sync", "autosave", "panels", "lines"]
    write(dict.fromkeys(names, 0), ["fonts after 3 memory 60", "lines after 3 memory 20", "fonts&!lines after 2 crash"])
    ask("run")
    ask("watch")
    answer = ask("savings", "lines")
    assert "\nfonts failed in its watches" in answer and "Memory gained" not in answer, answer
    for name, mib in ("fonts", 60), ("tones", 0):
        answer = ask("savings", name)
        assert "fail" not in answer, answer
        expect_near(float(row_of(answer, "Memory gained MiB")[0]), mib, 2)


def polling(steps):
    STUDY.write_text(f"launch '{build_poller()}' {steps} 7 {{each}}\nwatch 30s\nplugin poll\nplugin lines\n")
    ask("run")
    report = ask("watch")
    print(report)
    for load, expected in (row_of(report, "poll")[2], 5.4), (row_of(report, "lines")[2], 0), (slow_rows(report)["poll"][2], 5.4):
        expect_near(float(load), expected, 1)


def detached_helpers():
    polling("wf")


def waited_helpers():
    polling("w")


CASES = {
    case.__name__: case
    for case in (odd_launch, three_at_once, marked_unused, crash_in_what_is_left, crash_in_a_part,
                 detached_helpers, waited_helpers)
}

if len(sys.argv) > 1:
    CASES[sys.argv[1]]()
else:
    children = {}
    for name in CASES:
        os.mkdir(name)
        children[name] = subprocess.Popen([sys.executable, os.path.abspath(__file__), name], cwd=name)
    failed = [name for name, child in children.items() if child.wait() != 0]
    assert not failed, failed
