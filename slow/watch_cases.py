#!/usr/bin/env python3
"""Real studies with slow costs, watched to their ends.

It takes about five minutes. cases.py says how to run it.
"""
import json
import re

from cases import RECORD, ask, expect_rows, own_memory, run_cases, write
from harness import expect_gain, expect_near, plugcost, row_of, running_apps, slow_rows

SIX = ["tones", "fonts", "sync", "autosave", "panels", "lines"]
NOTHING = [0, 0, 0]
LEAK = "every 0 0.1 memory 0.15"
PREDICTION = "That wasn't watched directly, so it's only a prediction."
UNFINISHED = "\nWatching isn't finished. Run watch again to carry on.\n"


def watch(*options):
    report = ask("watch", *options)
    assert running_apps() == []
    return report


def watched():
    entries = [json.loads(line) for line in RECORD.read_text().splitlines()]
    return [set(entry["plugins"]) for entry in entries if "watch" in entry]


def avoided(*names):
    answer = ask("savings", *names)
    return [float(row_of(answer, title)[0]) for title in ["Memory gained MiB", "Threads gained", "Average CPU %"]]


def expect_causes(report, causes, application=NOTHING):
    print(f"{len(watched())} watches\n{report[report.index('Slow costs'):]}")
    in_use = [sum(column) for column in zip(application, *causes.values())]
    expected = {"(the application)": application, **causes, "(not traced)": NOTHING, "(in use)": in_use}
    rows = slow_rows(report)
    assert list(rows) == list(expected) and UNFINISHED not in report, report
    for label, figures in expected.items():
        expect_gain(rows[label], figures)


def own_costs():
    costs = [
        "* after 3 memory 20", "tones memory 30", "fonts after 3 memory 60", f"sync {LEAK}",
        "autosave every 1.7 2 errand 0.3", "panels after 3 threads 4",
    ]
    write(SIX, costs)
    ask("run", "--trials", "3")
    assert "watching needs a finished run" in plugcost("watch", "study", "record", exit_code=1).stderr
    before = ask("run")
    assert UNFINISHED in watch("--trials", "2") and len(watched()) == 2

    report = watch()
    causes = {"fonts": [60, 0, 0], "sync": [8, 0, 0], "autosave": [0, 0, 15], "panels": [0, 4, 0]}
    expect_causes(report, causes, application=[20, 0, 0])
    assert re.sub(r"(?s)Slow costs over 6s.*?\n\n", "", report) == before
    assert abs(float(row_of(ask("savings", "fonts"), "Memory MiB")[0])) < 2
    expect_gain(avoided("fonts"), [60, 0, 0])
    expect_gain(avoided(*SIX), [68, 4, 15])
    assert PREDICTION not in ask("savings", *SIX)

    finished = RECORD.read_text()
    assert watch() == report
    write(SIX, costs, watch="8s")
    assert ask("run") == before and RECORD.read_text() == finished


def passing_cost():
    write(SIX[:5] + ["undo"], ["tones memory 30", "undo after 3 memory 50", "undo after 4 free"])
    ask("run")
    expect_causes(watch(), {})
    assert len(watched()) <= 4


def joint_costs():
    write(["sync", "backup", "tones", "lines", "fonts", "panels"],
          ["sync|backup after 3 memory 40", "tones&lines after 3 memory 25"])
    ask("run")
    expect_causes(watch(), {"any of sync, backup": [40, 0, 0], "both tones, lines": [25, 0, 0]})
    for names, mib in [("sync", 0), ("sync backup", 40), ("lines", 25), ("tones lines", 25)]:
        expect_gain(avoided(*names.split()), [mib, 0, 0])


def needs():
    write(["lettering needs fonts", "fonts needs lettering", "brushes needs host", "host", "panels", "tones", "old unused"],
          ["fonts after 3 memory 60", "host after 3 memory 30", "panels&!tones crash"])
    ask("run")
    expect_causes(watch(), {"lettering + fonts": [60, 0, 0], "host": [30, 0, 0]})
    expect_gain(avoided("brushes"), NOTHING)
    expect_gain(avoided("host"), [30, 0, 0])
    assert "would fail" in ask("savings", "tones") and "avoid" not in ask("savings", "tones")
    pairs = [("lettering", "fonts"), ("fonts", "lettering"), ("brushes", "host"), ("panels", "tones")]
    for loaded in watched():
        assert "old" not in loaded and all(needed in loaded for name, needed in pairs if name in loaded)


def odd_watch():
    costs = ["fonts after 3 memory 60"]
    write(SIX, costs)
    ask("run")
    watch("--trials", "4")
    write(SIX, costs + ["* after 3 memory 50"])
    watch("--trials", "1")
    write(SIX, costs)
    expect_causes(watch(), {"fonts": [60, 0, 0]})


def late_crash():
    write(SIX, ["sync after 3 crash"])
    before, answer = ask("run"), ask("savings", "tones")
    assert "didn't last a watch" in plugcost("watch", "study", "record", exit_code=1).stderr
    report = ask("report")
    assert report.startswith(before[:before.index("Each trial")]) and ask("savings", "tones") == answer
    assert "\nFailed watches:\n" in report and UNFINISHED in report
    assert slow_rows(report)["(in use)"] == [None] * 3

    write(SIX, [])
    expect_causes(watch(), {})


def crash_in_what_is_left():
    memory = {"tones": 30, "panels": 12, "lines": 5}
    write(memory, [*own_memory(memory), "tones|panels after 3 memory 60", "panels&!tones after 4 crash"])
    ask("run")
    watch()
    remarks = expect_rows({
        "tones": [30, 0, 0, None, None, None],
        "panels": [12, 0, 0, *NOTHING],
        "lines": [5, 0, 0, *NOTHING],
        "(together)": [47, 0, 0, 60, 0, 0],
    })
    for answer in remarks, ask("savings", "tones"):
        assert "panels, lines failed in its watches" in answer and "Memory gained" not in answer


def crash_in_a_part():
    write(SIX, ["fonts after 3 memory 60", "lines after 3 memory 20", "fonts&!lines after 2 crash"])
    ask("run")
    watch()
    answer = ask("savings", "lines")
    assert "\nfonts failed in its watches" in answer and "Memory gained" not in answer, answer
    for name, mib in ("fonts", 60), ("tones", 0):
        answer = ask("savings", name)
        assert "fail" not in answer, answer
        expect_near(float(row_of(answer, "Memory gained MiB")[0]), mib, 2)


def forty():
    write([f"p{index}" for index in range(40)], ["p3 after 3 memory 60", f"p17 {LEAK}", "p38 after 3 threads 4"])
    ask("run")
    expect_causes(watch(), {"p3": [60, 0, 0], "p17": [8, 0, 0], "p38": [0, 4, 0]})
    assert len(watched()) <= 50


run_cases(own_costs, passing_cost, joint_costs, needs, odd_watch, late_crash, crash_in_what_is_left, crash_in_a_part, forty)
