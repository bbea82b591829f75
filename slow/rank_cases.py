#!/usr/bin/env python3
"""Rankings of real studies. It takes over a minute. cases.py says how to run it."""
import pathlib

from cases import RECORD, STUDY, ask, expect_rows, own_memory, run_cases, write

SYNC = {"sync": 10, "backup": 4, "tones": 20, "lines": 8}
SYNC_COSTS = [*own_memory(SYNC), "sync|backup memory 40", "tones&lines memory 25"]
SYNC_ROWS = {"tones": 45, "lines": 33, "sync": 10, "backup": 4, "(together)": 107}


def top_rows():
    write(["lines", "brushes needs host", "host", "tones", "old unused"],
          ["lines memory 5", "brushes memory 15", "host memory 30", "host threads 2", "tones memory 70", "old memory 90"])
    ask("run")
    first_two = {"tones": 70, "host": [45, 2, 0]}
    remarks = expect_rows({**first_two, "brushes": 15, "lines": 5, "(together)": [120, 2, 0]})
    assert "Removing host also removes brushes." in remarks
    expect_rows({**first_two, "brushes": 15, "(together)": [115, 2, 0]}, "--top", "3")
    expect_rows({**first_two, "(together)": [115, 2, 0]}, "--top", "2")
    assert "host" not in expect_rows({"tones": 70, "(together)": 70}, "--top", "1")


def joint_costs():
    write(SYNC, SYNC_COSTS)
    ask("run")
    expect_rows(SYNC_ROWS)


def odd_launch():
    for plugins, nth in [("", 0), ("", 1), ("sync", 1), ("sync", 2)]:
        pathlib.Path("seen").write_text("")
        wrapper = f'[ "$#$5" = {4 + bool(plugins)}{plugins} ] && echo >> seen && [ $(wc -l < seen) = {nth} ] && exec "$@" odd'
        write(SYNC, [*SYNC_COSTS, "odd memory 50"], wrapper=wrapper)
        RECORD.unlink(missing_ok=True)
        report = ask("run")
        remarks = expect_rows(SYNC_ROWS)
        assert ("rough" in report) == (nth > 0) and (nth > 0 or remarks == ""), report


def three_at_once():
    write(["tones", "a", "b", "c", "d"], ["tones memory 30", "a&b&c memory 100"])
    assert "these figures are rough" in ask("run")
    expect_rows({"a": 100, "b": 100, "c": 100, "tones": 30, "d": 0, "(together)": 130}, in_order=False)


def needs():
    write(["tones", "lettering needs fonts", "fonts needs lettering", "panels"],
          ["tones memory 20", "lettering memory 10", "fonts memory 20", "panels memory 12", "panels&!tones crash"])
    ask("run")
    remarks = expect_rows({"lettering + fonts": 30, "panels": 12, "tones": None, "(together)": 62})
    assert "would fail with panels and without tones" in remarks


def marked_unused():
    memory = {"tones": 70, "lettering": 10, "fonts": 30, "lines": 5, "sync": 40, "brushes": 15, "panels": 12, "backup": 4}
    write(memory, [*own_memory(memory), "lettering&!fonts crash"])
    ask("run")
    STUDY.write_text(STUDY.read_text().replace("tones\n", "tones unused\n").replace("sync\n", "sync unused\n"))
    for command in "report", "run":
        assert "\nlettering fails without fonts.\n" in ask(command)
        assert "would fail with lettering and without fonts" in ask("savings", "fonts")
        expect_rows({"brushes": 15, "panels": 12, "lettering": 10, "lines": 5, "backup": 4, "fonts": None, "(together)": 76}, in_order=False)


def slow_columns():
    write(["fonts"], ["fonts memory 10", "fonts after 3 memory 60"])
    ask("run")
    expect_rows({"fonts": 10, "(together)": 10})
    ask("watch", "--trials", "2")
    expect_rows({"fonts": 10, "(together)": 10})
    ask("watch")
    figures = [10, 0, 0, 60, 0, 0]
    assert "over 6s" in expect_rows({"fonts": figures, "(together)": figures})


run_cases(top_rows, joint_costs, odd_launch, three_at_once, needs, marked_unused, slow_columns)
